// The arrangement that's being worked on, with its selection and its history.
import extra/undo
import ./game
import ./rules/board { Board, Refusal, max_tiles }
import ./rules/moves { Move }
import ./rules/pieces { Position }
import ./rules/tiles { Tile }
import ./rules/vocabulary { Vocabulary }

data Work { sheet_name: Text, board: Board, focus: Int }

var work = resumed()
var history = undo.History<Work>.new()

// While the open message is being changed, its own sheet and history are put aside here. The moves
// that are made meanwhile belong to the change, and aren't saved.
data Aside { work: Work, history: undo.History<Work> }

var aside: Aside? = none

// Why the latest move wasn't made, or why a changed message didn't bring its tiles.
pub type Notice = refused(Refusal) | saved_sheet

pub var notice: Notice? = none

pub live line = @work.board.line
pub live allowance = @work.board.allowance
pub live vocabulary = @work.board.vocabulary
pub live tiles_used = @work.board.tiles_used()
pub live selected = @work.focus
pub live can_undo = @history.can_undo()
pub live can_redo = @history.can_redo()
pub live is_changing = @aside is not none

// Board proves that it stays within its own allowance. This says that it's the open message's.
tested claim @allowance == (game.puzzle?.allowance else max_tiles)

// Each move saves the whole sheet, so it would erase anything that's saved and isn't on show.
tested claim (@aside?.work else @work).board == game.draft()

// A change's tiles go by the words that Robin knows now, too.
tested claim @vocabulary == game.draft().vocabulary

// The grouping buttons work on the piece at this index and the next. Those are the selected piece
// and the one before it, unless it's the first.
pub live pair_start: Int? = if @line.size >= 2 { max(@selected - 1, 0) } else { none }

fn resumed() -> Work {
  board = game.draft()
  Work { sheet_name: game.sheet_name, board, focus: max(board.line.size - 1, 0) }
}

// Opens a scene, or with none, the player's own words.
pub fn open(scene_index: Int?) {
  if scene_index == game.scene_index { return }

  game.choose(scene_index)
  change_sheet()
}

pub fn start_change() { @aside = Aside { work: @work, history: @history } }

// Goes back to the open message's own sheet.
pub fn end_change() {
  kept = @aside.take() else return
  @work = kept.work
  @history = kept.history
  @notice = none
}

// Another tab has saved something, or the taught words have changed. If that changed this sheet,
// the history is dropped too, since Undo would erase the other tab's work.
pub fn catch_up() {
  if game.sheet_name != @work.sheet_name {
    change_sheet()
    return
  }

  saved = resumed()
  board = saved.board
  has_moved_tiles = @aside is some(aside) and aside.work.board.line != @line
  if edit @aside is some(aside) {
    if board.line == aside.work.board.line {
      aside.work.board = board
    } else {
      aside.work = saved
      aside.history.clear()
    }
  }

  if has_moved_tiles {
    if board.vocabulary != @vocabulary { reread_moved_tiles(board.vocabulary) }
  } else if board.line != @line {
    resume()
  } else if board != @work.board {
    @work.board = board
    @notice = none
  }
}

// Another tab can't see a change's tiles, so it may teach a word that they've no room for. They
// then become a step that Undo brings back once the word is forgotten.
fn reread_moved_tiles(vocabulary: Vocabulary) {
  @notice = none
  @work.board = Board.of(@line, @allowance, vocabulary) catch _ {
    @history.record(@work)
    @work = resumed()
    @notice = :refused(:outgrown)
    return
  }
}

// A change is for one message, so it's dropped when a scene or another tab puts that away.
fn change_sheet() {
  @aside = none
  resume()
}

fn resume() {
  @work = resumed()
  @history.clear()
  @notice = none
}

pub fn announce_saved_sheet() { @notice = :saved_sheet }

pub fn make(move: Move) {
  var board = @work.board
  focus = board.apply(move) catch reason {
    @notice = :refused(reason)
    return
  }

  if board != @work.board { @history.record(@work) }
  @work = Work { ..@work, board, focus }
  finish_move()
}

// A new tile goes just after the selected piece.
pub fn add(tile: Tile) {
  make(:place(:supply(tile), :gap(min(@selected + 1, @line.size))))
}

pub fn group(position: Position) {
  start = @pair_start else return
  make(:place(:line(start), :grouped(position, start + 1)))
}

pub fn shift_left() { make(:place(:line(@selected), :gap(@selected - 1))) }
pub fn shift_right() { make(:place(:line(@selected), :gap(@selected + 2))) }

pub fn select(index: Int) {
  if 0 <= index < @line.size { @work.focus = index }
}

pub fn step_back() {
  var earlier = copy @work
  @history.undo(edit earlier)
  if not restore(earlier) { @history.redo(edit earlier) }
}

pub fn step_forward() {
  var later = copy @work
  @history.redo(edit later)
  if not restore(later) { @history.undo(edit later) }
}

// A step was checked against the words that Robin knew then. Returns false if it no longer fits.
fn restore(step: Work) -> Bool {
  board = Board.of(step.board.line, @allowance, @vocabulary) catch _ {
    @notice = :refused(:outgrown)
    return false
  }

  @work = Work { ..step, board }
  finish_move()
  true
}

fn finish_move() {
  @notice = none
  if not @is_changing { game.keep(@work.board) }
}
