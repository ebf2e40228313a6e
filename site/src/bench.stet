// The arrangement that's being worked on, with its selection and its history.
import extra/undo
import ./change
import ./game
import ./rules/board { Board, Refusal, max_tiles }
import ./rules/moves { Move }
import ./rules/pieces { Position }
import ./rules/tiles { Tile }
import ./rules/vocabulary { Vocabulary }

data Work { sheet_name: Text, board: Board, focus: Int }

var work = resumed(game.draft())
var history = undo.History<Work>.new()

// Why the latest move wasn't made, or why a changed message didn't bring its tiles.
pub type Notice = refused(Refusal) | saved_sheet

pub var notice: Notice? = none

pub live sheet_name = @work.sheet_name
pub live line = @work.board.line
pub live allowance = @work.board.allowance
pub live vocabulary = @work.board.vocabulary
pub live tiles_used = @work.board.tiles_used()
pub live selected = @work.focus
pub live can_undo = @history.can_undo()
pub live can_redo = @history.can_redo()

// Board proves that it stays within its own allowance. This says that it's the open message's.
tested claim @allowance == (game.puzzle?.allowance else max_tiles)

// Each move saves the whole sheet, so it would erase anything that's saved and isn't on show.
tested claim change.is_open or @work.board == game.draft()

// A change's tiles go by the words that Robin knows now, too.
tested claim @vocabulary == game.draft().vocabulary

// The grouping buttons work on the piece at this index and the next. Those are the selected piece
// and the one before it, unless it's the first.
pub live pair_start: Int? = if @line.size >= 2 { max(@selected - 1, 0) } else { none }

fn resumed(board: Board) -> Work {
  Work { sheet_name: game.sheet_name, board, focus: max(board.line.size - 1, 0) }
}

// A sheet with its selection and its history, which can be put aside and brought back.
pub type Snapshot { work: Work, history: undo.History<Work> }

// The open message's sheet, with nothing to undo.
pub fn Snapshot.afresh(board: Board) -> Snapshot {
  Snapshot { work: resumed(board), history: undo.History<Work>.new() }
}

pub fn Snapshot.board(self) -> read Board { @work.board }
pub fn Snapshot.set_board(edit self, board: Board) { @work.board = board }

pub fn snapshot() -> Snapshot { Snapshot { work: @work, history: @history } }

pub fn put_back(kept: Snapshot) {
  @work = kept.work
  @history = kept.history
  @notice = none
}

// Shows what's saved. Another sheet starts with nothing to undo, and so does one that another tab
// has moved, since Undo would erase that tab's work. Teaching and forgetting keep the history.
pub fn catch_up() {
  saved = game.draft()
  if game.sheet_name != @sheet_name or saved.line != @line {
    put_back(Snapshot.afresh(saved))
  } else if saved != @work.board {
    @work.board = saved
    @notice = none
  }
}

// Goes by other words, with tiles that aren't saved. Another tab can't see those, so it may teach a
// word that they've no room for. They then become a step that Undo brings back once it's forgotten.
pub fn reread(vocabulary: Vocabulary) {
  @notice = none
  @work.board = Board.of(@line, @allowance, vocabulary) catch _ {
    @history.record(@work)
    @work = resumed(game.draft())
    @notice = :refused(:outgrown)
    return
  }
}

pub fn announce_saved_sheet() { @notice = :saved_sheet }

pub fn make(move: Move) {
  var board = @work.board
  focus = board.apply(move) catch reason {
    @notice = :refused(reason)
    return
  }

  if board != @work.board { @history.record(@work) }
  @work = Work { ..@work, board, focus }
  finish_move()
}

// A new tile goes just after the selected piece.
pub fn add(tile: Tile) {
  make(:place(:supply(tile), :gap(min(@selected + 1, @line.size))))
}

pub fn group(position: Position) {
  start = @pair_start else return
  make(:place(:line(start), :grouped(position, start + 1)))
}

pub fn shift_left() { make(:place(:line(@selected), :gap(@selected - 1))) }
pub fn shift_right() { make(:place(:line(@selected), :gap(@selected + 2))) }

pub fn select(index: Int) {
  if 0 <= index < @line.size { @work.focus = index }
}

pub fn step_back() {
  var earlier = copy @work
  @history.undo(edit earlier)
  if not restore(earlier) { @history.redo(edit earlier) }
}

pub fn step_forward() {
  var later = copy @work
  @history.redo(edit later)
  if not restore(later) { @history.undo(edit later) }
}

// A step was checked against the words that Robin knew then. Returns false if it no longer fits.
fn restore(step: Work) -> Bool {
  board = Board.of(step.board.line, @allowance, @vocabulary) catch _ {
    @notice = :refused(:outgrown)
    return false
  }

  @work = Work { ..step, board }
  finish_move()
  true
}

fn finish_move() {
  @notice = none
  if not change.is_open { game.keep(@work.board) }
}
