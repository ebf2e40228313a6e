// A change of the open message, from its start to its end.
//
// Starting one puts the message's sheet aside, with its Undo. The moves that are made meanwhile
// belong to the change, so the bench doesn't save them. It ends when it's made, cancelled or
// dropped.
import ./bench { Snapshot }
import ./game
import ./rules/board { Board }
import ./rules/pieces { Piece }
import ./rules/puzzle { Puzzle }

data Change { from: Puzzle, aside: Snapshot }

var current: Change? = none

pub live is_open = @current is not none
pub live old_message: Text? = @current?.from.text()
live old_tiles: List<Piece>? = @current?.aside.board().line

// These are on no saved sheet, so teaching has to be told about them.
pub live moved_tiles: List<Piece> = if @is_open { bench.line } else { [] }

// Cancel brings this sheet back, and the next move would erase anything else that's saved for it.
tested claim if @current is some(change) { change.aside.board() == game.draft() }

pub fn start(from: Puzzle) { @current = Change { from, aside: bench.snapshot() } }

// If the new message is refused, this fails with the reason, and the change stays open.
pub fn make(words: [Text]) {
  change = @current else return
  opening = game.change_own(change.from, bench.line, words)

  // The same message goes on with its old sheet and Undo, and any other opens afresh.
  go_back()
  bench.catch_up()
  if opening is :saved_sheet { bench.announce_saved_sheet() }
}

// This fails as `make` would, but changes nothing.
pub fn rehearse(words: [Text]) {
  if @current is some(change) { game.rehearse_change(change.from, bench.line, words) }
}

pub fn cancel() {
  go_back()
  Window.focus("change-message")
}

fn go_back() {
  if @current.take() is some(change) { bench.put_back(change.aside) }
}

// Three things can happen to what's saved while a change is open. A tab that has been asleep may
// hear of the last two at once.
pub fn catch_up() {
  if game.sheet_name != bench.sheet_name {
    drop()
    return
  }

  saved = game.draft()
  if saved.line != @old_tiles { follow_move(saved) }
  if saved.vocabulary != bench.vocabulary { follow_words(saved) }
}

// Another message has been opened, here or in another tab. A change is for just one message.
fn drop() {
  @current = none
  bench.catch_up()
}

// Another tab has moved a tile on the old sheet, whose Undo would now erase that tab's work. The
// change's tiles follow only if they're as they were.
fn follow_move(saved: Board) {
  fresh = Snapshot.afresh(saved)
  if bench.line == @old_tiles { bench.put_back(fresh) }
  if edit @current is some(change) { change.aside = fresh }
}

// A word has been taught or forgotten, here or in another tab. Both sheets keep their Undo.
fn follow_words(saved: Board) {
  if edit @current is some(change) { change.aside.set_board(saved) }
  bench.reread(saved.vocabulary)
}
