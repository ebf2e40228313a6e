// Which message the player is working on, and what they've won.
import storage
import ./bench
import ./change
import ./rules/album { Album }
import ./rules/board { Board, max_tiles }
import ./rules/pieces { Piece }
import ./rules/progress { Opening, Progress }
import ./rules/puzzle { Puzzle, puzzle_for }
import ./rules/sheet_names
import ./rules/story { scenes }

live saved = storage.slot("proposal-in-pieces", Progress(), on.outside_change: catch_up())

// The open scene, or none for the player's own words. It doesn't follow what's saved, so that two
// tabs can be on different scenes.
pub var scene_index: Int? = @saved.value.scene.map(index => index.clamp(0, scenes.size - 1))

// Only one message of the player's own is saved, so every tab shows that one.
live own_message = @saved.value.own_message
pub live own_vocabulary = @saved.value.vocabulary()
pub live own_puzzle: Puzzle? = puzzle_for(@own_message, @own_vocabulary)

pub live scene = @scene_index.map(index => scenes[index])
live story_puzzles = scenes.map(each => each.puzzle())
live story_puzzle = @scene_index.map(index => @story_puzzles[index])
pub live puzzle: Puzzle? = if @scene is none { @own_puzzle } else { @story_puzzle }
pub live message: List<Text> = @puzzle?.message else []
pub live prizes = @story_puzzles.map(each => @saved.value.prize(each))

pub live sheet_name = if @scene is none {
  sheet_names.own(@message.join(" "))
} else {
  sheet_names.story(@message.join(" "))
}

// Another message has been opened, the taught words have changed, or another tab has saved.
fn catch_up() {
  if change.is_open { change.catch_up() } else { bench.catch_up() }
}

// Opens a scene, or with none, the player's own words.
pub fn open(index: Int?) {
  if index == @scene_index { return }

  @scene_index = index
  @saved.change(it => it.scene = index)
  catch_up()
}

// Opens a message of the player's own, and teaches Robin any of its words that she doesn't know.
pub fn open_own(words: [Text]) {
  _ = @saved.change(it => it.teach_message(words))
  catch_up()
}

// This fails as `open_own` would, but changes nothing.
pub fn rehearse_own(words: [Text]) {
  var trial = copy @saved.value
  trial.teach_message(words)
}

// Lets the player say anything.
pub fn close_own() {
  @saved.change(it => it.own_message = "")
  catch_up()
}

// These two do the saving for change.stet, which sees to the bench.
pub fn change_own(from: Puzzle, tiles: [Piece], words: [Text]) -> Opening {
  @saved.change(it => it.change_message(from, tiles, words))
}

pub fn rehearse_change(from: Puzzle, tiles: [Piece], words: [Text]) {
  var trial = copy @saved.value
  _ = trial.change_message(from, tiles, words)
}

pub fn teach(word: Str) {
  moved = change.moved_tiles
  @saved.change(it => it.teach([word], moved: moved))
  catch_up()
}

pub fn forget(word: Str) {
  @saved.change(it => it.forget(word))
  catch_up()
}

pub fn album() -> Album { Album.of(@saved.value) }

pub fn draft() -> Board {
  @saved.value.draft(@sheet_name, @puzzle?.allowance else max_tiles)
}

pub fn keep(board: Board) {
  (sheet, for_prize) = (@sheet_name, @story_puzzle)
  @saved.change(it => {
    // Another tab may have just taught a word that would take this board over its limits.
    if it.vocabulary_for(sheet) != board.vocabulary { return }

    it.keep_draft(sheet, board.line)
    if for_prize is some(solving) { it.keep_if_best(solving, board) }
  })
}
