// What's kept between visits. Arrangements are kept as text, and are checked again when they're
// read, so nothing that's saved can break a rule or win a heart that it hasn't earned.
import json { Json }
import ./board { Allowance, Board, load_board, max_tiles, may_lay }
import ./notation { line_text }
import ./pieces { Piece, line_cost, tile_count }
import ./puzzle { Puzzle, puzzle_for }
import ./reading { count_readings, fewer_readings, is_reading }
import ./sheet_names
import ./vocabulary { Vocabulary, built_in, forgetting_is_within, sentences_differ }

pub type Progress {
  // The scene that was open last, or none for the player's own words.
  pub scene: Int? = 0,
  // The message that the player has set, if it isn't empty.
  pub own_message: Text = "",
  // What was last on each sheet.
  drafts: Map<Text, Text> = Map(),
  // The cheapest solution to each of the story's messages.
  best: Map<Text, Text> = Map(),
  // The words that the player has taught Robin.
  taught: List<Text> = [],
}
  // No other module can write `best`, and only one method here does.
  claim every method except [keep_if_best] { identical(@best, old @best) }
  // Teaching and forgetting leave the text of every sheet alone.
  claim every method except [keep_draft, change_message] { identical(@drafts, old @drafts) }

pub Progress is Json

pub fn Progress.new() -> Progress {
  claim result.best.is_empty()

  Progress {}
}

pub table Prize | label: Str {
  unsolved      | "not solved yet"
  heart         | "solved"
  golden        | "solved with the fewest tiles"
}

pub spec fn solves(line: [Piece], puzzle: Puzzle) -> Bool {
  is_reading(line, puzzle.message, puzzle.vocabulary) and line_cost(line) <= puzzle.allowance
}

// Nothing that the sheet can hold says the message with fewer tiles than this line has.
pub spec fn is_unbeaten(line: [Piece], puzzle: Puzzle) -> Bool {
  every other: List<Piece> {
    if may_lay(other, 16, puzzle.vocabulary)
        and is_reading(other, puzzle.message, puzzle.vocabulary) {
      line_cost(line) <= line_cost(other)
    }
  }
}

pub fn prize_for(puzzle: Puzzle, line: [Piece]) -> Prize {
  claim (result is not :unsolved) == solves(line, puzzle)
  claim (result is :golden) == (solves(line, puzzle) and is_unbeaten(line, puzzle))

  if not puzzle.is_solved_by(line) { return :unsolved }

  if tile_count(line) <= puzzle.fewest_tiles() { :golden } else { :heart }
}

pub fn Progress.vocabulary(self) -> Vocabulary { Vocabulary.of(@taught) }

// The story uses only built-in words.
pub fn Progress.vocabulary_for(self, sheet: Str) -> Vocabulary {
  if sheet_names.own_message(sheet) is not none { @vocabulary() } else { built_in }
}

pub fn Progress.draft(self, sheet: Str, allowance: Allowance) -> Board {
  claim result.allowance == allowance
  claim if (@drafts.get(sheet) else "") == "" { result.line.is_empty() }
  claim result.vocabulary.taught
    == if sheet.starts_with("own:") { @vocabulary().taught } else { [] }
  claim every line: List<Piece> {
    if @drafts.get(sheet) is some(text)
        and text == line_text(line)
        and may_lay(line, allowance, result.vocabulary) {
      result.line == line
    }
  }

  prove line_text(List<Piece>()) == "" and line_cost(List<Piece>()) == 0
  vocabulary = @vocabulary_for(sheet)
  load_board(@drafts.get(sheet) else "", allowance, vocabulary)
    else Board.empty(allowance, vocabulary)
}

pub fn Progress.keep_draft(edit self, sheet: Str, line: [Piece]) {
  claim @drafts.get(sheet) is some(text) and text == line_text(line)
  claim every other: Text {
    other == sheet or @drafts.get(other) == (old @drafts).get(other)
  }

  @drafts[sheet] = notation.write(line)
}

// What a change to the taught words would spoil. A sheet is named by its message, which may be
// empty. Moved tiles are those of a change of message, which are on no saved sheet yet.
pub type Obstacle =
  | sheet(message: Text)
  | moved_tiles
  | tangles_message(Text)
  | in_message(word: Text)

// Whatever arrangement a sheet held before, it still opens with.
spec fn keeps_sheets(before: Progress, after: Progress) -> Bool {
  every sheet: Text, line: List<Piece>, allowance: Allowance {
    if before.drafts.get(sheet) is some(text)
        and text == line_text(line)
        and before.vocabulary_for(sheet) returns vocabulary
        and may_lay(line, allowance, vocabulary)
        and after.draft(sheet, allowance) returns board {
      board.line == line
    }
  }
}

// Teaches all of the words, or none. The moved tiles are protected as a saved sheet's are.
pub fn Progress.teach(edit self, words: [Text], moved: [Piece] = []) {
  claim if fails { identical(self, old self) }
  claim identical(self, Progress { ..old self, taught: @taught })
  claim keeps_sheets(old self, self)
  claim if succeeds {
    @vocabulary().taught == (old self).vocabulary().taught + words
  }

  claim if succeeds
      and not words.is_empty()
      and @vocabulary() returns wider
      and count_readings(moved, wider) returns count {
    count <= 500
  }

  if words.is_empty() { return }

  known = @vocabulary()
  var wider = copy known
  for at, word in words {
    invariant wider.taught == known.taught + words[..at]

    wider.teach(word)
  }

  if puzzle_for(@own_message, known) is not none and puzzle_for(@own_message, wider) is none {
    fail Obstacle.tangles_message(@own_message)
  }

  for sheet, text in @drafts {
    invariant every done, kept in @drafts {
      every line: List<Piece> {
        if not _rest.has(done)
            and done.starts_with("own:")
            and kept == line_text(line)
            and may_lay(line, 16, known) {
          line.is_empty() or may_lay(line, 16, wider)
        }
      }
    }

    message = sheet_names.own_message(sheet) else continue
    if load_board(text, max_tiles, wider) is none
        and load_board(text, max_tiles, known) is not none {
      fail Obstacle.sheet(message)
    }
  }

  _ = Board.of(moved, max_tiles, wider) catch _ { fail Obstacle.moved_tiles }

  proof still_fits(wider.taught, wider)
  @taught = wider.taught
}

// Teaches the message's unknown words and opens it as a puzzle, or else does neither.
pub fn Progress.teach_message(edit self, message: [Text]) -> ignorable Puzzle {
  claim if fails { identical(self, old self) }
  claim keeps_sheets(old self, self)

  var next = self
  next.teach(@vocabulary().unknown_in(message))
  puzzle = Puzzle(message, vocabulary: next.vocabulary())
  next.own_message = puzzle.text()
  self = next
  puzzle
}

// This arrangement is saved on the sheet, and is within the limits.
spec fn Progress.holds(self, sheet: Text, line: [Piece], allowance: Allowance) -> Bool {
  @drafts.get(sheet) is some(text)
    and text == line_text(line)
    and @vocabulary_for(sheet) returns _
    and may_lay(line, allowance, @vocabulary_for(sheet))
}

spec fn Progress.opens_with(self, sheet: Text, line: [Piece], allowance: Allowance) -> Bool {
  if @draft(sheet, allowance) returns board { board.line == line }
}

// Which sheet a changed message opens with.
pub type Opening = same_sheet | carried_tiles | saved_sheet

// The sheet has more tiles than the changed message allows.
pub data Overfull { tiles: Int, allowance: Int }

// Opens a message as `teach_message` does. If its sheet is empty, it gets the tiles, which the
// player may have moved since they were saved for `from`.
pub fn Progress.change_message(
  edit self,
  from: Puzzle,
  tiles: [Piece],
  message: [Text],
) -> Opening {
  spec old_name = "own:" + from.text()
  spec new_name = "own:" + message.join(" ")
  claim if fails { identical(self, old self) } else { @own_message == message.join(" ") }
  claim if succeeds { (result is :same_sheet) == (new_name == old_name) }
  claim if succeeds and result is not :carried_tiles { identical(@drafts, old @drafts) }

  // No arrangement is lost. The new message's is one that's within its allowance.
  claim every sheet: Text, line: List<Piece>, allowance: Allowance {
    if sheet != new_name and (old self).holds(sheet, line, allowance) {
      @opens_with(sheet, line, allowance)
    }
  }

  claim every line: List<Piece> {
    if succeeds
        and Puzzle(message, vocabulary: @vocabulary()) returns puzzle
        and (old self).holds(new_name, line, puzzle.allowance)
        and not line.is_empty() {
      result is not :carried_tiles and @opens_with(new_name, line, puzzle.allowance)
    }
  }

  // Another message with nothing on its sheet gets the tiles, and can hold them.
  claim if succeeds
      and Puzzle(message, vocabulary: @vocabulary()) returns puzzle
      and new_name != old_name
      and ((old @drafts).get(new_name) else "") == "" {
    result is :carried_tiles and @opens_with(new_name, tiles, puzzle.allowance)
  }

  var next = self
  allowance = next.teach_message(message).allowance
  (old_sheet, new_sheet) = (sheet_names.own(from.text()), sheet_names.own(next.own_message))

  opening = if new_sheet == old_sheet {
    Opening.same_sheet
  } else if next.draft(new_sheet, allowance).line.is_empty() {
    if tile_count(tiles) > allowance { fail Overfull { tiles: tile_count(tiles), allowance } }

    carried = Board.of(tiles, allowance, next.vocabulary()) catch _ { fail Obstacle.moved_tiles }
    next.keep_draft(new_sheet, carried.line)
    prove next.opens_with(new_sheet, carried.line, allowance)
    Opening.carried_tiles
  } else {
    Opening.saved_sheet
  }

  self = next
  opening
}

pub fn Progress.forget(edit self, word: Str) {
  claim if fails { identical(self, old self) }
  claim identical(self, Progress { ..old self, taught: @taught })
  claim keeps_sheets(old self, self)
  claim if succeeds {
    @vocabulary().taught == (old self).vocabulary().taught.filter(other => other != word)
  }

  known = @vocabulary()
  if puzzle_for(@own_message, known) is some(open) and open.message.has(word) {
    fail Obstacle.in_message(word)
  }

  @taught = known.taught.filter(other => other != word)
  prove if @vocabulary() returns fewer { fewer.is_within(known) } by {
    if @vocabulary() returns fewer { forgetting_is_within(fewer, known, word) }
  }

  proof still_fits(@taught, known)
}

// A line that's within the limits stays so with these words, if they add no way to read anything.
proof fn still_fits(words: [Text], more: Vocabulary) {
  claim every line: List<Piece>, allowance: Int {
    if Vocabulary.of(words) returns fewer
        and fewer.is_within(more)
        and may_lay(line, allowance, more)
        and count_readings(line, fewer) returns _ {
      may_lay(line, allowance, fewer)
    }
  } by {
    if Vocabulary.of(words) returns fewer and fewer.is_within(more) {
      fewer_readings(line, fewer, more)
    }
  }
}

// The cheapest solution that the player has found.
pub fn Progress.solution(self, puzzle: Puzzle) -> List<Piece>? {
  // Whatever text has been saved, only a solution comes out.
  claim if result is some(line) { solves(line, puzzle) and @best.has(puzzle.text()) }

  board = try load_board(try @best.get(puzzle.text()), puzzle.allowance, puzzle.vocabulary)
  if puzzle.is_solved_by(board.line) { board.line } else { none }
}

pub fn Progress.prize(self, puzzle: Puzzle) -> Prize {
  claim (result is not :unsolved) == (@solution(puzzle) is not none)
  claim (result is :golden) == (@solution(puzzle) is some(line) and is_unbeaten(line, puzzle))

  prize_for(puzzle, @solution(puzzle) else return :unsolved)
}

spec fn is_as_cheap(kept: List<Piece>?, line: [Piece]) -> Bool {
  kept is some(solution) and line_cost(solution) <= line_cost(line)
}

pub fn Progress.keep_if_best(edit self, puzzle: Puzzle, board: Board) {
  require board.vocabulary.taught == puzzle.vocabulary.taught
  claim if not solves(board.line, puzzle) { identical(self, old self) }
  claim identical(self, Progress { ..old self, best: @best })

  // The other messages keep what they had.
  claim every other: Puzzle {
    if other.message != puzzle.message { @best.get(other.text()) == (old @best).get(other.text()) }
  } by {
    sentences_differ(other.message, other.vocabulary, puzzle.message, puzzle.vocabulary)
  }

  // A solution is never passed over for a dearer one, and nor is the best so far.
  claim if @solution(puzzle) returns kept {
    if solves(board.line, puzzle) { is_as_cheap(kept, board.line) }
  }

  claim if @solution(puzzle) returns kept {
    if (old self).solution(puzzle) is some(earlier) { is_as_cheap(kept, earlier) }
  }

  // What's kept is one of those two, so no heart is better than the player has earned.
  claim if @solution(puzzle) returns some(kept) { kept == board.line or identical(self, old self) }

  if not puzzle.is_solved_by(board.line) { return }
  if @solution(puzzle) is some(earlier) and tile_count(earlier) < board.tiles_used() { return }

  proof fewer_readings(board.line, puzzle.vocabulary, board.vocabulary)
  @best[puzzle.text()] = notation.write(board.line)
}
