// What's kept between visits. Arrangements are kept as text, and are checked again when they're
// read, so nothing that's saved can break a rule or win a heart that it hasn't earned.
import json { Json }
import ./board { Allowance, Board }
import ./notation
import ./pieces { Piece, tile_count }
import ./puzzle { Puzzle }

pub data Progress {
  // The scene that was open last, or none for the player's own words.
  scene: Int? = 0,
  // The message that the player has set, if it isn't empty.
  own_message: Text = "",
  // What was last on each sheet.
  drafts: Map<Text, Text> = Map(),
  // The cheapest solution to each of the story's messages.
  best: Map<Text, Text> = Map(),
}

Progress is Json

pub table Prize | label: Str {
  unsolved      | "not solved yet"
  heart         | "solved"
  golden        | "solved with the fewest tiles"
}

pub fn prize_for(puzzle: Puzzle, line: [Piece]) -> Prize {
  if not puzzle.is_solved_by(line) { return :unsolved }

  if tile_count(line) <= puzzle.fewest_tiles() { :golden } else { :heart }
}

// The board that some text describes, if it's one that a player could have made.
pub fn load_board(text: Str, allowance: Allowance) -> Board? {
  Board.of(try notation.parse(text), allowance) catch _ { return none }
}

pub fn Progress.draft(self, sheet: Str, allowance: Allowance) -> Board {
  load_board(@drafts.get(sheet) else "", allowance) else Board.empty(allowance)
}

pub fn Progress.keep_draft(edit self, sheet: Str, line: [Piece]) {
  @drafts[sheet] = notation.write(line)
}

// The cheapest solution that the player has found.
pub fn Progress.solution(self, puzzle: Puzzle) -> List<Piece>? {
  board = try load_board(try @best.get(puzzle.text()), puzzle.allowance)
  if puzzle.is_solved_by(board.line) { board.line } else { none }
}

pub fn Progress.prize(self, puzzle: Puzzle) -> Prize {
  prize_for(puzzle, @solution(puzzle) else return :unsolved)
}

pub fn Progress.keep_if_best(edit self, puzzle: Puzzle, line: [Piece]) {
  if not puzzle.is_solved_by(line) { return }
  if @solution(puzzle) is some(earlier) and tile_count(earlier) < tile_count(line) { return }

  @best[puzzle.text()] = notation.write(line)
}
