// What an arrangement wins.
import ./board { may_lay }
import ./pieces { Piece, line_cost, tile_count }
import ./puzzle { Puzzle }
import ./reading { is_reading }

pub table Prize | label: Str {
  unsolved      | "not solved yet"
  heart         | "solved"
  golden        | "solved with the fewest tiles"
}

pub fn prize_for(puzzle: Puzzle, line: [Piece]) -> Prize {
  claim (result is not :unsolved) == solves(line, puzzle)
  claim (result is :golden) == (solves(line, puzzle) and is_unbeaten(line, puzzle))

  if not puzzle.is_solved_by(line) { return :unsolved }

  if tile_count(line) <= puzzle.fewest_tiles() { :golden } else { :heart }
}

pub spec fn solves(line: [Piece], puzzle: Puzzle) -> Bool {
  is_reading(line, puzzle.message, puzzle.vocabulary) and line_cost(line) <= puzzle.allowance
}

// Nothing that the sheet can hold says the message with fewer tiles than this line has.
pub spec fn is_unbeaten(line: [Piece], puzzle: Puzzle) -> Bool {
  every other: List<Piece> {
    if may_lay(other, 16, puzzle.vocabulary)
        and is_reading(other, puzzle.message, puzzle.vocabulary) {
      line_cost(line) <= line_cost(other)
    }
  }
}
