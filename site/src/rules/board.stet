// An arrangement that the suitor can afford, and that Robin can read out in full.
import ./moves { Move, after_move }
import ./pieces { Piece, line_cost, tile_count }
import ./reading { count_readings }

pub const max_tiles = 16

// Every reading has to be shown, and sixteen tiles could have over a million. Each fork doubles the
// spellings, and each spelling may split into words in many ways, so both are limited.
const max_forks = 8
const max_readings = 500

// A tile any deeper inside others would be too small to see.
pub const max_nesting = 3

pub type Allowance = Int where 1 <= it <= max_tiles
pub type Refusal = out_of_tiles | too_many_readings | too_deep | impossible

pub type Board { pub readonly line: List<Piece>, pub readonly allowance: Allowance }
  claim line_cost(@line) <= @allowance

pub fn Board.empty(allowance: Allowance) -> Board { Board { line: [], allowance } }

pub fn Board.of(line: [Piece], allowance: Allowance) -> Board {
  claim succeeds == (line_cost(line) <= allowance and tangle(line) is none)
  claim if succeeds { result.line == line and result.allowance == allowance }

  if tile_count(line) > allowance { fail Refusal.out_of_tiles }
  if tangle(line) is some(refusal) { fail refusal }

  Board { line, allowance }
}

pub fn Board.tiles_used(self) -> Int { tile_count(@line) }

// Returns the index of the piece to select next.
pub fn Board.apply(edit self, move: Move) -> Int {
  claim if fails { identical(self, old self) } else { after_move(old @line, move)?.line == @line }
  claim @allowance == old @allowance

  outcome = after_move(@line, move) else fail Refusal.impossible
  self = Board.of(outcome.line, @allowance)
  outcome.focus
}

// Why a line is too tangled to read or to draw, if it is.
fn tangle(line: [Piece]) -> Refusal? {
  if line.sum(forks) > max_forks or count_readings(line) > max_readings {
    return :too_many_readings
  }

  if line.any(piece => nesting(piece) > max_nesting) { return :too_deep }

  none
}

// How many things in a piece can be read in two ways.
fn forks(piece: Piece) -> Int {
  match piece {
    :single(tile) => tile.names().size - 1
    :inside(guest, host) => forks(guest) + host.names().size - 1
    :pair(first, _, second) => forks(first) + forks(second) + 1
  }
}

// How many tiles the innermost tile is inside.
fn nesting(piece: Piece) -> Int {
  match piece {
    :single(_) => 0
    :inside(guest, _) => nesting(guest) + 1
    :pair(first, _, second) => max(nesting(first), nesting(second))
  }
}
