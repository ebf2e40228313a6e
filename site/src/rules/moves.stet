// The things that a player can do to a line of pieces.
import ./pieces { Piece, Position, cost, join, line_cost }
import ./tiles { Tile }

// What's being placed: a new tile, or a piece that's already on the line.
pub type Source = supply(Tile) | line(index: Int)

// Where it goes: just before a piece, or into a group with one. Indexes count the pieces as they
// are before the move, and the last gap's index is the line's size.
pub type Spot = gap(index: Int) | grouped(Position, index: Int)

pub type Move = place(Source, Spot) | take_apart(index: Int) | remove(index: Int) | clear

// The line after a move, and the index of the piece that the move leaves the player working on.
pub data Outcome { line: List<Piece>, focus: Int }

// Returns none if the move names a piece that isn't there, groups a piece with itself, or takes a
// lone tile apart.
pub fn after_move(line: [Piece], move: Move) -> Outcome? {
  // Moving, grouping and ungrouping never make or lose a tile.
  claim if result is some(outcome) {
    line_cost(outcome.line) == match move {
      :place(:supply(_), _) => line_cost(line) + 1
      :place(:line(_), _) | :take_apart(_) => line_cost(line)
      :remove(index) => line_cost(line) - cost(line[index])
      :clear => 0
    }
  }

  match move {
    :place(:supply(tile), spot) => put(line, :single(tile), spot)
    :place(:line(index), spot) => {
      piece = try line.get(index)
      put(replaced(line, index, []), piece, try spot.without(index))
    }
    :take_apart(index) => {
      (first, second) = try line.get(index)?.halves()
      Outcome { line: replaced(line, index, [first, second]), focus: index + 1 }
    }
    :remove(index) => {
      if not (0 <= index < line.size) { return none }
      Outcome { line: replaced(line, index, []), focus: max(index - 1, 0) }
    }
    :clear => Outcome { line: [], focus: 0 }
  }
}

fn put(line: [Piece], piece: Piece, spot: Spot) -> Outcome? {
  claim if result is some(outcome) { line_cost(outcome.line) == line_cost(line) + cost(piece) }

  match spot {
    :gap(index) => {
      if not (0 <= index <= line.size) { return none }
      Outcome { line: line[..index] + [piece] + line[index..], focus: index }
    }
    :grouped(position, index) => {
      group = join(piece, position, try line.get(index))
      Outcome { line: replaced(line, index, [group]), focus: index }
    }
  }
}

fn replaced(line: [Piece], index: Int, pieces: [Piece]) -> List<Piece> {
  require 0 <= index < line.size
  claim line_cost(result) == line_cost(line) - cost(line[index]) + line_cost(pieces)

  line[..index] + pieces + line[index + 1..]
}

// The same spot, once the piece at `lifted` has left the line.
fn Spot.without(self, lifted: Int) -> Spot? {
  match self {
    :gap(index) if index > lifted => Spot.gap(index - 1)
    :grouped(position, index) if index > lifted => Spot.grouped(position, index - 1)
    :grouped(_, index) if index == lifted => none
    else => self
  }
}
