// A piece is a tile, or a group of two pieces. An arrangement is a line of pieces.
import ./tiles { Tile }

// The ways for two pieces to be grouped with neither one inside the other.
pub type Pose = on | over | under | beside

pub type Piece = single(Tile) | inside(Piece, Tile) | pair(Piece, Pose, Piece)

pub table Position | word: Str | pose: Pose? {
  inside           | "IN"      | none
  on               | "ON"      | :on
  over             | "OVER"    | :over
  under            | "UNDER"   | :under
  beside           | "BESIDE"  | :beside
}

pub fn Position.label(self) -> Text { @word.lower_ascii() }

// Each letter and each drawing costs one tile, and positions are free.
pub spec fn cost(piece: Piece) -> Int {
  claim result >= 1

  match piece {
    :single(_) => 1
    :inside(guest, _) => cost(guest) + 1
    :pair(first, _, second) => cost(first) + cost(second)
  }
}

pub spec fn line_cost(line: [Piece]) -> Int { line.sum(piece => cost(piece)) }

fn Piece.tile_count(self) -> Int {
  claim result == cost(self)

  match self {
    :single(_) => 1
    :inside(guest, _) => guest.tile_count() + 1
    :pair(first, _, second) => first.tile_count() + second.tile_count()
  }
}

pub fn tile_count(line: [Piece]) -> Int {
  claim result == line_cost(line)

  var count = 0
  for piece in line { count += piece.tile_count() }

  count
}

// Puts `subject` in, on, over, under or beside `target`.
pub fn join(subject: Piece, position: Position, target: Piece) -> Piece {
  claim cost(result) == cost(subject) + cost(target)
  claim if position.pose is some(pose) { result == :pair(subject, pose, target) }
  claim if position is :inside and target is :single(host) { result == :inside(subject, host) }

  match position.pose {
    some(pose) => :pair(subject, pose, target)
    none => nest(subject, target)
  }
}

// Only a tile has an inside, so what's put in a group goes into the group's first tile.
fn nest(guest: Piece, target: Piece) -> Piece {
  claim cost(result) == cost(guest) + cost(target)
  claim if target is :single(host) { result == :inside(guest, host) }

  match target {
    :single(host) => :inside(copy guest, host)
    :inside(tenant, host) => :inside(nest(guest, tenant), host)
    :pair(first, pose, second) => :pair(nest(guest, first), pose, second)
  }
}

// The two pieces that a group is made of, or none for a lone tile.
pub fn Piece.halves(self) -> (Piece, Piece)? {
  match self {
    :single(_) => none
    :inside(guest, host) => (guest, Piece.single(host))
    :pair(first, _, second) => (first, second)
  }
}
