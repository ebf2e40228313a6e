// A run is a list of parts: tiles' names, with at most one position between each two. Whatever an
// arrangement spells is a run, and a run can be laid out as an arrangement.
import ./pieces { Piece, Position, join, line_cost }
import ./runs { is_name }
import ./tiles { Tile, all_tiles }

pub type Role = tile(Tile) | position(Position)

// A stretch of the message, and what spells it.
pub data Part { letters: Text, role: Role }

// The tiles that `letters` could begin with.
pub fn tiles_at(letters: [u8]) -> List<Part> {
  claim every part in result {
    part.role is :tile(_) and 1 <= part.letters.size <= letters.size
  }

  claim every end in 0..=letters.size {
    if is_name(letters[..end]) {
      any part in result { part.letters.size == end }
    }
  }

  parts = all_tiles.flat_map(tile => names_at(letters, tile))
  prove every tile: Tile {
    all_tiles.has(tile) and every name in tile.names() {
      if letters.starts_with(name) { parts.has(Part { letters: name, role: :tile(tile) }) }
    }
  }

  parts
}

fn names_at(letters: [u8], tile: Tile) -> List<Part> {
  claim every part in result {
    part.role is :tile(_) and 1 <= part.letters.size <= letters.size
  }

  claim every name in tile.names() {
    if letters.starts_with(name) { result.has(Part { letters: name, role: :tile(tile) }) }
  }

  tile.names().filter_map(name => {
    if letters.starts_with(name) { Part { letters: name, role: :tile(tile) } } else { none }
  })
}

pub fn count_tiles(parts: [Part]) -> Int { parts.count(part => part.role is :tile(_)) }

// Lays the parts out, so that each position groups the piece before it with the tile after it.
pub fn arrange(parts: [Part]) -> List<Piece> {
  claim line_cost(result) == count_tiles(parts)

  var line = List<Piece>()
  for at, part in parts {
    :tile(tile) = part.role else continue
    if at > 0 and parts[at - 1].role is :position(position) and line.pop() is some(subject) {
      line.push(join(subject, position, :single(tile)))
    } else {
      line.push(:single(tile))
    }
  }

  line
}

// This makes "A on (B in C)" where `arrange` makes "(A on B) in C", so only INs in a row add depth.
pub fn arrange_shallow(parts: [Part]) -> List<Piece> { arrange(parts).map(shallow) }

fn shallow(piece: Piece) -> Piece {
  match piece {
    :single(_) => piece
    :inside(guest, host) => match shallow(guest) {
      :pair(first, pose, last) => :pair(first, pose, :inside(last, host))
      whole => :inside(whole, host)
    }
    :pair(first, pose, last) => :pair(shallow(first), pose, last)
  }
}
