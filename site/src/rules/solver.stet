// The first try at a puzzle's arrangement, which takes as few tiles as possible, however deep that
// makes it. The Puzzle checks that it fits, and that it spells the message.
import ./pieces { Piece, Position, join, line_cost }
import ./runs { is_name }
import ./tiles { Tile, all_tiles }

pub type Role = tile(Tile) | position(Position)

// A stretch of the message, and what spells it.
pub data Part { letters: Text, role: Role }

// Any spelling is a run of tiles' names, with at most one position between each two. So this looks
// for the run that has the fewest tiles, working back from the end.
pub fn cheapest_parts(letters: Str) -> List<Part>? {
  // endings[at] spells the letters from `at` on, and begins with a tile.
  var endings: List<List<Part>?> = List.filled(letters.size + 1, none)
  for at in reverse 0..letters.size {
    runs = tiles_at(letters.bytes[at..])
      .flat_map(first => { runs_after(first, letters, at + first.letters.size, endings) })

    endings[at] = runs.min_by(parts => count_tiles(parts))
  }

  endings[0]
}

// The best run for each way to go on from the tile `first`, whose name stops at `end`.
fn runs_after(first: Part, letters: Str, end: Int, endings: [List<Part>?]) -> List<List<Part>> {
  var runs = List<List<Part>>()
  for position in Position.all {
    if letters.bytes[end..].starts_with(position.word)
        and endings[end + position.word.size] is some(rest) {
      runs.push([first, Part { letters: position.word, role: :position(position) }] + rest)
    }
  }

  if endings[end] is some(rest) { runs.push([first] + rest) }
  if end == letters.size { runs.push([first]) }

  runs
}

// The tiles that `letters` could begin with.
pub fn tiles_at(letters: [u8]) -> List<Part> {
  claim every part in result {
    part.role is :tile(_) and 1 <= part.letters.size <= letters.size
  }

  claim every end in 0..=letters.size {
    if is_name(letters[..end]) {
      any part in result { part.letters.size == end }
    }
  }

  parts = all_tiles.flat_map(tile => names_at(letters, tile))
  prove every tile: Tile {
    all_tiles.has(tile) and every name in tile.names() {
      if letters.starts_with(name) { parts.has(Part { letters: name, role: :tile(tile) }) }
    }
  }

  parts
}

fn names_at(letters: [u8], tile: Tile) -> List<Part> {
  claim every name in tile.names() {
    if letters.starts_with(name) { result.has(Part { letters: name, role: :tile(tile) }) }
  }

  names = tile.names().filter(name => letters.starts_with(name))
  names.map(name => Part { letters: name, role: :tile(tile) })
}

pub fn count_tiles(parts: [Part]) -> Int { parts.count(part => part.role is :tile(_)) }

// Lays the parts out, so that each position groups the piece before it with the tile after it.
pub fn arrange(parts: [Part]) -> List<Piece> {
  claim line_cost(result) == count_tiles(parts)

  var line = List<Piece>()
  for at, part in parts {
    :tile(tile) = part.role else continue
    if at > 0 and parts[at - 1].role is :position(position) and line.pop() is some(subject) {
      line.push(join(subject, position, :single(tile)))
    } else {
      line.push(:single(tile))
    }
  }

  line
}
