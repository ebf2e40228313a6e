// Finds a way to spell some letters with as few tiles as possible. Nothing relies on its being
// right, since a Puzzle checks what it proposes.
import ./pieces { Piece, Position, join }
import ./tiles { Tile, all_tiles }

pub type Role = tile(Tile) | position(Position)

// A stretch of the message, and what spells it.
pub data Part { letters: Text, role: Role }

// Any spelling is a run of tiles' names, with at most one position between each two. So this looks
// for the run that has the fewest tiles, working back from the end.
pub fn cheapest_parts(letters: Str) -> List<Part>? {
  // endings[at] spells the letters from `at` on, and begins with a tile.
  var endings: List<List<Part>?> = List.filled(letters.size + 1, none)
  for at in reverse 0..letters.size {
    endings[at] = runs_from(letters, at, endings).min_by(parts => count_tiles(parts))
  }

  endings[0]
}

fn runs_from(letters: Str, at: Int, endings: [List<Part>?]) -> List<List<Part>> {
  var runs = List<List<Part>>()
  for first in tiles_at(letters.bytes[at..]) {
    end = at + first.letters.size
    for position in Position.all {
      if letters.bytes[end..].starts_with(position.word)
          and endings[end + position.word.size] is some(rest) {
        runs.push([first, Part { letters: position.word, role: :position(position) }] + rest)
      }
    }

    if endings[end] is some(rest) { runs.push([first] + rest) }
    if end == letters.size { runs.push([first]) }
  }

  runs
}

// The tiles that `letters` could begin with.
fn tiles_at(letters: [u8]) -> List<Part> {
  all_tiles.flat_map(tile => {
    names = tile.names().filter(name => letters.starts_with(name))
    names.map(name => Part { letters: name, role: :tile(tile) })
  })
}

fn count_tiles(parts: [Part]) -> Int { parts.count(part => part.role is :tile(_)) }

// Lays the parts out, so that each position groups the piece before it with the tile after it.
pub fn arrange(parts: [Part]) -> List<Piece> {
  var line = List<Piece>()
  for at, part in parts {
    :tile(tile) = part.role else continue
    if at > 0 and parts[at - 1].role is :position(position) and line.pop() is some(subject) {
      line.push(join(subject, position, :single(tile)))
    } else {
      line.push(:single(tile))
    }
  }

  line
}
