// Finds a way to spell some letters with as few tiles as possible. That none takes fewer is proved
// here, with the help of runs.stet. That this one spells them is checked by the Puzzle.
import ./pieces { Piece, Position, join, line_cost }
import ./runs { can_finish, is_name, is_run, run_starts_with_a_name }
import ./tiles { Tile, all_tiles }

pub type Role = tile(Tile) | position(Position)

// A stretch of the message, and what spells it.
pub data Part { letters: Text, role: Role }

// Any spelling is a run of tiles' names, with at most one position between each two. So this looks
// for the run that has the fewest tiles, working back from the end.
pub fn cheapest_parts(letters: Str) -> List<Part>? {
  claim is_cheapest(result, letters)
  claim if letters.is_empty() { result is none }

  // endings[at] spells the letters from `at` on, and begins with a tile.
  var endings: List<List<Part>?> = List.filled(letters.size + 1, none)
  for at in reverse 0..letters.size {
    // A cheapest run is a name, a joint and a cheapest run of what's left, which is known by now.
    invariant every later in at..=letters.size {
      is_cheapest(endings[later], letters.bytes[later..])
    }

    runs = runs_from(letters, at, endings)
    endings[at] = runs.min_by(parts => count_tiles(parts))
  }

  endings[0]
}

// No run spells the letters with fewer tiles than these parts, and if there are none, no run does.
pub spec fn is_cheapest(found: List<Part>?, letters: [u8]) -> Bool {
  every tiles in 1..=letters.size {
    if is_run(letters, tiles) { found is some(parts) and count_tiles(parts) <= tiles }
  }
}

// One of the runs takes no more than this many tiles.
spec fn has_within(runs: [List<Part>], tiles: Int) -> Bool {
  any run in runs { count_tiles(run) <= tiles }
}

fn runs_from(letters: Str, at: Int, endings: [List<Part>?]) -> List<List<Part>> {
  proved require 0 <= at < letters.size and endings.size == letters.size + 1
  proved require every later in at + 1..=letters.size {
    is_cheapest(endings[later], letters.bytes[later..])
  }

  claim every tiles in 1..=letters.size {
    if is_run(letters.bytes[at..], tiles) { has_within(result, tiles) }
  } by {
    run_starts_with_a_name(letters.bytes[at..], tiles)
  }

  firsts = tiles_at(letters.bytes[at..])
  var runs = List<List<Part>>()
  for index, first in firsts {
    invariant every tiles in 1..=letters.size {
      every earlier in firsts[..index] {
        if can_finish(letters.bytes[at + earlier.letters.size..], tiles - 1) {
          has_within(runs, tiles)
        }
      }
    }

    runs.append(runs_after(first, letters, at + first.letters.size, endings))
  }

  runs
}

// The best run for each way to go on from the tile `first`, whose name stops at `end`.
fn runs_after(first: Part, letters: Str, end: Int, endings: [List<Part>?]) -> List<List<Part>> {
  proved require first.role is :tile(_)
    and 0 <= end <= letters.size
    and endings.size == letters.size + 1
  proved require every later in end..=letters.size {
    is_cheapest(endings[later], letters.bytes[later..])
  }

  claim every tiles in 1..=letters.size {
    if can_finish(letters.bytes[end..], tiles - 1) { has_within(result, tiles) }
  }

  var runs = List<List<Part>>()
  for index, position in Position.all {
    invariant every earlier in Position.all[..index] {
      if letters.bytes[end..].starts_with(earlier.word)
          and endings[end + earlier.word.size] is some(rest) {
        has_within(runs, count_tiles(rest) + 1)
      }
    }

    if letters.bytes[end..].starts_with(position.word)
        and endings[end + position.word.size] is some(rest) {
      runs.push([first, Part { letters: position.word, role: :position(position) }] + rest)
    }
  }

  if endings[end] is some(rest) { runs.push([first] + rest) }
  if end == letters.size { runs.push([first]) }

  runs
}

// The tiles that `letters` could begin with.
pub fn tiles_at(letters: [u8]) -> List<Part> {
  claim every part in result {
    part.role is :tile(_) and 1 <= part.letters.size <= letters.size
  }

  claim every end in 0..=letters.size {
    if is_name(letters[..end]) {
      any part in result { part.letters.size == end }
    }
  }

  parts = all_tiles.flat_map(tile => names_at(letters, tile))
  prove every tile: Tile {
    all_tiles.has(tile) and every name in tile.names() {
      if letters.starts_with(name) { parts.has(Part { letters: name, role: :tile(tile) }) }
    }
  }

  parts
}

fn names_at(letters: [u8], tile: Tile) -> List<Part> {
  claim every name in tile.names() {
    if letters.starts_with(name) { result.has(Part { letters: name, role: :tile(tile) }) }
  }

  names = tile.names().filter(name => letters.starts_with(name))
  names.map(name => Part { letters: name, role: :tile(tile) })
}

pub fn count_tiles(parts: [Part]) -> Int { parts.count(part => part.role is :tile(_)) }

// Lays the parts out, so that each position groups the piece before it with the tile after it.
pub fn arrange(parts: [Part]) -> List<Piece> {
  claim line_cost(result) == count_tiles(parts)

  var line = List<Piece>()
  for at, part in parts {
    :tile(tile) = part.role else continue
    if at > 0 and parts[at - 1].role is :position(position) and line.pop() is some(subject) {
      line.push(join(subject, position, :single(tile)))
    } else {
      line.push(:single(tile))
    }
  }

  line
}
