// Finds the fewest tiles that spell some letters with no tile too deep inside others. That nothing
// takes fewer is proved here, with the help of runs.stet. That these spell them is checked by the
// Puzzle.
import ./board { max_nesting }
import ./pieces { Piece, Position }
import ./runs { can_finish, depth_after, is_run, run_starts_with_a_name }
import ./solver { Part, arrange, count_tiles, tiles_at }

// endings[(at, depth)] spells the letters from `at` on, where `depth` INs in a row came before.
type Endings = Map<(Int, Int), List<Part>>

// The cheapest run that needn't nest too deeply, and of those, the one with the fewest spellings.
pub fn simplest_parts(letters: Str) -> List<Part>? {
  claim is_cheapest(result, letters, 0)
  claim if letters.is_empty() { result is none }

  var endings = Endings()
  for at in reverse 0..letters.size {
    invariant is_solved_from(at + 1, letters, endings)

    firsts = tiles_at(letters.bytes[at..])
    for depth in 0..=max_nesting {
      invariant is_solved_from(at + 1, letters, endings)
      invariant every done in 0..depth {
        is_cheapest(endings.get((at, done)), letters.bytes[at..], done)
      }

      runs = runs_from(firsts, letters, at, depth, endings)
      if runs.min_by(run => (count_tiles(run), run.count(has_two_readings))) is some(run) {
        endings[(at, depth)] = run
      }
    }
  }

  endings.get((0, 0))
}

// No run spells the letters with fewer tiles than these parts, and if there are none, no run does.
pub spec fn is_cheapest(found: List<Part>?, letters: [u8], depth: Int) -> Bool {
  every tiles in 1..=letters.size {
    if is_run(letters, tiles, depth) { found is some(parts) and count_tiles(parts) <= tiles }
  }
}

spec fn is_solved_from(start: Int, letters: [u8], endings: Endings) -> Bool {
  every at in max(start, 0)..=letters.size {
    every depth in 0..=3 { is_cheapest(endings.get((at, depth)), letters[at..], depth) }
  }
}

// One of the runs takes no more than this many tiles.
spec fn has_within(runs: [List<Part>], tiles: Int) -> Bool {
  any run in runs { count_tiles(run) <= tiles }
}

// A cheapest run is a name, a joint and a cheapest run of what's left, which is known by now.
fn runs_from(
  firsts: [Part],
  letters: Str,
  at: Int,
  depth: Int,
  endings: Endings,
) -> List<List<Part>> {
  proved require 0 <= at < letters.size and 0 <= depth <= 3
  proved require firsts == tiles_at(letters.bytes[at..])
  proved require is_solved_from(at + 1, letters, endings)
  claim every tiles in 1..=letters.size {
    if is_run(letters.bytes[at..], tiles, depth) { has_within(result, tiles) }
  } by {
    run_starts_with_a_name(letters.bytes[at..], tiles, depth)
  }

  var runs = List<List<Part>>()
  for index, first in firsts {
    invariant every tiles in 1..=letters.size {
      every earlier in firsts[..index] {
        if can_finish(letters.bytes[at + earlier.letters.size..], tiles - 1, depth) {
          has_within(runs, tiles)
        }
      }
    }

    runs.append(runs_after(first, letters, at + first.letters.size, depth, endings))
  }

  runs
}

// The best run for each way to go on from the tile `first`, whose name stops at `end`.
fn runs_after(
  first: Part,
  letters: Str,
  end: Int,
  depth: Int,
  endings: Endings,
) -> List<List<Part>> {
  proved require first.role is :tile(_) and 0 <= end <= letters.size and 0 <= depth <= 3
  proved require is_solved_from(end, letters, endings)
  claim every tiles in 1..=letters.size {
    if can_finish(letters.bytes[end..], tiles - 1, depth) { has_within(result, tiles) }
  }

  var runs = List<List<Part>>()
  if end == letters.size { runs.push([first]) }
  if endings.get((end, 0)) is some(rest) { runs.push([first] + rest) }

  spec ungrouped = runs
  for index, position in Position.all {
    invariant ungrouped.is_prefix_of(runs)
    invariant every earlier in Position.all[..index] {
      if letters.bytes[end..].starts_with(earlier.word)
          and endings.get((end + earlier.word.size, depth_after(earlier.word, depth)))
            is some(rest) {
        has_within(runs, count_tiles(rest) + 1)
      }
    }

    next_depth = if position is :inside { depth + 1 } else { 0 }
    if letters.bytes[end..].starts_with(position.word)
        and endings.get((end + position.word.size, next_depth)) is some(rest) {
      runs.push([first, Part { letters: position.word, role: :position(position) }] + rest)
    }
  }

  runs
}

fn has_two_readings(part: Part) -> Bool {
  match part.role {
    :tile(tile) => tile.names().size > 1
    :position(position) => position is not :inside
  }
}

// This makes "A on (B in C)" where `arrange` makes "(A on B) in C", so only INs in a row add depth.
pub fn arrange_shallow(parts: [Part]) -> List<Piece> { arrange(parts).map(shallow) }

fn shallow(piece: Piece) -> Piece {
  match piece {
    :single(_) => piece
    :inside(guest, host) => match shallow(guest) {
      :pair(first, pose, last) => :pair(first, pose, :inside(last, host))
      whole => :inside(whole, host)
    }
    :pair(first, pose, last) => :pair(shallow(first), pose, last)
  }
}
