// Finds the fewest tiles that spell some letters. That nothing shallow enough takes fewer is proved
// here, with the help of runs.stet. That the tiles fit, and spell the letters, is checked by the
// Puzzle.
import ./board { max_nesting }
import ./parts { Part, count_tiles, tiles_at }
import ./pieces { Position }
import ./runs { can_finish, depth_after, is_run, run_starts_with_a_name }

// Hints and Show me give what's found, so a player can see how each search settles a tie.
pub type Search =
  // Takes no notice of how deep a tile is. In a tie, it reaches for a position before it spells one
  // out.
  | any_depth
  // Has no more INs in a row than a sheet can nest. In a tie, it takes the run with the fewest
  // spellings, and then it spells a position out before it reaches for one.
  | shallow

// endings[(at, depth)] spells the letters from `at` on, where `depth` INs in a row came before. A
// search at any depth doesn't count them, so its depth is always 0.
type Endings = Map<(Int, Int), List<Part>>

// The run with the fewest tiles, found by working back from the end of the letters.
pub fn cheapest_run(letters: Str, search: Search) -> List<Part>? {
  claim if search is :shallow { is_cheapest(result, letters, 0) }
  claim if letters.is_empty() { result is none }

  deepest = if search is :shallow { max_nesting } else { 0 }
  var endings = Endings()
  for at in reverse 0..letters.size {
    invariant if search is :shallow { is_solved_from(at + 1, letters, endings) }

    firsts = tiles_at(letters.bytes[at..])
    for depth in 0..=deepest {
      invariant if search is :shallow { is_solved_from(at + 1, letters, endings) }
      invariant every done in 0..depth {
        if search is :shallow {
          is_cheapest(endings.get((at, done)), letters.bytes[at..], done)
        }
      }

      runs = runs_from(firsts, letters, at, depth, endings, search)
      if runs.min_by(run => price(run, search)) is some(run) { endings[(at, depth)] = run }
    }
  }

  endings.get((0, 0))
}

// The lowest price wins. Among equals the first does, so the order of the runs matters too.
fn price(run: [Part], search: Search) -> (Int, Int) {
  (count_tiles(run), if search is :shallow { run.count(has_two_readings) } else { 0 })
}

fn has_two_readings(part: Part) -> Bool {
  match part.role {
    :tile(tile) => tile.names().size > 1
    :position(position) => position is not :inside
  }
}

// A cheapest run is a name, a joint and a cheapest run of what's left, which is known by now.
fn runs_from(
  firsts: [Part],
  letters: Str,
  at: Int,
  depth: Int,
  endings: Endings,
  search: Search,
) -> List<List<Part>> {
  proved require 0 <= at < letters.size and 0 <= depth <= 3
  proved require firsts == tiles_at(letters.bytes[at..])
  proved require if search is :shallow { is_solved_from(at + 1, letters, endings) }
  claim every tiles in 1..=letters.size {
    if search is :shallow and is_run(letters.bytes[at..], tiles, depth) {
      has_within(result, tiles)
    }
  } by {
    run_starts_with_a_name(letters.bytes[at..], tiles, depth)
  }

  var runs = List<List<Part>>()
  for index, first in firsts {
    invariant every tiles in 1..=letters.size {
      every earlier in firsts[..index] {
        if search is :shallow
            and can_finish(letters.bytes[at + earlier.letters.size..], tiles - 1, depth) {
          has_within(runs, tiles)
        }
      }
    }

    runs.append(runs_after(first, letters, at + first.letters.size, depth, endings, search))
  }

  runs
}

// The best run for each way to go on from the tile `first`, whose name stops at `end`. The one that
// should win a tie comes first.
fn runs_after(
  first: Part,
  letters: Str,
  end: Int,
  depth: Int,
  endings: Endings,
  search: Search,
) -> List<List<Part>> {
  proved require first.role is :tile(_) and 0 <= end <= letters.size and 0 <= depth <= 3
  proved require if search is :shallow { is_solved_from(end, letters, endings) }
  claim every tiles in 1..=letters.size {
    if search is :shallow and can_finish(letters.bytes[end..], tiles - 1, depth) {
      has_within(result, tiles)
    }
  }

  if end == letters.size { return [[first]] }

  var apart = List<List<Part>>(), grouped = List<List<Part>>()
  if endings.get((end, 0)) is some(rest) { apart.push([first] + rest) }

  for index, position in Position.all {
    invariant every earlier in Position.all[..index] {
      if search is :shallow
          and letters.bytes[end..].starts_with(earlier.word)
          and endings.get((end + earlier.word.size, depth_after(earlier.word, depth)))
            is some(rest) {
        has_within(grouped, count_tiles(rest) + 1)
      }
    }

    next_depth = if search is :shallow and position is :inside { depth + 1 } else { 0 }
    if letters.bytes[end..].starts_with(position.word)
        and endings.get((end + position.word.size, next_depth)) is some(rest) {
      grouped.push([first, Part { letters: position.word, role: :position(position) }] + rest)
    }
  }

  match search {
    :any_depth => grouped + apart
    :shallow => apart + grouped
  }
}

// No run spells the letters with fewer tiles than these parts, and if there are none, no run does.
pub spec fn is_cheapest(found: List<Part>?, letters: [u8], depth: Int) -> Bool {
  every tiles in 1..=letters.size {
    if is_run(letters, tiles, depth) { found is some(parts) and count_tiles(parts) <= tiles }
  }
}

spec fn is_solved_from(start: Int, letters: [u8], endings: Endings) -> Bool {
  every at in max(start, 0)..=letters.size {
    every depth in 0..=3 { is_cheapest(endings.get((at, depth)), letters[at..], depth) }
  }
}

// One of the runs takes no more than this many tiles.
spec fn has_within(runs: [List<Part>], tiles: Int) -> Bool {
  any run in runs { count_tiles(run) <= tiles }
}
