// A second try, for when the solver's arrangement is too deep or has too many spellings. Nothing
// here is proved, since the Puzzle checks what it proposes.
import ./board { max_nesting }
import ./pieces { Piece, Position }
import ./solver { Part, arrange, count_tiles, tiles_at }

// The cheapest run that needn't nest too deeply, and of those, the one with the fewest spellings.
pub fn simplest_parts(letters: Str) -> List<Part>? {
  // endings[(at, depth)] spells the letters from `at` on, where `depth` INs in a row came before.
  var endings = Map<(Int, Int), List<Part>>()
  for at in reverse 0..letters.size {
    starts = starts_of(letters.bytes[at..])
    for depth in 0..=max_nesting {
      runs = starts.filter_map(start => {
        next = at + start.sum(part => part.letters.size)
        if next == letters.size and start.size == 1 { return start }

        is_in = start.last()?.role is some(:position(:inside))
        start + try endings.get((next, if is_in { depth + 1 } else { 0 }))
      })

      if runs.min_by(run => (count_tiles(run), run.count(has_two_readings))) is some(run) {
        endings[(at, depth)] = run
      }
    }
  }

  endings.get((0, 0))
}

// Each tile that the letters could begin with, alone and with any position that could follow it.
fn starts_of(letters: [u8]) -> List<List<Part>> {
  var starts = List<List<Part>>()
  for first in tiles_at(letters) {
    starts.push([first])
    for position in Position.all {
      if letters[first.letters.size..].starts_with(position.word) {
        starts.push([first, Part { letters: position.word, role: :position(position) }])
      }
    }
  }

  starts
}

fn has_two_readings(part: Part) -> Bool {
  match part.role {
    :tile(tile) => tile.names().size > 1
    :position(position) => position is not :inside
  }
}

// This makes "A on (B in C)" where `arrange` makes "(A on B) in C", so only INs in a row add depth.
pub fn arrange_shallow(parts: [Part]) -> List<Piece> { arrange(parts).map(shallow) }

fn shallow(piece: Piece) -> Piece {
  match piece {
    :single(_) => piece
    :inside(guest, host) => match shallow(guest) {
      :pair(first, pose, last) => :pair(first, pose, :inside(last, host))
      whole => :inside(whole, host)
    }
    :pair(first, pose, last) => :pair(shallow(first), pose, last)
  }
}
