import ./board { Board }
import ./helpers { lay_and_group, line }
import ./notation
import ./parts { arrange }
import ./pieces { Piece, join, tile_count }
import ./spelling { spellings }
import ./tiles { Tile }

fn solve(letters: Str, search: Search = :any_depth) -> Text? {
  cheapest_run(letters, search).map(parts => notation.write(arrange(parts)))
}

test "positions, drawings and nesting are all used" {
  expect solve("WING") == "(W in G)"
  expect solve("BEMINE") == "bee (M in E)"
  expect solve("SINGING") == "((S in G) in G)"
}

test "a position needs a tile on each side" {
  expect solve("IN") == "I N"
  expect solve("ONLY") == "O N L Y"
  expect solve("ONION") == "O N I O N"
  expect solve("DINING") == "(D in I) N G"
}

test "the longest name isn't always the best start" { expect solve("LOVERS") == "(L over S)" }

test "each search settles a tie in its own way" {
  expect solve("SHINING") == "S (H in I) N G"
  expect solve("SHINING", search: :shallow) == "S H I (N in G)"
  expect solve("ONIONINA") == "O N (I on I) N A"
  expect solve("ONIONINA", search: :shallow) == "O N I O (N in A)"
}

test "only the shallow search pays to keep a tile out of a fourth" {
  expect solve("AINAINAINAINA") == "((((A in A) in A) in A) in A)"
  expect solve("AINAINAINAINA", search: :shallow) == "A I N (((A in A) in A) in A)"
}

test "only capital letters can be spelled" {
  expect solve("") is none
  expect solve("NO!") is none
  expect solve("É") is none
}

// The solver spells whatever `given` does, with no more tiles.
fn expect_no_dearer(given: [Piece], letters: Str) {
  found = arrange(cheapest_run(letters, :any_depth) else panic("nothing was found"))
  expect tile_count(found) <= tile_count(given)
  expect spellings(found).has(letters)
}

test "no arrangement beats the solver, whose answer spells the same" (first: Piece, second: Piece) {
  given = Board.of([first, second], 16) catch _ { return }
  all = spellings(given.line)
  for letters in [all[0], all[all.size / 2], all[all.size - 1]] {
    expect_no_dearer(given.line, letters)
  }
}

// These make positions and drawings by accident, as R I N G and (R in G) both spell RING.
const overlapping: List<Tile> = line("I N O R G T E S L ant ear heart can knot bee").map(piece => {
  :single(tile) = piece else panic("this isn't a tile")
  tile
})

// Each step lays a tile, and then groups the last two pieces once for each of its positions.
test "no line of up to sixteen tiles beats the solver" (steps: [(u8, Position?, Position?); 16]) {
  var given = List<Piece>()
  for (pick, inner, outer) in steps {
    tile = Piece.single(overlapping[Int(pick) % overlapping.size])
    next = lay_and_group(given, tile, [inner, outer])
    given = (Board.of(next, 16) catch _ { continue }).line
    all = spellings(given)
    expect_no_dearer(given, all[Int(pick) % all.size])
  }
}

test "no arrangement of three overlapping tiles beats the solver" {
  set_time_limit(120s)
  singles = overlapping[..6].map(tile => Piece.single(tile)) + line("ant heart")
  for a in singles {
    for b in singles {
      for c in singles {
        for given in groupings(a, b, c) {
          for letters in spellings(given) { expect_no_dearer(given, letters) }
        }
      }
    }
  }
}

fn groupings(a: Piece, b: Piece, c: Piece) -> List<List<Piece>> {
  var lines: List<List<Piece>> = [[a, b, c]]
  for inner in Position.all {
    (left, right) = (join(a, inner, b), join(b, inner, c))
    lines.append([[left, c], [a, right]])
    for outer in Position.all {
      lines.append([[join(left, outer, c)], [join(a, outer, right)]])
    }
  }

  lines
}
