import ./board { Board }
import ./notation
import ./pieces { tile_count }
import ./spelling { spellings }

fn solve(letters: Str) -> Text? {
  cheapest_parts(letters).map(parts => notation.write(arrange(parts)))
}

test "positions, drawings and nesting are all used" {
  expect solve("WING") == "(W in G)"
  expect solve("BEMINE") == "bee (M in E)"
  expect solve("SINGING") == "((S in G) in G)"
}

test "a position needs a tile on each side" {
  expect solve("IN") == "I N"
  expect solve("ONLY") == "O N L Y"
  expect solve("ONION") == "O N I O N"
  expect solve("DINING") == "(D in I) N G"
}

test "the longest name isn't always the best start" { expect solve("LOVERS") == "(L over S)" }

test "only capital letters can be spelled" {
  expect solve("") is none
  expect solve("NO!") is none
  expect solve("É") is none
}

test "no arrangement beats the solver, whose answer spells the same" (first: Piece, second: Piece) {
  given = Board.of([first, second], 16) catch _ { return }
  all = spellings(given.line)
  for letters in [all[0], all[all.size / 2], all[all.size - 1]] {
    found = arrange(cheapest_parts(letters) else panic("nothing was found"))
    expect tile_count(found) <= given.tiles_used()
    expect spellings(found).has(letters)
  }
}
