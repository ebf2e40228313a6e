import ./helpers { line, piece }

test "letters and drawings cost a tile each, and positions cost nothing" {
  expect tile_count([]) == 0
  expect tile_count(line("bee ((M in E) under star) S")) == 5
}

test "what's put in a group goes into its first tile" {
  guest = line("S")[0]
  expect join(guest, :inside, piece("K in G")) == piece("(S in K) in G")
  expect join(guest, :inside, piece("K under G")) == piece("(S in K) under G")
}

test "a group comes apart in the order that it was joined" {
  expect piece("H under (L on G)").halves() == (line("H")[0], piece("L on G"))
  expect piece("W in G").halves() == (line("W")[0], line("G")[0])
  expect line("W")[0].halves() is none
}
