import ./helpers { line }
import ./spelling { spellings }

test "the last tile can be placed, and one more can't" {
  var board = Board.of(line("W"), 2)
  expect board.apply(:place(:supply(:letter('G')), :gap(1))) == 1
  expect board.apply(:place(:supply(:drawing(:bee)), :gap(2))) fails Refusal.out_of_tiles
  expect board.apply(:place(:line(0), :grouped(:inside, 1))) == 0
  expect board.line == line("(W in G)")
}

test "an arrangement has at most 256 spellings" {
  eight_forks = "(bee on ewe) (heart in cup) (A beside B) can four"
  expect spellings(Board.of(line(eight_forks), 16).line).size == 256
  expect Board.of(line("{eight_forks} knot"), 16) fails Refusal.too_many_readings
}

test "a tile can be inside three others, but not four" {
  expect Board.of(line("(((A in B) in C) in D)"), 16).tiles_used() == 4
  expect Board.of(line("((((A in B) in C) on X) in D)"), 16).tiles_used() == 5
  expect Board.of(line("((((A in B) in C) in D) in E)"), 16) fails Refusal.too_deep
}

test "an arrangement with too many ways to split its words is refused" {
  // ANT IN is also AN TIN, so each of these groups has eight readings.
  ants = "(((ant in ant) in ant) in sun)"
  expect count_readings(Board.of(line("{ants} {ants}"), 16).line) == 64
  expect Board.of(line("{ants} {ants} {ants}"), 16) fails Refusal.too_many_readings
}
