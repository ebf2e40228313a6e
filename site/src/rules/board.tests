import ./helpers { line, most_readings }
import ./pieces { Pose }

test "the last tile can be placed, and one more can't" {
  var board = Board.of(line("W"), 2)
  expect board.apply(:place(:supply(:letter('G')), :gap(1))) == 1
  expect board.apply(:place(:supply(:drawing(:bee)), :gap(2))) fails Refusal.out_of_tiles
  expect board.apply(:place(:line(0), :grouped(:inside, 1))) == 0
  expect board.line == line("(W in G)")
}

test "an arrangement has at most 256 spellings" {
  eight_forks = "(bee on ewe) (heart in cup) (A beside B) can four"
  expect spellings(Board.of(line(eight_forks), 16).line).size == 256
  expect Board.of(line("{eight_forks} knot"), 16) fails Refusal.too_many_readings
}

test "a tile can be inside three others, but not four" {
  expect Board.of(line("(((A in B) in C) in D)"), 16).tiles_used() == 4
  expect Board.of(line("((((A in B) in C) on X) in D)"), 16).tiles_used() == 5
  expect Board.of(line("((((A in B) in C) in D) in E)"), 16) fails Refusal.too_deep
}

test "an arrangement with too many ways to split its words is refused" {
  // ANT IN is also AN TIN, so each of these groups has eight readings.
  ants = "(((ant in ant) in ant) in sun)"
  expect count_readings(Board.of(line("{ants} {ants}"), 16).line) == 64
  expect Board.of(line("{ants} {ants} {ants}"), 16) fails Refusal.too_many_readings
}

test "an arrangement can have 500 readings, but not 501" {
  expect readings(Board.of(line(most_readings), 16).line).size == 500

  one_more = line("((ant over star) over sun) (((heart beside hat) on A) on can) ant ear ant")
  expect readings(one_more).size == 501 and spellings(one_more).size == 128
  expect Board.of(one_more, 16) fails Refusal.too_many_readings
}

test "sixteen tiles are the most" {
  expect Board.of(line("Q ".repeat(16)), 16).tiles_used() == 16
  expect Board.of(line("Q ".repeat(17)), 16) fails Refusal.out_of_tiles
  expect Allowance.of(17) is none and Allowance.of(0) is none
}

test "a tile's depth counts wherever it is in the line or in a group" {
  (three, four) = ("(((A in B) in C) in D)", "((((A in B) in C) in D) in E)")
  for pose in Pose.all {
    for around in [
      "Q _",
      "_ Q",
      "(_ {pose.name} Q)",
      "(Q {pose.name} _)",
      "(Q on (Q {pose.name} _))",
    ] {
      expect Board.of(line(around.replace("_", three)), 16) succeeds
      expect Board.of(line(around.replace("_", four)), 16) fails Refusal.too_deep
    }

    // Depths add up through a pair, but those of its two pieces don't.
    expect Board.of(line("((Q {pose.name} {three}) in Z)"), 16) fails Refusal.too_deep
    expect Board.of(line("({three} {pose.name} {three})"), 16) succeeds
  }
}

test "a second name or direction doubles the spellings wherever it is" {
  // Q keeps these from making any words, so that only the limit on spellings is in play.
  for last in [
    "bee", "(bee in Q)", "(Q in bee)", "(Q on Q)", "(Q over Q)", "(Q under Q)", "(Q beside Q)",
  ] {
    expect spellings(Board.of(line("Q {"bee ".repeat(7)} {last}"), 16).line).size == 256
    expect Board.of(line("Q {"bee ".repeat(8)} {last}"), 16) fails Refusal.too_many_readings
  }

  for last in ["(bee on Q)", "(Q on bee)"] {
    expect spellings(Board.of(line("{"bee ".repeat(6)} {last}"), 16).line).size == 256
    expect Board.of(line("{"bee ".repeat(7)} {last}"), 16) fails Refusal.too_many_readings
  }
}

test "taught words count toward the limit on readings" {
  var board = Board.of(line("A ".repeat(13)), 16, Vocabulary.of(["AA"]))
  expect readings(board.line, board.vocabulary).size == 377
  expect board.apply(:place(:supply(:letter('A')), :gap(13))) fails Refusal.too_many_readings
}
