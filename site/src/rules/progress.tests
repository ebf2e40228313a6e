import ./helpers { line }

test "a prize is kept when a later try is worse" {
  puzzle = Puzzle(["LOVERS"], spare: 1)
  var progress = Progress {}
  progress.keep_if_best(puzzle, line("L"))
  expect progress.prize(puzzle) == :unsolved
  progress.keep_if_best(puzzle, line("heart R S"))
  expect progress.prize(puzzle) == :heart
  for text in ["(L over S)", "heart R S", "L"] {
    progress.keep_if_best(puzzle, line(text))
    expect progress.prize(puzzle) == :golden and progress.solution(puzzle) == line("(L over S)")
  }
}

test "saved text that breaks a rule is ignored" (text: Text) {
  for forged in ["W I N G", "(G in W)", "(W in", text] {
    if notation.parse(forged) == line("(W in G)") { continue }
    progress = Progress {
      drafts: Map.of([forged], it => ("WING", it)),
      best: Map.of([forged], it => ("WING", it)),
    }

    expect progress.prize(Puzzle(["WING"])) == :unsolved
    expect progress.draft("WING", 2).tiles_used() <= 2
  }
}
