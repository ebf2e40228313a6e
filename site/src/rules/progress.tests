import ./board { max_tiles }
import ./helpers { line }

fn on_board(text: Str) -> Board {
  Board.of(line(text), max_tiles) catch _ { panic("no board holds {text}") }
}

test "a prize is kept when a later try is worse" {
  puzzle = Puzzle(["LOVERS"], spare: 1)
  var progress = Progress {}
  progress.keep_if_best(puzzle, on_board("L"))
  expect progress.prize(puzzle) == :unsolved
  progress.keep_if_best(puzzle, on_board("heart R S"))
  expect progress.prize(puzzle) == :heart
  for text in ["(L over S)", "heart R S", "L"] {
    progress.keep_if_best(puzzle, on_board(text))
    expect progress.prize(puzzle) == :golden and progress.solution(puzzle) == line("(L over S)")
  }
}

test "saved text that breaks a rule is ignored" (text: Text) {
  for forged in ["W I N G", "(G in W)", "(W in", text] {
    if notation.parse(forged) == line("(W in G)") { continue }
    progress = Progress {
      drafts: Map.of([forged], it => ("WING", it)),
      best: Map.of([forged], it => ("WING", it)),
    }

    expect progress.prize(Puzzle(["WING"])) == :unsolved
    expect progress.draft("WING", 2).tiles_used() <= 2
  }
}

test "progress that an earlier version saved is still read" {
  saved = json.decode<Progress>(
    `{"scene":1,"own_message":"BE MINE","drafts":{"story:HONEY":"(H on E)"},"best":{"WING":"(W in G)"}}`
  )
  expect saved.scene == 1 and saved.own_message == "BE MINE"
  expect saved.draft("story:HONEY", 3).line == line("(H on E)")
  expect saved.prize(Puzzle(["WING"])) == :golden
}

// Each try, the message that it's a try at, and what it wins. These were worked out by hand.
const tries: List<(Text, Int, Prize)> = [
  ("(L over S)", 0, :golden),
  ("(S under L)", 0, :golden),
  ("heart R S", 0, :heart),
  ("L O V E R S", 0, :unsolved),
  ("(S on ear)", 0, :unsolved),
  ("(S on ear)", 1, :golden),
  ("(S on E) A R", 1, :heart),
  ("S O N ear", 1, :heart),
  ("S O N E A R", 1, :unsolved),
  ("", 1, :unsolved),
]

test "each message has the best prize of its tries, through any saving and loading" (
  picks: List<u8>,
) {
  puzzles = [Puzzle(["LOVERS"], spare: 1), Puzzle(["SO", "NEAR"], spare: 2)]
  var progress = Progress(), won = [Prize.unsolved; 2]
  for pick in picks.first_items(12) {
    (text, at, prize) = tries[Int(pick) % tries.size]
    expect prize_for(puzzles[at], line(text)) == prize
    if Int(prize) > Int(won[at]) { won[at] = prize }

    progress.keep_draft(puzzles[at].text(), line(text))
    progress.keep_if_best(puzzles[at], on_board(text))
    progress = json.decode<Progress>(json.encode(progress))
    expect puzzles.map(puzzle => progress.prize(puzzle)) == won
  }
}
