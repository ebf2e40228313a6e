import ./helpers { line, made_up_words }
import ./puzzle { Unspellable, words_of }
import ./vocabulary { Unteachable }

fn on_board(text: Str) -> Board {
  Board.of(line(text), max_tiles) catch _ { panic("no board holds {text}") }
}

test "a prize is kept when a later try is worse" {
  puzzle = Puzzle(["LOVERS"], spare: 1)
  var progress = Progress {}
  progress.keep_if_best(puzzle, on_board("L"))
  expect progress.prize(puzzle) == :unsolved
  progress.keep_if_best(puzzle, on_board("heart R S"))
  expect progress.prize(puzzle) == :heart
  for text in ["(L over S)", "heart R S", "L"] {
    progress.keep_if_best(puzzle, on_board(text))
    expect progress.prize(puzzle) == :golden and progress.solution(puzzle) == line("(L over S)")
  }
}

test "saved text that breaks a rule is ignored" (text: Text) {
  for forged in ["W I N G", "(G in W)", "(W in", text] {
    if notation.parse(forged) == line("(W in G)") { continue }
    progress = Progress {
      drafts: Map.of([forged], it => ("WING", it)),
      best: Map.of([forged], it => ("WING", it)),
    }

    expect progress.prize(Puzzle(["WING"])) == :unsolved
    expect progress.draft("WING", 2).tiles_used() <= 2
  }
}

test "progress that an earlier version saved is still read" {
  saved = json.decode<Progress>(
    `{"scene":1,"own_message":"BE MINE","drafts":{"story:HONEY":"(H on E)"},"best":{"WING":"(W in G)"}}`
  )
  expect saved.scene == 1 and saved.own_message == "BE MINE"
  expect saved.draft("story:HONEY", 3).line == line("(H on E)")
  expect saved.prize(Puzzle(["WING"])) == :golden
}

// Each try, the message that it's a try at, and what it wins. These were worked out by hand.
const tries: List<(Text, Int, Prize)> = [
  ("(L over S)", 0, :golden),
  ("(S under L)", 0, :golden),
  ("heart R S", 0, :heart),
  ("L O V E R S", 0, :unsolved),
  ("(S on ear)", 0, :unsolved),
  ("(S on ear)", 1, :golden),
  ("(S on E) A R", 1, :heart),
  ("S O N ear", 1, :heart),
  ("S O N E A R", 1, :unsolved),
  ("", 1, :unsolved),
]

test "each message has the best prize of its tries, through any saving and loading" (
  picks: List<u8>,
) {
  puzzles = [Puzzle(["LOVERS"], spare: 1), Puzzle(["SO", "NEAR"], spare: 2)]
  var progress = Progress(), won = [Prize.unsolved; 2]
  for pick in picks.first_items(12) {
    (text, at, prize) = tries[Int(pick) % tries.size]
    expect prize_for(puzzles[at], line(text)) == prize
    if Int(prize) > Int(won[at]) { won[at] = prize }

    progress.keep_draft(puzzles[at].text(), line(text))
    progress.keep_if_best(puzzles[at], on_board(text))
    progress = json.decode<Progress>(json.encode(progress))
    expect puzzles.map(puzzle => progress.prize(puzzle)) == won
  }
}

const fourteen = "A ".repeat(14).trim()

test "teaching is refused if any Own words sheet would have too many readings" {
  for message in ["", "BE MINE", "FORGOTTEN WORDS"] {
    var progress = Progress()
    progress.keep_draft("own:{message}", line(fourteen))
    expect progress.teach(["JO", "AA"]) fails Obstacle.sheet(message)
    expect progress.vocabulary() == built_in
  }
}

test "neither a story's sheet nor a damaged one is in the way of teaching" {
  var progress = Progress { drafts: Map.of(["(("], text => ("own:", text)) }
  progress.keep_draft("story:WING", line(fourteen))
  progress.teach(["AA"])
  expect progress.draft("story:WING", 14) == Board.of(line(fourteen), 14)
}

test "teaching is refused if the open message would be" {
  var progress = Progress { own_message: fourteen }
  expect progress.teach(["AA"]) fails Obstacle.tangles_message(fourteen)
}

test "a message that would still be refused teaches nothing" {
  var progress = Progress { taught: made_up_words(49) }
  before = copy progress
  expect progress.teach_message(words_of("make me the happiest man")) fails Unspellable.too_long
  expect progress.teach_message(words_of("aa ".repeat(7))) fails Unspellable.too_tangled
  expect progress.teach_message(["JO", "X"]) fails Unteachable { word: "X", flaw: :too_short }
  expect progress.teach_message(["JO", "AL"]) fails Unteachable { word: "AL", flaw: :list_full }
  expect progress == before

  progress.teach_message(["JO", "JO"])
  expect progress.own_message == "JO JO" and progress.taught.size == 50
}

test "a sheet that waits for a forgotten word isn't lost to one that's taught meanwhile" {
  var progress = Progress { taught: ["JO"] }
  waiting = line("J O {fourteen}")
  progress.keep_draft("own:JO {fourteen}", waiting)
  progress.forget("JO")
  progress.teach(["AA"])
  expect progress.teach(["JO"]) fails Obstacle.sheet("JO {fourteen}")
  progress.forget("AA")
  progress.teach(["JO"])
  expect progress.draft("own:JO {fourteen}", 16).line == waiting
}

type Lesson = teach | forget | lay | open

// Runs of As come near the limit on readings with any of these words, and pass it with a few.
test "no run of lessons loses a sheet or the open message" (steps: [(Lesson, u8); 12]) {
  words: List<Text> = ["AA", "AAA", "A'A", "AAAA"]
  sheets: List<Text> = ["own:", "own:AA", "story:WING"]
  var progress = Progress(), laid = Map<Text, List<Piece>>()
  for (lesson, pick) in steps {
    (word, sheet) = (words[Int(pick) % 4], sheets[Int(pick) % 3])
    run = "A ".repeat(8 + Int(pick) % 7)
    match lesson {
      :teach => progress.teach([word]) catch _ { continue }
      :forget => progress.forget(word) catch _ { continue }
      :open => progress.teach_message(words_of(run + word)) catch _ { continue }
      :lay => {
        board = Board.of(line(run), 16, progress.draft(sheet, 16).vocabulary) catch _ { continue }
        progress.keep_draft(sheet, board.line)
        laid[sheet] = board.line
      }
    }

    progress = json.decode<Progress>(json.encode(progress))
    for name, kept in laid { expect progress.draft(name, 16).line == kept }
    expect (puzzle_for(progress.own_message, progress.vocabulary())?.text() else "")
      == progress.own_message
  }
}

// Opens a message, and lays this arrangement on its sheet.
fn lay(edit progress: Progress, typed: Str, arrangement: Str) {
  progress.teach_message(words_of(typed))
  progress.keep_draft("own:{progress.own_message}", line(arrangement))
}

fn open_puzzle(progress: Progress) -> Puzzle {
  puzzle_for(progress.own_message, progress.vocabulary()) else panic("no message is open")
}

fn change(edit progress: Progress, typed: Str) -> Opening {
  from = open_puzzle(progress)
  tiles = progress.draft("own:{from.text()}", from.allowance).line
  progress.change_message(from, tiles, words_of(typed))
}

test "a changed message gets the tiles, even on a sheet that was cleared" {
  var progress = Progress()
  lay(edit progress, "be mine forever", "")
  lay(edit progress, "be mine", "bee (M in E)")
  expect change(edit progress, "be mine forever") == :carried_tiles
  expect progress.own_message == "BE MINE FOREVER"
  for sheet in ["own:BE MINE", "own:BE MINE FOREVER"] {
    expect progress.draft(sheet, 16).line == line("bee (M in E)")
  }
}

test "a change to the same message changes nothing" {
  var progress = Progress()
  progress.teach_message(["BE", "MINE"])
  before = copy progress
  expect change(edit progress, "be mine!") == :same_sheet and progress == before
}

test "tiles are carried up to the new allowance, and one more teaches nothing" {
  var progress = Progress()
  lay(edit progress, "be mine forever", "bee (M in E)")
  before = copy progress
  expect change(edit progress, "Jo") fails Overfull { tiles: 3, allowance: 2 }
  expect progress == before
  expect change(edit progress, "be mine") == :carried_tiles
}

test "a sheet that waits for a forgotten word opens, however many tiles the old one has" {
  var progress = Progress()
  lay(edit progress, "Jo", "J")
  lay(edit progress, "be mine", "bee (M in E)")
  progress.forget("JO")
  expect change(edit progress, "Jo") == :saved_sheet
  expect progress.draft("own:JO", 2).line == line("J")
  expect progress.draft("own:BE MINE", 3).line == line("bee (M in E)")
}

test "a change teaches no word that would spoil the old sheet or the old message" {
  var progress = Progress()
  lay(edit progress, "happy anniversary", fourteen)
  expect change(edit progress, "happy birthday aa") fails Obstacle.sheet("HAPPY ANNIVERSARY")

  lay(edit progress, fourteen, "A")
  expect change(edit progress, "be mine aa") fails Obstacle.tangles_message(fourteen)
  expect progress.taught == ["ANNIVERSARY"]
}

test "moved tiles go to the new message alone, unless its words give them too many readings" {
  var progress = Progress()
  lay(edit progress, "happy anniversary", "H A")
  (before, from) = (copy progress, open_puzzle(progress))
  message = words_of("happy birthday aa")
  expect progress.change_message(from, line(fourteen), message) fails Obstacle.moved_tiles
  expect progress == before

  expect progress.change_message(from, line("A A"), message) == :carried_tiles
  expect progress.draft("own:HAPPY BIRTHDAY AA", 16).line == line("A A")
  expect progress.draft("own:HAPPY ANNIVERSARY", 16).line == line("H A")
}

// The allowances were worked out by hand. The last two differ only in a word that's taught.
const allowances: List<(Text, Int)> = [
  ("WING", 2),
  ("BE MINE", 3),
  ("BE MINE JO", 5),
  ("ILL", 3),
  ("I'LL", 3),
]

test "any run of changes does as a plain model does" (steps: [(Bool, u8); 10]) {
  pieces = line("bee (M in E) J O")
  var progress = Progress(), sheets = Map<Text, List<Piece>>(), open = allowances[2]
  progress.teach_message(words_of(open.0))
  for (is_change, pick) in steps {
    on_show = copy sheets.get(open.0) else []
    if is_change {
      (message, allowance) = allowances[Int(pick) % allowances.size]
      has_tiles = sheets.get(message)?.is_empty() == false
      if not has_tiles and tile_count(on_show) > allowance {
        before = copy progress
        expect change(edit progress, message) fails Overfull { .. }
        expect progress == before
        continue
      }

      expect (change(edit progress, message) is :saved_sheet) == (has_tiles and message != open.0)
      if not has_tiles { sheets[message] = on_show }
      open = (message, allowance)
    } else {
      laid = pieces[..Int(pick) % 5]
      if tile_count(laid) > open.1 { continue }

      progress.keep_draft("own:{open.0}", laid)
      sheets[open.0] = laid
    }

    expect progress.own_message == open.0
    for (message, allowance) in allowances {
      expect progress.draft("own:{message}", allowance).line == (sheets.get(message) else [])
    }
  }
}
