import ./helpers { line }
import ./vocabulary { all_words }

test "any reading counts, but only within the allowance" {
  puzzle = Puzzle(["LOVERS"], spare: 1)
  expect puzzle.allowance == 3
  for text in ["(L over S)", "(S under L)", "heart R S"] { expect puzzle.is_solved_by(line(text)) }
  for text in ["", "(S over L)", "(L over S) A", "L O V E R S"] {
    expect not puzzle.is_solved_by(line(text))
  }
}

test "a message that can't be spelled is refused, with the reason" {
  expect Puzzle([]) fails Unspellable.blank
  expect Puzzle(["MARRY", "ME", "ZELDA"]) fails Unspellable.unknown_word("ZELDA")
  expect Puzzle(words_of("happy happy happy me")) fails Unspellable.too_long
  expect Puzzle(words_of("you ".repeat(9))) fails Unspellable.too_tangled
  expect Puzzle(words_of("happy happy happy a")).allowance == 16
}

test "typed text is tidied into words" {
  expect words_of("  Let's marry,dear! ") == ["LETS", "MARRY", "DEAR"]
  expect words_of("?").is_empty()
}

test "every word in the vocabulary makes a puzzle" {
  for word in all_words { expect Puzzle([word]).message == [word] }
}

test "a phrase makes a puzzle unless it's too long" (picks: [u16; 3]) {
  message = picks.map(pick => all_words[Int(pick) % all_words.size])
  puzzle = Puzzle(message) catch e {
    expect e is :too_long and message.join("").size > 16
    return
  }

  expect puzzle.is_solved_by(puzzle.known)
}
