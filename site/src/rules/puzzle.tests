import ./board { Refusal }
import ./helpers { lay_and_group, line }
import ./pieces { Position, join }
import ./prize { prize_for }
import ./story { scenes }
import ./vocabulary { all_words }

// Builds a piece in a gap, with the moves that a player has.
fn build(edit board: Board, piece: Piece, at: Int) fails Refusal {
  if piece is :single(tile) { _ = board.apply(:place(:supply(tile), :gap(at))) }
  (first, second) = piece.halves() else return
  pose = if piece is :pair(_, it, _) { it } else { none }
  position = Position.all.first_where(each => each.pose == pose) else panic("no such position")

  build(edit board, first, at)
  build(edit board, second, at + 1)
  _ = board.apply(:place(:line(at), :grouped(position, at + 1)))
}

fn laid_from_left(puzzle: Puzzle) -> List<Piece> {
  var board = Board.empty(puzzle.allowance)
  for at, piece in puzzle.known { build(edit board, piece, at) }

  board.line
}

test "any reading counts, but only within the allowance" {
  puzzle = Puzzle(["LOVERS"], spare: 1)
  expect puzzle.allowance == 3
  for text in ["(L over S)", "(S under L)", "heart R S"] { expect puzzle.is_solved_by(line(text)) }
  for text in ["", "(S over L)", "(L over S) A", "L O V E R S"] {
    expect not puzzle.is_solved_by(line(text))
  }
}

test "a message that can't be spelled is refused, with the reason" {
  expect Puzzle([]) fails Unspellable.blank
  expect Puzzle(["MARRY", "ME", "ZELDA"]) fails Unspellable.unknown_word("ZELDA")
  expect Puzzle(words_of("happy happy happy me")) fails Unspellable.too_long
  expect Puzzle(words_of("you ".repeat(9))) fails Unspellable.too_tangled
  expect Puzzle(words_of("happy happy happy a")).allowance == 16
}

test "typed text is tidied into words" {
  expect words_of("  Let's marry,dear! ") == ["LET'S", "MARRY", "DEAR"]
  expect words_of("?").is_empty()
}

test "an apostrophe is kept only between letters" {
  expect words_of("Tina, I’m yours") == ["TINA", "I'M", "YOURS"]
  expect words_of("say‘rock'n'roll’") == ["SAY", "ROCK'N'ROLL"]
  expect words_of("'tis ‘be’ lovers' i''m '") == ["TIS", "BE", "LOVERS", "IM"]
}

test "a message with taught words is a puzzle, whose apostrophes cost nothing" {
  vocabulary = Vocabulary.of(["TINA", "I'M"])
  puzzle = Puzzle(words_of("Tina, I’m yours"), vocabulary: vocabulary)
  expect puzzle.allowance == 7 and puzzle.letter_count() == 11 and puzzle.hints().size == 11
  expect prize_for(puzzle, line("(T in A) I M ewe R S")) == :golden
}

test "taught words count toward a message's readings" {
  vocabulary = Vocabulary.of(["AA"])
  expect Puzzle(words_of("a ".repeat(13)), vocabulary: vocabulary).allowance == 13
  expect Puzzle(words_of("a ".repeat(14)), vocabulary: vocabulary) fails Unspellable.too_tangled
}

test "the marks that a phone or a pasted line brings aren't taken for letters" {
  for typed in ["be mine…", "“be mine”", "be — mine", "be; mine:", `"be" (mine)`, "be\u{a0}mine"] {
    expect words_of(typed) == ["BE", "MINE"]
  }
}

test "what stands for a word isn't dropped from a message" {
  for sign in ["&", "@", "#", "%", "+", "2", "♥", "é"] {
    expect Puzzle(words_of("you {sign} me")) fails Unspellable.unknown_word(sign)
  }
}

test "every word in the vocabulary makes a puzzle that can be laid out" {
  for word in all_words {
    puzzle = Puzzle([word])
    expect puzzle.message == [word] and laid_from_left(puzzle) == puzzle.known
  }
}

test "each scene's known arrangement can be laid out, a move at a time" {
  for scene in scenes {
    expect laid_from_left(scene.puzzle()) == scene.puzzle().known
  }
}

test "an arrangement that has too many readings part of the way can be laid in another order" {
  // This has 385 readings, and 505 before its last tile.
  puzzle = Puzzle(words_of("teacup can cannot on nests pink in ears"))
  expect laid_from_left(puzzle) fails Refusal.too_many_readings

  var board = Board.empty(puzzle.allowance)
  for piece in puzzle.known.reversed() { build(edit board, piece, 0) }

  expect board.line == puzzle.known
}

test "a message is refused if its arrangement would break any of the limits" {
  expect Puzzle(words_of("you ".repeat(8))).fewest_tiles() == 8
  expect Puzzle(words_of("a in a in a in a")).fewest_tiles() == 4
  expect Puzzle(words_of("a in a in a in a in a")).fewest_tiles() == 7
  expect Puzzle(words_of("ant in ant in ant in sun ".repeat(2))).fewest_tiles() == 8
  expect Puzzle(words_of("ant in ant in ant in sun ".repeat(3))) fails Unspellable.too_tangled
}

test "a message isn't too tangled if another arrangement is just as cheap, and fits" {
  for (message, fitting) in [
    ("singing in longing", "((((S in G) in G) in L) on (G in G))"),
    ("singing in tins", "(((S in G) in G) in can) S"),
    ("tin tin tin tin tin", "can can can can can"),
  ] {
    board = Board.of(line(fitting), 16)
    puzzle = Puzzle(words_of(message))
    expect puzzle.is_solved_by(board.line) and puzzle.fewest_tiles() == board.tiles_used()
  }
}

test "a message whose cheapest arrangements are too deep is offered with more tiles" {
  for (message, fitting) in [
    ("singing in wine", "(((S in G) in G) in W) I N E"),
    ("singing in winter", "(((S in G) in G) in W) I N T E R"),
    ("singing in winter", "(S in G) I N ((G in W) in T) E R"),
    ("thinking in winter", "T (((H in K) in G) in W) I N T E R"),
    ("singing in spring", "(((S in G) in G) in S) P ring"),
  ] {
    board = Board.of(line(fitting), 16)
    puzzle = Puzzle(words_of(message))
    expect puzzle.allowance == board.tiles_used() and prize_for(puzzle, board.line) == :golden
  }
}

test "the tiles that keep a message shallow count toward the sixteen" {
  // Each of these has a deep arrangement with two tiles fewer.
  expect Puzzle(words_of("singing in winter happy me")).allowance == 16
  expect Puzzle(words_of("singing in winter happy day")) fails Unspellable.too_long
}

test "the second try keeps to the limit on spellings too, and is never dearer" {
  // The ewes and the ONs make 64 spellings, and the TINs need two cans if they're not to be too
  // deep.
  message = "you you you song song song tin tin tin tin tin"
  puzzle = Puzzle(words_of(message))
  expect puzzle.fewest_tiles() == 14 and puzzle.hints().size == puzzle.letter_count()
  expect Puzzle(words_of("you {message}")) fails Unspellable.too_tangled

  // Spare tiles are added to the fewest that fit, and aren't spent on fitting.
  spared = Puzzle(words_of("singing in winter"), spare: 2)
  expect spared.fewest_tiles() == 9 and spared.allowance == 11
  expect Puzzle(words_of("you {message}"), spare: 1) fails Unspellable.too_tangled
}

// These make words in most positions, and a can says TIN just as a T in something does.
const wordy: List<Piece> = line("T T can A sun ear")
const groupings: List<Position?> = [none, :inside, :inside, :inside, :on, :under]

// Each step lays a tile, and then may group the last two pieces twice.
test "whatever a sheet says with the fewest tiles can be made a puzzle" (steps: [(u8, u8, u8); 7]) {
  var board = Board.empty(16)
  for (pick, inner, outer) in steps {
    positions = [inner, outer].map(grouping => groupings[Int(grouping) % groupings.size])
    next = lay_and_group(board.line, wordy[Int(pick) % wordy.size], positions)
    board = Board.of(next, 16) catch _ { continue }
  }

  for message in readings(board.line).first_items(4) {
    cheapest = cheapest_run(message.join(""), :any_depth) else panic("nothing was found")
    if count_tiles(cheapest) < board.tiles_used() { continue }

    puzzle = Puzzle(message)
    expect puzzle.fewest_tiles() == board.tiles_used()
    expect puzzle.parts.map(part => part.letters).join("") == message.join("")
  }
}

// This is the one reason that README.md gives for refusing a message of up to sixteen tiles.
fn expect_too_many_readings(message: [Text]) {
  run = cheapest_run(message.join(""), :shallow) else panic("nothing was found")
  tried = arrange_shallow(run)
  expect readings(tried).has(message)
  expect Board.of(tried, 16) fails Refusal.too_many_readings
}

test "a message is refused if its fewest tiles have too many spellings, though more tiles fit" {
  message = words_of("you ".repeat(9))
  expect readings(Board.of(line("{"ewe ".repeat(8)} Y O U"), 16).line).has(message)
  expect Puzzle(message) fails Unspellable.too_tangled
  expect_too_many_readings(message)
}

// Each step groups the last piece with a new tile. If the sheet refuses that, the player spells the
// position out instead.
test "whatever a sheet says is offered with no more tiles, unless it has too many readings" (
  steps: [(u8, u8); 7],
) {
  var board = Board.of(line("A"), 16)
  for (pick, grouping) in steps {
    tile = wordy[Int(pick) % wordy.size]
    position = groupings[Int(grouping) % groupings.size] else Position.inside
    last = board.line.size - 1
    grouped = board.line[..last] + [join(board.line[last], position, tile)]
    spelled_out = position.word.bytes.flat_map(letter => line("{Char(letter)}"))
    board = Board.of(grouped, 16) catch _ {
      Board.of(board.line + spelled_out + [tile], 16) catch _ { continue }
    }

    for message in readings(board.line).first_items(2) {
      puzzle = Puzzle(message) catch :too_tangled {
        expect_too_many_readings(message)
        continue
      }

      expect puzzle.allowance <= board.tiles_used()
      expect puzzle.parts.map(part => part.letters).join("") == message.join("")
    }
  }
}

test "a phrase makes a puzzle unless it's too long" (picks: [u16; 3]) {
  message = picks.map(pick => all_words[Int(pick) % all_words.size])
  puzzle = Puzzle(message) catch e {
    expect e is :too_long and message.join("").size > 16
    return
  }

  expect puzzle.is_solved_by(puzzle.known)
  expect laid_from_left(puzzle) == puzzle.known
}
