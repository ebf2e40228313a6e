// A message to spell. A Puzzle can't be made without an arrangement that solves it.
import unicode
import ./board { Allowance, Board, board_for, is_shallow, max_tiles, may_lay }
import ./parts { Part, arrange, arrange_shallow, count_tiles }
import ./pieces { Piece, line_cost, tile_count }
import ./reading { Words, is_reading, letters_are_joined, readings }
import ./runs { line_spells_a_run }
import ./solver { cheapest_run }
import ./vocabulary { Vocabulary, built_in, letters_in }

pub type Puzzle {
  pub readonly message: Words,
  pub readonly vocabulary: Vocabulary,
  pub readonly allowance: Allowance,
  pub readonly known: List<Piece>,
  // The known arrangement's tiles and positions, in the message's order, for hints.
  pub readonly parts: List<Part>,
}
  claim is_reading(@known, @message, @vocabulary)
  claim may_lay(@known, @allowance, @vocabulary)
  // Only an arrangement that's too deep can say the message with fewer tiles.
  claim every line: List<Piece> {
    if is_reading(line, @message, @vocabulary) and is_shallow(line) {
      line_cost(@known) <= line_cost(line)
    }
  }

pub type Unspellable = blank | unknown_word(Text) | too_long | too_tangled

// The allowance is what the known arrangement costs, and `spare` tiles more.
pub fn Puzzle.new(message: [Text], spare: Size = 0, vocabulary: Vocabulary = built_in) -> Puzzle {
  claim if succeeds {
    result.message == message and result.allowance == line_cost(result.known) + spare
  }

  claim if succeeds { identical(result.vocabulary, vocabulary) }

  // A message is only too long if nothing that's shallow enough says it with few enough tiles.
  claim if fails Unspellable.too_long {
    every line: List<Piece> {
      if is_reading(line, message, vocabulary) and is_shallow(line) { line_cost(line) + spare > 16 }
    }
  }

  if message.first_where(word => not vocabulary.knows(word)) is some(word) {
    fail Unspellable.unknown_word(word)
  }

  letters = letters_in(message.join(""))
  shallow = cheapest_run(letters, :shallow) else fail Unspellable.blank
  prove every line: List<Piece> {
    if is_reading(line, message, vocabulary) and is_shallow(line) {
      count_tiles(shallow) <= line_cost(line)
    }
  } by {
    letters_are_joined(message)
    if line.size > 0 { line_spells_a_run(line, letters) }
  }

  fewest = count_tiles(shallow)
  if fewest + spare > max_tiles { fail Unspellable.too_long }

  (parts, known) = first_that_fits(letters, shallow, vocabulary)
  if not readings(known.line, vocabulary).has(message) {
    panic("the solver's arrangement says something else")
  }

  Puzzle { message, vocabulary, allowance: fewest + spare, known: known.line, parts }
}

// Tries two runs and gives the first that fits a sheet, with its arrangement. The shallow run sets
// the number of tiles, but the one at any depth is the better hint, since it reaches for a position
// first. If that one has fewer tiles, it's too deep, so whichever fits has just that number.
fn first_that_fits(letters: Str, shallow: [Part], vocabulary: Vocabulary) -> (List<Part>, Board) {
  fewest = count_tiles(shallow)
  preferred = cheapest_run(letters, :any_depth) else panic("the solver found nothing")
  if board_for(arrange(preferred), fewest, vocabulary) is some(board) { return (preferred, board) }

  fallback = Board.of(arrange_shallow(shallow), fewest, vocabulary) catch reason {
    if reason is not :too_many_readings { panic("the shallow arrangement doesn't fit") }
    fail Unspellable.too_tangled
  }

  (shallow, fallback)
}

// The puzzle for some typed text, unless it would be refused.
pub fn puzzle_for(typed: Str, vocabulary: Vocabulary) -> Puzzle? {
  Puzzle(words_of(typed), vocabulary: vocabulary) catch _ { return none }
}

pub fn Puzzle.text(self) -> Text { @message.join(" ") }

pub fn Puzzle.letter_count(self) -> Int { @message.sum(word => letters_in(word).size) }

pub fn Puzzle.fewest_tiles(self) -> Int {
  claim result == line_cost(@known)

  tile_count(@known)
}

pub type Hint = letter | drawing | position

// What spells each letter of the message in the known arrangement.
pub fn Puzzle.hints(self) -> List<Hint> {
  @parts.flat_map(part => {
    hint = match part.role {
      :tile(:letter(_)) => Hint.letter
      :tile(:drawing(_)) => Hint.drawing
      :position(_) => Hint.position
    }

    List.filled(part.letters.size, hint)
  })
}

// Any of an arrangement's readings can count.
pub fn Puzzle.is_solved_by(self, line: [Piece]) -> Bool {
  claim result == (line_cost(line) <= @allowance and is_reading(line, @message, @vocabulary))

  tile_count(line) <= @allowance and readings(line, @vocabulary).has(@message)
}

// The words of a message that someone has typed. Punctuation is dropped, but for an apostrophe
// between letters.
pub fn words_of(typed: Str) -> Words {
  chars = typed.upper_ascii().char_list()
  var text = ""
  for at, char in chars {
    if char is not '\'' | '’' {
      text.push_char(if is_silent(char) { ' ' } else { char })
    } else if is_letter(chars.get(at - 1)) and is_letter(chars.get(at + 1)) {
      text.push('\'')
    }
  }

  unicode.words(text).map(word => word)
}

// A word that's typed by itself. Nothing in it is dropped, so that a stray mark gets it refused.
pub fn word_of(typed: Str) -> Text { unicode.trim(typed).upper_ascii().replace("’", "'") }

fn is_letter(char: Char?) -> Bool { char is some(it) and unicode.is_letter(it) }

// A mark that stands for a word is kept, so that the message is refused and not changed.
fn is_silent(char: Char) -> Bool {
  unicode.category(char).label.starts_with("P") and char is not '&' | '@' | '#' | '%'
}
