// An arrangement that's sent to a friend in a link.
import codec
import ./board { Board, load_board, max_tiles, may_lay }
import ./notation
import ./pieces { Piece }
import ./puzzle { puzzle_for, words_of }
import ./reading { Words, is_reading, readings }
import ./story { scenes }
import ./vocabulary { Vocabulary, built_in }

// The message is what the sender meant. It only decides which of the readings is said first.
pub type Riddle {
  pub readonly line: List<Piece>,
  pub readonly message: Words,
  pub readonly vocabulary: Vocabulary,
}
  // Anyone can decode a link, so it holds no words that its tiles don't say.
  claim @message.is_empty() or is_reading(@line, @message, @vocabulary)
  claim every word in @vocabulary.taught {
    any words: Words { is_reading(@line, words, @vocabulary) and words.has(word) }
  }

pub fn Riddle.new(line: [Piece], message: [Text], vocabulary: Vocabulary = built_in) -> Riddle {
  claim result.line == line
  claim if is_reading(line, message, vocabulary) { result.message == message }

  // The words that are left out make no difference.
  claim every words: Words {
    is_reading(line, words, result.vocabulary) == is_reading(line, words, vocabulary)
  }

  found = readings(line, vocabulary)
  said = vocabulary.taught.filter(word => found.any(words => words.has(word)))
  Riddle {
    line,
    message: if found.has(message) { message } else { [] },
    vocabulary: Vocabulary.of(said),
  }
}

// The body is "WORDS;arrangement:MESSAGE", in base64 so that the link doesn't give the answer away.
// Its size goes before it, where a cut can't take it.
pub fn Riddle.code(self) -> Text {
  // Wherever it's cut short, it's called damaged.
  claim every cut: Text {
    if cut.size < result.size and result.starts_with(cut) and decode(cut) returns opened {
      opened is none
    }
  }

  taught = if @vocabulary.taught.is_empty() { "" } else { "{@vocabulary.taught.join(" ")};" }
  with_size(codec.base64_url("{taught}{notation.write(@line)}:{@message.join(" ")}"))
}

fn with_size(body: Str) -> Text {
  claim body_of(result) == body
  claim every code: Text {
    if code.size < result.size and result.starts_with(code) { body_of(code) is none }
  }

  "{body.size}.{body}"
}

// This is none if the body isn't as long as the code says. Older links have only the body, which
// never begins with a digit.
fn body_of(code: Str) -> Str? {
  if not (try code.bytes.first()).is_digit() { return code }

  (size, some(body)) = code.cut('.') else return none
  if size.to_int() == body.size { body } else { none }
}

pub fn decode(code: Str) -> Riddle? {
  // Whatever the link says, its readings are few enough to be shown.
  claim if result is some(riddle) { may_lay(riddle.line, 16, riddle.vocabulary) }
  claim if body_of(code) is none { result is none }

  bytes = try codec.from_base64_exact(try body_of(code), codec.base64_url_safe)
  (front, message) = (try bytes.utf8()).cut(':')
  (taught, arrangement) = if front.cut(';') is (words, some(rest)) {
    (words, rest)
  } else {
    ("", front)
  }

  var vocabulary = built_in
  for word in taught.words() {
    vocabulary.teach(word) catch _ { return none }
  }

  board = try load_board(arrangement, max_tiles, vocabulary)
  if board.line.is_empty() { return none }

  meant = try message
  riddle = Riddle(board.line, words_of(meant), vocabulary)
  if riddle.message.join(" ") != meant and not could_be_unsaid(meant, board) { return none }

  if riddle.vocabulary.taught == vocabulary.taught { Riddle { ..riddle, vocabulary } } else { none }
}

// The form's limit when the first links were made.
const max_unsaid_size = 120

// A message that the tiles don't say has been cut short, unless it's from one of the first links.
// Those had no taught words, and carried whichever puzzle was open.
fn could_be_unsaid(message: Str, board: Board) -> Bool {
  if not board.vocabulary.taught.is_empty() or message.size > max_unsaid_size { return false }

  spare = scenes.first_where(scene => scene.message == message)?.spare else 0
  puzzle_for(message, built_in) is some(puzzle)
    and puzzle.text() == message
    and board.tiles_used() <= puzzle.allowance + spare
}
