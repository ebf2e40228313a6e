// An arrangement that's sent to a friend in a link.
import codec
import ./board { max_tiles, may_lay }
import ./notation
import ./pieces { Piece }
import ./progress { load_board }
import ./puzzle { words_of }
import ./reading { Words, is_reading, readings }
import ./vocabulary { built_in }

// The message is what the sender meant. It only decides which of the readings is said first.
pub type Riddle { pub readonly line: List<Piece>, pub readonly message: Words }
  // Anyone can decode a link, so it holds no words that its tiles don't say.
  claim @message.is_empty() or is_reading(@line, @message, built_in)

pub fn Riddle.new(line: [Piece], message: [Text]) -> Riddle {
  claim result.line == line
  claim if is_reading(line, message, built_in) { result.message == message }

  Riddle { line, message: if readings(line).has(message) { message } else { [] } }
}

// This is in base64 so that the link doesn't give the answer away.
pub fn Riddle.code(self) -> Text {
  codec.base64_url("{notation.write(@line)}:{@message.join(" ")}")
}

pub fn decode(code: Str) -> Riddle? {
  // Whatever the link says, its readings are few enough to be shown.
  claim if result is some(riddle) { may_lay(riddle.line, 16, built_in) }

  bytes = try codec.from_base64_exact(code, codec.base64_url_safe)
  (arrangement, message) = (try bytes.utf8()).cut(':')
  board = try load_board(arrangement, max_tiles, built_in)
  if board.line.is_empty() { return none }

  Riddle(board.line, words_of(try message))
}
