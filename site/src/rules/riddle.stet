// An arrangement that's sent to a friend in a link.
import codec
import ./board { max_tiles, may_lay }
import ./notation
import ./pieces { Piece }
import ./progress { load_board }
import ./puzzle { words_of }
import ./reading { Words }

// The message is what the sender meant. It only decides which of the readings is said first.
pub data Riddle { line: List<Piece>, message: Words }

// This is in base64 so that the link doesn't give the answer away.
pub fn Riddle.code(self) -> Text {
  codec.base64_url("{notation.write(@line)}:{@message.join(" ")}")
}

pub fn decode(code: Str) -> Riddle? {
  // Whatever the link says, its readings are few enough to be shown.
  claim if result is some(riddle) { may_lay(riddle.line, 16) }

  bytes = try codec.from_base64_exact(code, codec.base64_url_safe)
  (arrangement, message) = (try bytes.utf8()).cut(':')
  board = try load_board(arrangement, max_tiles)
  if board.line.is_empty() { return none }

  Riddle { line: board.line, message: words_of(try message) }
}
