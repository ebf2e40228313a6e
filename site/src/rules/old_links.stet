// A link that was sent has to go on opening, and Share has made three kinds.
//
// - Today's are as link.stet describes. Their message is empty, or is one that their tiles say.
// - Unsized links came before those. Their code is the body alone, so the only sign of a cut is
//   that what's left makes no riddle.
// - The first links were unsized too, and had no taught words. They carried the message of
//   whichever puzzle was open, even if their tiles didn't say it.
import ./board { Board }
import ./puzzle { puzzle_for }
import ./story { scenes }
import ./vocabulary { built_in }

// A size begins with a digit, and a body never does.
pub fn is_unsized(code: Str) -> Bool { code.bytes.first() is some(byte) and not byte.is_digit() }

// The form's limit when the first links were made.
const max_first_message_size = 120

// Whether these tiles could have been on the sheet while this message was open, with no taught
// words. It goes by the contents alone, so a size at the link's front doesn't count against it.
pub fn could_be_first_link(message: Str, board: Board) -> Bool {
  if not board.vocabulary.taught.is_empty() or message.size > max_first_message_size {
    return false
  }

  spare = scenes.first_where(scene => scene.message == message)?.spare else 0
  puzzle_for(message, built_in) is some(puzzle)
    and puzzle.text() == message
    and board.tiles_used() <= puzzle.allowance + spare
}
