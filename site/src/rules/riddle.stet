// An arrangement that's sent to a friend in a link.
import ./board { load_board, max_tiles, may_lay }
import ./link
import ./notation
import ./old_links
import ./pieces { Piece }
import ./puzzle { words_of }
import ./reading { Words, is_reading, readings }
import ./vocabulary { Vocabulary, built_in }

// The message is what the sender meant. It only decides which of the readings is said first.
pub type Riddle {
  pub readonly line: List<Piece>,
  pub readonly message: Words,
  pub readonly vocabulary: Vocabulary,
}
  // Anyone can decode a link, so it holds no words that its tiles don't say.
  claim @message.is_empty() or is_reading(@line, @message, @vocabulary)
  claim every word in @vocabulary.taught {
    any words: Words { is_reading(@line, words, @vocabulary) and words.has(word) }
  }

pub fn Riddle.new(line: [Piece], message: [Text], vocabulary: Vocabulary = built_in) -> Riddle {
  claim result.line == line
  claim if is_reading(line, message, vocabulary) { result.message == message }

  // The words that are left out make no difference.
  claim every words: Words {
    is_reading(line, words, result.vocabulary) == is_reading(line, words, vocabulary)
  }

  found = readings(line, vocabulary)
  said = vocabulary.taught.filter(word => found.any(words => words.has(word)))
  Riddle {
    line,
    message: if found.has(message) { message } else { [] },
    vocabulary: Vocabulary.of(said),
  }
}

pub fn Riddle.code(self) -> Text {
  // Wherever it's cut short, it's called damaged.
  claim every cut: Text {
    if cut.size < result.size and result.starts_with(cut) and decode(cut) returns opened {
      opened is none
    }
  }

  link.write(link.Contents {
    taught: @vocabulary.taught,
    arrangement: notation.write(@line),
    message: @message.join(" "),
  })
}

// The riddle in a link's code, or none if the link is damaged.
pub fn decode(code: Str) -> Riddle? {
  // Whatever the link says, its readings are few enough to be shown.
  claim if result is some(riddle) { may_lay(riddle.line, 16, riddle.vocabulary) }
  claim if link.read(code) is none { result is none }

  contents = try link.read(code)
  board = try load_board(contents.arrangement, max_tiles, try learn(contents.taught))
  if board.line.is_empty() { return none }

  riddle = Riddle(board.line, words_of(contents.message), board.vocabulary)

  // A message that the tiles don't say has been cut short, unless an old link explains it.
  is_said = riddle.message.join(" ") == contents.message
  if not is_said and not old_links.could_be_first_link(contents.message, board) { return none }

  // Share never sends a word that's in none of the readings.
  if riddle.vocabulary.taught != board.vocabulary.taught { return none }

  // The two vocabularies are now equal. The limits were checked with the board's, so the claim
  // above can be proved of that one.
  Riddle { ..riddle, vocabulary: board.vocabulary }
}

// Unlike `Vocabulary.of`, this gives none if any of the words can't be taught.
fn learn(words: [Text]) -> Vocabulary? {
  var vocabulary = built_in
  for word in words {
    vocabulary.teach(word) catch _ { return none }
  }

  vocabulary
}
