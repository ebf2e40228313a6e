// What Robin makes of the line, and how far it gets toward the message.
import ./pieces { Piece }
import ./reading { Words, is_reading, readings }
import ./spelling { line_can_spell, spellings }
import ./vocabulary { Vocabulary, built_in, letters_in }

// Every reading of the line. If one of them is the message, that's the one to say first.
pub fn readings_to_show(
  line: [Piece],
  message: [Text],
  vocabulary: Vocabulary = built_in,
) -> List<Words> {
  claim every words: Words { result.has(words) == is_reading(line, words, vocabulary) }
  claim result.all_distinct(words => words)
  claim if is_reading(line, message, vocabulary) { result.size > 0 and result[0] == message }

  readings(line, vocabulary).sorted_by(words => words != message)
}

// The line's spelling that begins most like the message, to sound out when it makes no words.
pub fn closest_spelling(line: [Piece], message: [Text]) -> Text {
  claim line_can_spell(line, result)

  wanted = letters_in(message.join(""))
  spellings(line).min_by(letters => -common_start(letters, wanted)) else ""
}

// How many of the message's letters the line spells before it goes astray.
pub fn letters_spelled(line: [Piece], message: [Text]) -> Int {
  common_start(closest_spelling(line, message), letters_in(message.join("")))
}

fn common_start(a: [u8], b: [u8]) -> Int {
  var size = 0
  while size < min(a.size, b.size) and a[size] == b[size] { size += 1 }

  size
}
