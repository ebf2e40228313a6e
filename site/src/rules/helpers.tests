import codec
import ./notation
import ./pieces { Piece, Position, join }
import ./vocabulary { Vocabulary }

pub fn line(text: Str) -> List<Piece> { notation.parse(text) else panic("can't parse {text}") }

pub fn piece(text: Str) -> Piece { line("({text})")[0] }

// Lays a piece at the end of a line, and then groups the last two pieces once for each position.
pub fn lay_and_group(earlier: [Piece], last: Piece, groupings: [Position?]) -> List<Piece> {
  var next = earlier + [last]
  for grouping in groupings {
    position = grouping else continue
    [.., subject, target] = next else continue
    next = next[..next.size - 2] + [join(subject, position, target)]
  }

  next
}

// The code of a link of the older kind, which has no size at its front.
pub fn unsized_code(contents: Str) -> Text { codec.base64_url(contents) }

// This has exactly as many readings as a board may have, which is 500.
pub const most_readings = "((bee over moon) on A) A can (house over can) knot"

// Different words that Robin doesn't know: QAA, QAB and so on.
pub fn made_up_words(count: Int) -> List<Text> {
  List.filled_by(count, i => "Q{Char(u8('A' + i / 26))}{Char(u8('A' + i % 26))}")
}

// These two draw a line and some taught words, which often turn up in its readings.
pub fn wordy_line(picks: [u8]) -> List<Piece> {
  choices = ["(T in A)", "A", "I M", "I L L", "can", "bee", "ant"]
  line(picks.map(pick => choices[Int(pick) % choices.size]).join(" "))
}

pub fn wordy_vocabulary(picks: [u8]) -> Vocabulary {
  choices: List<Text> = [
    "TINA", "T'INA", "AA", "A'A", "I'M", "IM", "I'LL", "AIM", "NT", "BEA", "TI", "JO",
  ]
  Vocabulary.of(picks.map(pick => choices[Int(pick) % choices.size]))
}

pub const happy_yes = "Yes! Oh, yes, with every feather I have."
