// Arrangements as text, such as "bee (M in E)". This is how they're saved, shared and described
// to a screen reader.
import ./pieces { Piece, Pose, Position, cost, join, line_cost }
import ./tiles { Tile }

part proofs/notation

// The format itself.
spec fn piece_text(piece: Piece) -> [u8] {
  match piece {
    :single(tile) => tile.label()
    :inside(guest, host) => "(" + piece_text(guest) + " in " + host.label() + ")"
    :pair(first, pose, second) =>
      "(" + piece_text(first) + " " + pose.name + " " + piece_text(second) + ")"
  }
}

pub spec fn line_text(line: [Piece]) -> [u8] { line.map(piece => piece_text(piece)).join(" ") }

pub fn describe(piece: Piece) -> Text {
  claim piece_text(piece)
    == if piece is :single(_) { result.bytes } else { "(" + result.bytes + ")" }

  match piece {
    :single(tile) => tile.label()
    :inside(guest, host) => "{bracketed(guest)} in {host.label()}"
    :pair(first, pose, second) => "{bracketed(first)} {pose.name} {bracketed(second)}"
  }
}

fn bracketed(piece: Piece) -> Text {
  claim result == piece_text(piece)

  if piece is :single(_) { describe(piece) } else { "({describe(piece)})" }
}

pub fn write(line: [Piece]) -> Text {
  claim result == line_text(line)

  line.map(bracketed).join(" ")
}

// No board holds anything this long. The limit keeps a made-up link from nesting without end.
const max_text_size = 1000

pub fn parse(text: Str) -> List<Piece>? {
  // Whatever a board can hold reads back as it was written.
  claim every line: List<Piece> {
    if text == line_text(line) and line_cost(line) <= 16 { result == line }
  }

  prove every line: List<Piece> {
    line_text(line).size <= 16 * line_cost(line) and words_in(line_text(line)) == line_words(line)
  } by {
    line_text_has_words(line)
  }

  if text.size > max_text_size { return none }

  spaced = text.replace("(", " ( ").replace(")", " ) ")
  parse_line(spaced.words().list().reversed().map(word => word))
}

// The next word is the last of `words`.
fn parse_line(take words: List<Text>) -> List<Piece>? {
  claim every line: List<Piece> {
    if (old words).reversed() == line_words(line) { result == line }
  }

  var line = List<Piece>()
  while not words.is_empty() {
    invariant every whole: List<Piece> {
      if (old words).reversed() == line_words(whole) {
        line.is_prefix_of(whole) and words.reversed() == line_words(whole[line.size..])
      }
    }

    prove every piece: Piece {
      if piece_words(piece).is_prefix_of(words.reversed()) {
        leading_piece(words.reversed()) == piece
      }
    } by {
      finds_piece(piece, words.reversed())
    }

    line.push(try parse_piece(edit words))
  }

  line
}

// This takes its words from the end too.
fn parse_piece(edit words: List<Text>) -> Piece? {
  claim if leading_piece((old words).reversed()) is some(piece) {
    result == piece and (old words).reversed() == piece_words(piece) + words.reversed()
  }

  word = try words.pop()
  if word != "(" { return Piece.single(try tiles.labeled(word)) }

  subject = try parse_piece(edit words)
  label = try words.pop()
  position = try Position.all.first_where(position => position.label() == label)
  target = try parse_piece(edit words)
  if words.pop() != ")" { return none }

  join(subject, position, target)
}
