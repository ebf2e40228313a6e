// Arrangements as text, such as "bee (M in E)". This is how they're saved, shared and described
// to a screen reader.
import ./pieces { Piece, Position, join }
import ./tiles

pub fn describe(piece: Piece) -> Text {
  match piece {
    :single(tile) => tile.label()
    :inside(guest, host) => "{bracketed(guest)} in {host.label()}"
    :pair(first, pose, second) => "{bracketed(first)} {pose.name} {bracketed(second)}"
  }
}

fn bracketed(piece: Piece) -> Text {
  if piece is :single(_) { describe(piece) } else { "({describe(piece)})" }
}

pub fn write(line: [Piece]) -> Text { line.map(bracketed).join(" ") }

// No board holds anything this long. The limit keeps a made-up link from nesting without end.
const max_text_size = 1000

pub fn parse(text: Str) -> List<Piece>? {
  if text.size > max_text_size { return none }

  spaced = text.replace("(", " ( ").replace(")", " ) ")
  var words: List<Text> = spaced.words().list().reversed().map(word => word)
  var line = List<Piece>()
  while not words.is_empty() { line.push(try parse_piece(edit words)) }

  line
}

// The next word is the last of `words`.
fn parse_piece(edit words: List<Text>) -> Piece? {
  word = try words.pop()
  if word != "(" { return Piece.single(try tiles.labeled(word)) }

  subject = try parse_piece(edit words)
  label = try words.pop()
  position = try Position.all.first_where(position => position.label() == label)
  target = try parse_piece(edit words)
  if words.pop() != ")" { return none }

  join(subject, position, target)
}
