// Why an arrangement's text comes apart into the words that the parser expects.
part of notation

spec fn piece_words(piece: Piece) -> [[u8]] {
  claim result.size > 0

  match piece {
    :single(tile) => [tile.label()]
    :inside(guest, host) => ["("] + piece_words(guest) + ["in", host.label(), ")"]
    :pair(first, pose, second) =>
      ["("] + piece_words(first) + [pose.name] + piece_words(second) + [")"]
  }
}

// The piece that some words begin with.
spec fn leading_piece(words: [Text]) -> Piece? {
  decreases words.size
  claim if result is some(piece) { piece_words(piece).is_prefix_of(words) }

  word = try words.first()
  if word != "(" { return Piece.single(try tiles.labeled(word)) }

  first = try leading_piece(words[1..])
  middle = 1 + piece_words(first).size
  label = try words.get(middle)
  second = try leading_piece(words[middle + 1..])
  if words.get(middle + 1 + piece_words(second).size) != ")" { return none }

  match (label, second) {
    ("in", :single(host)) => Piece.inside(first, host)
    else => Piece.pair(first, try Pose.from_name(label), second)
  }
}

proof fn finds_piece(piece: Piece, words: [Text]) {
  require piece_words(piece).is_prefix_of(words)
  claim leading_piece(words) == piece

  prove every tile: Tile { tiles.labeled(tile.label()) == tile and tile.label() != "(" }

  match piece {
    :single(_) => {}
    :inside(guest, host) => {
      finds_piece(guest, words[1..])
      prove words[piece_words(guest).size + 2] == host.label()
    }
    :pair(first, _, second) => {
      finds_piece(first, words[1..])
      finds_piece(second, words[piece_words(first).size + 2..])
    }
  }
}

spec fn line_words(line: [Piece]) -> [[u8]] { line.flat_map(piece => piece_words(piece)) }

spec fn spaced_out(text: [u8]) -> [u8] { text.replace("(", " ( ").replace(")", " ) ") }

spec fn words_in(text: [u8]) -> [[u8]] { spaced_out(text).word_list() }

proof fn line_text_has_words(line: [Piece]) {
  claim line_text(line).size <= 16 * line_cost(line)
  claim words_in(line_text(line)) == line_words(line)

  last = line.last() else return
  earlier = line[..line.size - 1]
  line_text_has_words(earlier)
  piece_text_has_words(last)
  space_parts_words(line_text(earlier), piece_text(last))
}

// A label has at most 5 bytes, and a group adds at most 10, for its brackets and " beside ".
proof fn piece_text_has_words(piece: Piece) {
  claim piece_text(piece).size <= 15 * cost(piece) - 10
  claim words_in(piece_text(piece)) == piece_words(piece)

  match piece {
    :single(tile) => label_is_a_word(tile.label())
    :inside(guest, host) => {
      piece_text_has_words(guest)
      label_is_a_word(host.label())
      group_has_words(piece_text(guest), "in", host.label())
    }
    :pair(first, pose, second) => {
      piece_text_has_words(first)
      piece_text_has_words(second)
      group_has_words(piece_text(first), pose.name, piece_text(second))
    }
  }
}

// It has no space or bracket in it.
spec fn is_label(text: [u8]) -> Bool { text.size > 0 and text.all(byte => byte >= 'A') }

proof fn group_has_words(first: [u8], label: [u8], second: [u8]) {
  require is_label(label)
  claim words_in("(" + first + " " + label + " " + second + ")")
    == ["("] + words_in(first) + [label] + words_in(second) + [")"]

  label_is_a_word(label)
  space_parts_words(first, label)
  space_parts_words(first + " " + label, second)
  brackets_are_words(first + " " + label + " " + second)
}

proof fn label_is_a_word(label: [u8]) {
  require is_label(label)
  claim words_in(label) == [label]
}

proof fn brackets_are_words(inner: [u8]) {
  claim words_in("(" + inner + ")") == ["("] + words_in(inner) + [")"]

  // Each bracket is spaced out by itself, and so is a word of its own.
  spacing_joins("(" + inner, ")")
  spacing_joins("(", inner)
  prove spaced_out("(") == " ( " and spaced_out(")") == " ) "
  words_join(" (", spaced_out(inner))
  words_join(" ( " + spaced_out(inner), ") ")
  prove " (".bytes.word_list() == ["("] and ") ".bytes.word_list() == [")"]
}

proof fn space_parts_words(a: [u8], b: [u8]) {
  claim words_in(a + " " + b) == words_in(a) + words_in(b)

  spacing_joins(a, " ")
  spacing_joins(a + " ", b)

  // The space is still there after the spacing, and keeps the two sides' words apart.
  words_join(spaced_out(a), spaced_out(b))
}

proof fn spacing_joins(a: [u8], b: [u8]) {
  claim spaced_out(a + b) == spaced_out(a) + spaced_out(b)

  // There's a pass for each kind of bracket.
  replacing_joins(a, b, '(', " ( ")
  replacing_joins(a.replace("(", " ( "), b.replace("(", " ( "), ')', " ) ")
}

pub proof fn replacing_joins(a: [u8], b: [u8], byte: u8, by: [u8]) {
  decreases a.size
  claim (a + b).replace([byte], by) == a.replace([byte], by) + b.replace([byte], by)

  finds_byte(a + b, byte)
  if a.find_bytes([byte]) is some(at) { replacing_joins(a[at + 1..], b, byte, by) }
}

proof fn finds_byte(text: [u8], byte: u8) {
  claim match text.find_bytes([byte]) {
    some(at) => text[at] == byte and every i in 0..at { text[i] != byte }
    none => every i in 0..text.size { text[i] != byte }
  }
}

proof fn words_join(a: [u8], b: [u8]) {
  decreases a.size
  claim (a + " " + b).word_list() == a.word_list() + b.word_list()

  start = a.word_start(0)
  if start < a.size {
    end = a.word_end(start + 1)
    words_join(a[end..], b)
  }
}
