import ./pieces { tile_count }

test "what's written reads back" (line: List<Piece>) {
  text = write(line)
  if text.size <= max_text_size { expect parse(text) == line }
}

test "a group is written with its position" {
  wing = Piece.inside(:single(:letter('W')), :letter('G'))
  expect describe(wing) == "W in G"
  expect write([:single(:drawing(:bee)), :pair(wing, :under, wing)])
    == "bee ((W in G) under (W in G))"
}

test "text that isn't an arrangement is refused" {
  for text in ["w", "(W in G", "W in G", "(W near G)", "(W in G G)", "()", ")", "(".repeat(999)] {
    expect parse(text) is none
  }

  expect parse("A ".repeat(501)) is none
}
