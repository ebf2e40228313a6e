import ./helpers { line }

test "a riddle reads back from its code" {
  for message in ["", "be mine"] {
    riddle = Riddle { line: line("bee (M in E)"), message: words_of(message) }
    expect decode(riddle.code()) == riddle
  }
}

test "a code is refused if it's damaged, or no board could hold it" {
  for code in ["", "?", "_w"] { expect decode(code) is none }
  for text in [":", "(W in G)", "(W in:", "{"A ".repeat(17)}:", "{"bee ".repeat(9)}:"] {
    expect decode(codec.base64_url(text)) is none
  }
}
