import ./helpers { line, most_readings }

test "a riddle reads back from its code" {
  for message in ["", "be mine"] {
    riddle = Riddle(line("bee (M in E)"), words_of(message))
    expect decode(riddle.code()) == riddle
  }
}

test "an old link that holds more than its tiles say still opens" {
  expect decode(codec.base64_url("H I:I LOVE YOUR SISTER")) == Riddle(line("H I"), [])
}

test "a code is refused if it's damaged, or no board could hold it" {
  for code in ["", "?", "_w"] { expect decode(code) is none }
  for text in [":", "(W in G)", "(W in:", "{"A ".repeat(17)}:", "{"bee ".repeat(9)}:"] {
    expect decode(codec.base64_url(text)) is none
  }
}

test "a board at any of its limits can be sent" {
  for text in ["star ".repeat(16), "bee ".repeat(8), "(((A in B) in C) in D)", most_readings] {
    riddle = Riddle(line(text), [])
    expect decode(riddle.code()) == riddle
  }
}
