import ./helpers { line }

fn read_out(text: Str) -> List<Text> { readings(line(text)).map(words => words.join(" ")) }

test "a W inside a G reads as WING" { expect read_out("(W in G)") == ["WING"] }

test "letters that make no words have no reading" {
  expect read_out("(G in W)").is_empty()
  expect read_out("(W in G) Q").is_empty()
}

test "there's a reading for each name, each direction and each way to split the words" {
  expect read_out("bee (M in E)") == ["BEE MINE", "BE MINE"]
  expect read_out("(moon over house)")
    == ["MOON OVER HOUSE", "MOON OVER HOME", "HOUSE UNDER MOON", "HOME UNDER MOON"]
  expect read_out("N O W H E R E") == ["NOWHERE", "NO WHERE", "NOW HERE"]
}

test "a reading that can be reached in two ways is listed once" {
  expect read_out("(star beside star)") == ["STAR BESIDE STAR"]
}

test "readings are counted as they're listed" (picks: [u8; 4]) {
  choices = ["(ant in knot)", "(heart on ear)", "(star beside star)", "nest", "S", "A", "bee"]
  given = line(picks.map(pick => choices[Int(pick) % choices.size]).join(" "))
  expect count_readings(given) == readings(given).size
}
