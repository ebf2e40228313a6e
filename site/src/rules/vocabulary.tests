import ./helpers { made_up_words }

test "the known words are just those in words.txt" {
  lines = source.lines().filter(line => not line.starts_with("#") and not line.starts_with("["))
  listed = lines.join(" ").words().list().map(word => "{word}")
  expect all_words == listed.sorted()
}

test "a word that's nearly a known one is known only if it's listed too" {
  listed = Set.of(all_words)
  alphabet = List.filled_by(26, i => "{Char(u8('A' + i))}")
  for word in all_words + alphabet {
    near = [word[1..], word[..word.size - 1], word.lower_ascii(), "{word} "]
    for other in alphabet.map(letter => word + letter) + near {
      expect built_in.knows(other) == listed.has(other)
    }
  }
}

fn refusal(word: Str) -> Flaw? {
  var vocabulary = Vocabulary.of(["TINA"])
  vocabulary.teach(word) catch problem { return problem.flaw }

  expect vocabulary.knows(word) and not built_in.knows(word)
  none
}

test "a word has 2 to 20 letters, and its apostrophes don't count" {
  for word in ["JO", "I'M", "ROCK'N'ROLL", "Z".repeat(20), "O'{"Z".repeat(19)}"] {
    expect refusal(word) is none
  }

  expect refusal("") == :too_short and refusal("X") == :too_short
  expect refusal("Z".repeat(21)) == :too_long
}

test "anything but letters, and apostrophes between them, is refused" {
  for word in ["ZOë", "R2D2", "MARY JO", "MARY-JO", "JO:", "'TIS", "JO'", "I''M", "'"] {
    expect refusal(word) == :not_letters
  }
}

test "a known word is refused, but not one that only has the same letters" {
  expect refusal("ROSE") == :known and refusal("TINA") == :known
  expect Vocabulary.of(["WE'LL", "JO", "W'ELL"]).words_spelled("WELL") == ["WELL", "WE'LL", "W'ELL"]
}

test "the list holds fifty words" {
  var vocabulary = Vocabulary.of(made_up_words(49))
  vocabulary.teach("JO")
  expect vocabulary.teach("TINA") fails Unteachable { word: "TINA", flaw: :list_full }
  expect vocabulary.taught.size == 50
}

test "a bad word in a saved list costs none of the others" {
  expect Vocabulary.of(["JO", "x", "ROSE", "JO", "TINA"]).taught == ["JO", "TINA"]
}
