test "the known words are just those in words.txt" {
  lines = source.lines().filter(line => not line.starts_with("#") and not line.starts_with("["))
  listed = lines.join(" ").words().list().map(word => "{word}")
  expect all_words == listed.sorted()
}

test "a word that's nearly a known one is known only if it's listed too" {
  listed = Set.of(all_words)
  alphabet = List.filled_by(26, i => "{Char(u8('A' + i))}")
  for word in all_words + alphabet {
    near = [word[1..], word[..word.size - 1], word.lower_ascii(), "{word} "]
    for other in alphabet.map(letter => word + letter) + near {
      expect is_known(other) == listed.has(other)
    }
  }
}
