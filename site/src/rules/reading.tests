import ./helpers { line, wordy_line, wordy_vocabulary }
import ./vocabulary { all_words }

fn read_out(text: Str, taught: [Text] = []) -> List<Text> {
  readings(line(text), Vocabulary.of(taught)).map(words => words.join(" "))
}

test "a W inside a G reads as WING" { expect read_out("(W in G)") == ["WING"] }

test "letters that make no words have no reading" {
  expect read_out("(G in W)").is_empty()
  expect read_out("(W in G) Q").is_empty()
}

test "there's a reading for each name, each direction and each way to split the words" {
  expect read_out("bee (M in E)") == ["BEE MINE", "BE MINE"]
  expect read_out("(moon over house)")
    == ["MOON OVER HOUSE", "MOON OVER HOME", "HOUSE UNDER MOON", "HOME UNDER MOON"]
  expect read_out("N O W H E R E") == ["NOWHERE", "NO WHERE", "NOW HERE"]
}

test "a reading that can be reached in two ways is listed once" {
  expect read_out("(star beside star)") == ["STAR BESIDE STAR"]
}

test "readings are counted as they're listed" (picks: [u8; 4]) {
  choices = ["(ant in knot)", "(heart on ear)", "(star beside star)", "nest", "S", "A", "bee"]
  given = line(picks.map(pick => choices[Int(pick) % choices.size]).join(" "))
  expect count_readings(given) == readings(given).size
}

test "a taught word is read as a built-in one is, and its apostrophe isn't spelled" {
  expect read_out("J O").is_empty() and read_out("J O", ["JO"]) == ["JO"]
  expect read_out("I L L", ["I'LL"]) == ["ILL", "I'LL"]
  expect read_out("moon ".repeat(5), ["MOON".repeat(5)])[0] == "MOON".repeat(5)
  expect count_readings(line("A ".repeat(14)), Vocabulary.of(["AA"])) == 610
}

test "beginnings that have no ending aren't tried" {
  // The As can be split in billions of ways, but only the longest word takes in the Q.
  (dead_ends, whole) = (every_apostrophe(5), "{"A".repeat(19)}Q")
  expect dead_ends.size == 30
  expect read_out("{"A ".repeat(19)} Q", dead_ends + [whole]) == [whole]
}

// Each run of two As or more, up to this many, with apostrophes in every way.
fn every_apostrophe(most: Int) -> List<Text> {
  var all = List<Text>(), latest: List<Text> = ["A"]
  for _ in 2..=most {
    latest = latest.flat_map(word => ["{word}A", "{word}'A"])
    all += latest
  }

  all
}

// A plain model, which tries every word at the front. Each word comes with its letters.
fn plain_splits(letters: Str, known: [(Text, Text)]) -> List<Words> {
  if letters.is_empty() { return [[]] }

  var found = List<Words>()
  for (word, spelled) in known {
    rest = letters.strip_prefix(spelled) else continue
    for ending in plain_splits(rest, known) { found.push([word] + ending) }
  }

  found
}

test "readings with taught words agree with a plain model" (tiles: [u8; 4], picks: [u8; 6]) {
  (given, vocabulary) = (wordy_line(tiles), wordy_vocabulary(picks))
  known = (all_words + vocabulary.taught).map(word => (word, word.replace("'", "")))
  expected = Set.of(spellings(given)).keys().flat_map(letters => plain_splits(letters, known))
  expect readings(given, vocabulary).sorted() == expected.sorted()
  expect count_readings(given, vocabulary) == expected.size
}
