// A reading is one of an arrangement's spellings, split into words that Robin knows.
import ./notation { replacing_joins }
import ./pieces { Piece }
import ./spelling { line_can_spell, spellings }
import ./vocabulary { Vocabulary, bare, built_in, max_letters }

pub type Words = List<Text>

// The words with no spaces between them, and no apostrophes.
spec fn letters_of(words: [Text]) -> [u8] {
  first = words.first() else return []
  bare(first) + letters_of(words[1..])
}

pub proof fn letters_are_joined(words: [Text]) {
  claim letters_of(words) == bare(words.join(""))

  if words.size > 0 {
    letters_are_joined(words[1..])
    replacing_joins(words[0], words[1..].join(""), '\'', "")
  }
}

pub spec fn is_split(letters: [u8], words: [Text], vocabulary: Vocabulary) -> Bool {
  words.all(word => vocabulary.knows(word)) and letters_of(words) == letters
}

pub spec fn is_reading(line: [Piece], words: [Text], vocabulary: Vocabulary) -> Bool {
  any letters: Text {
    line_can_spell(line, letters) and is_split(letters, words, vocabulary)
  }
}

// Every valid reading, once each, and nothing else. Those with the fewest words come first, since
// they tend to make the most sense.
pub fn readings(line: [Piece], vocabulary: Vocabulary = built_in) -> List<Words> {
  claim every words: Words { result.has(words) == is_reading(line, words, vocabulary) }
  claim result.all_distinct(words => words)
  claim if count_readings(line, vocabulary) returns count {
    min(count, countless) == min(result.size, countless)
  }

  splits_of_each(distinct_spellings(line), vocabulary).sorted_by(words => words.size)
}

// Counts stop growing here, which is more readings than any board may have.
const countless = 1_000_000

// How many readings there are, without listing them.
pub fn count_readings(line: [Piece], vocabulary: Vocabulary = built_in) -> Int {
  count_splits_of_each(distinct_spellings(line), vocabulary)
}

fn distinct_spellings(line: [Piece]) -> List<Text> {
  claim every letters: Text { result.has(letters) == line_can_spell(line, letters) }
  claim result.all_distinct(letters => letters)

  Set.of(spellings(line)).keys()
}

// How many ways there are to split `letters`, with no first word longer than `longest`.
spec fn split_count(letters: [u8], longest: Int, vocabulary: Vocabulary) -> Int {
  decreases (letters.size, max(longest, 0))
  claim result >= 0

  if letters.is_empty() { return 1 }
  if longest <= 0 { return 0 }

  shorter = split_count(letters, longest - 1, vocabulary)
  if longest > letters.size { return shorter }

  endings = split_count(letters[longest..], max_letters, vocabulary)
  shorter + vocabulary.word_count(letters[..longest]) * endings
}

spec fn total_splits(texts: [Text], vocabulary: Vocabulary) -> Int {
  texts.sum(letters => split_count(letters, max_letters, vocabulary))
}

fn count_splits_of_each(texts: [Text], vocabulary: Vocabulary) -> Int {
  claim min(result, countless) == min(total_splits(texts, vocabulary), countless)

  var count = 0
  for letters in texts { count += count_endings(letters, vocabulary)[0] }

  count
}

// From `start` on, counts[at] is the number of ways to split the letters from `at` on.
spec fn are_counted(counts: [Size], start: Int, letters: [u8], vocabulary: Vocabulary) -> Bool {
  counts.size == letters.size + 1 and every at in max(start, 0)..=letters.size {
    counts[at] == min(split_count(letters[at..], max_letters, vocabulary), countless)
  }
}

fn count_endings(letters: Str, vocabulary: Vocabulary) -> List<Size> {
  claim are_counted(result, 0, letters, vocabulary)

  var counts: List<Size> = List.filled(letters.size + 1, 1)
  for at in reverse 0..letters.size {
    // Each count is made from the later ones, which are right by now.
    invariant are_counted(counts, at + 1, letters, vocabulary)

    counts[at] = count_splits(letters[at..], counts[at..], vocabulary)
  }

  counts
}

// The ways to split all of `letters`, given those for each of its endings.
fn count_splits(letters: Str, counts: [Size], vocabulary: Vocabulary) -> Size {
  proved require letters.size > 0 and are_counted(counts, 1, letters, vocabulary)
  claim result == min(split_count(letters, max_letters, vocabulary), countless)

  var count: Size = 0
  for size in 1..min(letters.size, max_letters) + 1 {
    invariant count == min(split_count(letters, size - 1, vocabulary), countless)

    proof count_grows(letters, size, count, counts[size], vocabulary)
    if counts[size] == 0 { continue }
    count = min(count + vocabulary.count_spelled(letters[..size]) * counts[size], countless)
  }

  count
}

// Counts that have stopped at `countless` still add up and multiply to the right count.
proof fn count_grows(letters: [u8], size: Int, count: Int, endings: Int, vocabulary: Vocabulary) {
  require 1 <= size <= letters.size
  require count == min(split_count(letters, size - 1, vocabulary), countless)
  require endings == min(split_count(letters[size..], max_letters, vocabulary), countless)
  claim min(split_count(letters, size, vocabulary), countless)
    == min(count + vocabulary.word_count(letters[..size]) * endings, countless)
}

fn splits_of_each(texts: [Text], vocabulary: Vocabulary) -> List<Words> {
  proved require texts.all_distinct(letters => letters)
  claim every words: Words {
    result.has(words) == any letters in texts { is_split(letters, words, vocabulary) }
  }

  claim result.all_distinct(words => words)
  claim result.size == total_splits(texts, vocabulary)

  var found = List<Words>()
  for letters in texts {
    found.append(splits(letters, count_endings(letters, vocabulary), vocabulary))
  }

  found
}

// Every way to cut `letters` into known words.
fn splits(letters: Str, counts: [Size], vocabulary: Vocabulary) -> List<Words> {
  proved require are_counted(counts, 0, letters, vocabulary)
  claim every words: Words { result.has(words) == is_split(letters, words, vocabulary) }
  claim result.all_distinct(words => words)
  claim result.size == split_count(letters, max_letters, vocabulary)

  if letters.is_empty() { return [[]] }

  var found = List<Words>()
  for size in 1..min(letters.size, max_letters) + 1 {
    invariant every words: Words {
      found.has(words) == (is_split(letters, words, vocabulary) and bare(words[0]).size < size)
    }

    invariant found.size == split_count(letters, size - 1, vocabulary)

    prove every words: Words {
      if is_split(letters.bytes[size..], words, vocabulary) { counts[size] > 0 }
    } by {
      has_a_split(letters.bytes[size..], words, vocabulary)
    }

    // Taught words can make billions of beginnings that have no ending.
    if counts[size] == 0 { continue }

    firsts = vocabulary.words_spelled(letters[..size])
    if firsts.is_empty() { continue }
    found.append(prefixed(firsts, splits(letters[size..], counts[size..], vocabulary)))
  }

  found
}

fn prefixed(firsts: [Text], endings: [Words]) -> List<Words> {
  claim every words: Words {
    result.has(words) == (words.size > 0 and firsts.has(words[0]) and endings.has(words[1..]))
  }

  claim result.size == firsts.size * endings.size
  claim if firsts.all_distinct(word => word) and endings.all_distinct(words => words) {
    result.all_distinct(words => words)
  }

  firsts.flat_map(first => endings.map(ending => [first] + ending))
}

proof fn has_a_split(letters: [u8], words: [Text], vocabulary: Vocabulary) {
  claim if is_split(letters, words, vocabulary) {
    split_count(letters, max_letters, vocabulary) > 0
  }

  if is_split(letters, words, vocabulary) and words.size > 0 {
    size = bare(words[0]).size
    has_a_split(letters[size..], words[1..], vocabulary)
    prove vocabulary.word_count(letters[..size]) > 0
    prove split_count(letters, size, vocabulary) > 0
  }
}

// Forgetting words never gives a line more readings.
pub proof fn fewer_readings(line: [Piece], fewer: Vocabulary, more: Vocabulary) {
  require fewer.is_within(more)
  claim if count_readings(line, fewer) returns after {
    if count_readings(line, more) returns before { min(after, countless) <= before }
  }

  if distinct_spellings(line) returns texts { fewer_in_total(texts, fewer, more) }
}

proof fn fewer_in_total(texts: [Text], fewer: Vocabulary, more: Vocabulary) {
  require fewer.is_within(more)
  claim total_splits(texts, fewer) <= total_splits(texts, more)

  if texts.size > 0 {
    fewer_in_total(texts[1..], fewer, more)
    fewer_splits(texts[0], max_letters, fewer, more)
  }
}

proof fn fewer_splits(letters: [u8], longest: Int, fewer: Vocabulary, more: Vocabulary) {
  require fewer.is_within(more)
  decreases (letters.size, max(longest, 0))
  claim split_count(letters, longest, fewer) <= split_count(letters, longest, more)

  if letters.size > 0 and longest > 0 {
    fewer_splits(letters, longest - 1, fewer, more)
    if longest <= letters.size { fewer_splits(letters[longest..], max_letters, fewer, more) }
  }
}
