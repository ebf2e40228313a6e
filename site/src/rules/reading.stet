// A reading is one of an arrangement's spellings, split into words that Robin knows.
import ./pieces { Piece }
import ./spelling { line_can_spell, spellings }
import ./vocabulary { is_known, max_word_size }

pub type Words = List<Text>

// The words with no spaces between them.
spec fn letters_of(words: [Text]) -> [u8] {
  first = words.first() else return []
  first + letters_of(words[1..])
}

pub proof fn letters_are_joined(words: [Text]) { claim letters_of(words) == words.join("") }

pub spec fn is_split(letters: [u8], words: [Text]) -> Bool {
  words.all(word => is_known(word)) and letters_of(words) == letters
}

pub spec fn is_reading(line: [Piece], words: [Text]) -> Bool {
  any letters: Text { line_can_spell(line, letters) and is_split(letters, words) }
}

// Every valid reading, once each, and nothing else. Those with the fewest words come first, since
// they tend to make the most sense.
pub fn readings(line: [Piece]) -> List<Words> {
  claim every words: Words { result.has(words) == is_reading(line, words) }
  claim result.all_distinct(words => words)
  claim if count_readings(line) returns count {
    min(count, countless) == min(result.size, countless)
  }

  splits_of_each(distinct_spellings(line)).sorted_by(words => words.size)
}

// Counts stop growing here, which is more readings than any board may have.
const countless = 1_000_000

// How many readings there are, without listing them.
pub fn count_readings(line: [Piece]) -> Int { count_splits_of_each(distinct_spellings(line)) }

fn distinct_spellings(line: [Piece]) -> List<Text> {
  claim every letters: Text { result.has(letters) == line_can_spell(line, letters) }
  claim result.all_distinct(letters => letters)

  Set.of(spellings(line)).keys()
}

// How many ways there are to split `letters`, with no first word longer than `longest`.
spec fn split_count(letters: [u8], longest: Int) -> Int {
  decreases (letters.size, max(longest, 0))
  claim result >= 0

  if letters.is_empty() { return 1 }
  if longest <= 0 { return 0 }

  shorter = split_count(letters, longest - 1)
  if longest <= letters.size and is_word(letters[..longest]) {
    shorter + split_count(letters[longest..], max_word_size)
  } else {
    shorter
  }
}

spec fn is_word(letters: [u8]) -> Bool {
  any word: Text { word == letters and is_known(word) }
}

spec fn total_splits(texts: [Text]) -> Int {
  texts.sum(letters => split_count(letters, max_word_size))
}

fn count_splits_of_each(texts: [Text]) -> Int {
  claim min(result, countless) == min(total_splits(texts), countless)

  var count = 0
  for letters in texts { count += count_splits(letters) }

  count
}

fn count_splits(letters: Str) -> Size {
  claim result == min(split_count(letters, max_word_size), countless)
  claim every words: Words {
    if is_split(letters, words) { result > 0 }
  } by {
    has_a_split(letters, words)
  }

  // counts[at] is for the letters from `at` on.
  var counts: List<Size> = List.filled(letters.size + 1, 1)
  for at in reverse 0..letters.size {
    invariant every later in at..=letters.size {
      counts[later] == min(split_count(letters.bytes[later..], max_word_size), countless)
    }

    var count: Size = 0
    for size in 1..min(letters.size - at, max_word_size) + 1 {
      invariant count == min(split_count(letters.bytes[at..], size - 1), countless)

      if is_known(letters[at..at + size]) { count = min(count + counts[at + size], countless) }
    }

    counts[at] = count
  }

  counts[0]
}

fn splits_of_each(texts: [Text]) -> List<Words> {
  proved require texts.all_distinct(letters => letters)
  claim every words: Words {
    result.has(words) == any letters in texts { is_split(letters, words) }
  }

  claim result.all_distinct(words => words)
  claim result.size == total_splits(texts)

  var found = List<Words>()
  for letters in texts {
    // Counting is quick, but `splits` can try thousands of beginnings before it finds no ending.
    if count_splits(letters) > 0 { found.append(splits(letters)) }
  }

  found
}

// Every way to cut `letters` into known words.
fn splits(letters: Str) -> List<Words> {
  claim every words: Words { result.has(words) == is_split(letters, words) }
  claim result.all_distinct(words => words)
  claim result.size == split_count(letters, max_word_size)

  if letters.is_empty() { return [[]] }

  var found = List<Words>()
  for size in 1..min(letters.size, max_word_size) + 1 {
    invariant every words: Words {
      found.has(words) == (is_split(letters, words) and words[0].size < size)
    }

    invariant found.size == split_count(letters, size - 1)

    word = letters[..size]
    if is_known(word) { found.append(prefixed(word, splits(letters[size..]))) }
  }

  found
}

fn prefixed(word: Str, endings: [Words]) -> List<Words> {
  claim every words: Words {
    result.has(words) == (words.size > 0 and words[0] == word and endings.has(words[1..]))
  }

  claim result.size == endings.size
  claim if endings.all_distinct(words => words) { result.all_distinct(words => words) }

  endings.map(ending => [word] + ending)
}

proof fn has_a_split(letters: [u8], words: [Text]) {
  claim if is_split(letters, words) { split_count(letters, max_word_size) > 0 }

  if is_split(letters, words) and words.size > 0 {
    has_a_split(letters[words[0].size..], words[1..])
    prove is_word(letters[..words[0].size])
    prove split_count(letters, words[0].size) > 0
  }
}
