// A reading is one of an arrangement's spellings, split into words that Robin knows.
import ./pieces { Piece }
import ./spelling { line_can_spell, spellings }
import ./vocabulary { is_known, max_word_size }

pub type Words = List<Text>

// The words with no spaces between them.
spec fn letters_of(words: [Text]) -> [u8] {
  first = words.first() else return []
  first + letters_of(words[1..])
}

pub spec fn is_split(letters: [u8], words: [Text]) -> Bool {
  words.all(word => is_known(word)) and letters_of(words) == letters
}

pub spec fn is_reading(line: [Piece], words: [Text]) -> Bool {
  any letters: Text { line_can_spell(line, letters) and is_split(letters, words) }
}

// Every valid reading, once each, and nothing else. Those with the fewest words come first, since
// they tend to make the most sense.
pub fn readings(line: [Piece]) -> List<Words> {
  claim every words: Words { result.has(words) == is_reading(line, words) }
  claim every later in 0..result.size {
    every earlier in 0..later { result[earlier] != result[later] }
  }

  // Counting is quick, but `splits` can try thousands of beginnings before it finds no ending.
  found = spellings(line)
    .filter(letters => count_splits(letters) > 0)
    .flat_map(letters => splits(letters))
  Set.of(found).keys().sorted_by(words => words.size)
}

// Counts stop growing here, which is more readings than any board may have.
const countless = 1_000_000

// How many readings there are, without listing them.
pub fn count_readings(line: [Piece]) -> Int {
  Set.of(spellings(line)).keys().sum(letters => count_splits(letters))
}

fn count_splits(letters: Str) -> Size {
  claim every words: Words {
    if is_split(letters, words) { result > 0 }
  }

  // counts[at] is for the letters from `at` on.
  var counts: List<Size> = List.filled(letters.size + 1, 1)
  for at in reverse 0..letters.size {
    invariant every later in at + 1..=letters.size {
      every words: Words {
        if is_split(letters.bytes[later..], words) { counts[later] > 0 }
      }
    }

    var count: Size = 0
    for size in 1..=min(letters.size - at, max_word_size) {
      invariant every words: Words {
        if is_split(letters.bytes[at..], words) and words[0].size < size { count > 0 }
      }

      if is_known(letters[at..at + size]) { count = min(count + counts[at + size], countless) }
    }

    counts[at] = count
  }

  counts[0]
}

// Every way to cut `letters` into known words.
fn splits(letters: Str) -> List<Words> {
  claim every words: Words { result.has(words) == is_split(letters, words) }

  if letters.is_empty() { return [[]] }

  var found = List<Words>()
  for size in 1..=min(letters.size, max_word_size) {
    invariant every words: Words {
      found.has(words) == (is_split(letters, words) and words[0].size < size)
    }

    word = letters[..size]
    if is_known(word) { found.append(prefixed(word, splits(letters[size..]))) }
  }

  found
}

fn prefixed(word: Str, endings: [Words]) -> List<Words> {
  claim every words: Words {
    result.has(words) == (words.size > 0 and words[0] == word and endings.has(words[1..]))
  }

  endings.map(ending => [word] + ending)
}
