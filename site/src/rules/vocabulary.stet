// The words that Robin knows. The built-in ones are listed by topic in words.txt, and the player
// can teach her more.

pub type Topic =
  | plain
  | number
  | time
  | sky
  | plant
  | place
  | food
  | drink
  | animal
  | hunter
  | bird
  | music
  | body
  | home
  | thing
  | color
  | person
  | deed
  | praise
  | love
  | wedding
  | sorrow
  | insult
  | greeting

pub const max_letters = 20
pub const max_taught = 50

type Topics = Map<Text, Topic> where it.all((word, _) => not word.has(' ') and not word.has('\''))

const source: Str = embed "words.txt"
const topics: Topics = read_topics(source)

pub const all_words: List<Text> = topics.keys().sorted()

fn is_built_in(word: Str) -> Bool { 1 <= word.size <= max_letters and topics.has(word) }

// An apostrophe is shown, but isn't spelled.
pub spec fn bare(text: [u8]) -> [u8] { text.replace("'", "") }

pub fn letters_in(text: Str) -> Text {
  claim result == bare(text)

  text.replace("'", "")
}

// Why a word can't be taught.
pub type Flaw = not_letters | too_short | too_long | known | list_full

pub data Unteachable { word: Text, flaw: Flaw }

// The rule for a word, as README.md gives it.
spec fn is_teachable(word: Text) -> Bool {
  2 <= bare(word).size <= 20
    and word.bytes.all(byte => 'A' <= byte <= 'Z' or byte == '\'')
    and not (word.starts_with("'") or word.ends_with("'") or word.contains("''"))
    and not is_built_in(word)
}

spec fn may_teach(words: [Text]) -> Bool {
  words.size <= 50 and words.all_distinct(word => word) and words.all(word => is_teachable(word))
}

fn flaw_in(word: Str) -> Flaw? {
  claim (result is none) == is_teachable(word)

  if not word.bytes.all(byte => byte is 'A'..='Z' | '\'') { return :not_letters }
  if word.starts_with("'") or word.ends_with("'") or word.contains("''") { return :not_letters }
  if letters_in(word).size < 2 { return :too_short }
  if letters_in(word).size > max_letters { return :too_long }

  if is_built_in(word) { :known } else { none }
}

// The built-in words, and those that have been taught.
pub type Vocabulary {
  pub readonly taught: List<Text> = [],
  // Reading looks up thousands of runs of letters, so it can't go through the list for each.
  by_letters: Map<Text, List<Text>> = Map(),
}
  claim may_teach(@taught)
  claim every letters: Text {
    (@by_letters.get(letters) else []) == @taught.filter(word => bare(word) == letters)
  }

pub const built_in = Vocabulary {}

// This passes over any word that can't be taught, so one bad word that's saved costs no others.
pub fn Vocabulary.of(words: [Text]) -> Vocabulary {
  claim if may_teach(words) { result.taught == words }

  var vocabulary = Vocabulary {}
  for word in words {
    vocabulary.teach(word) catch _ { continue }
  }

  vocabulary
}

pub fn Vocabulary.knows(self, word: Str) -> Bool { is_built_in(word) or @taught.has(word) }

// Each of the message's unknown words, once.
pub fn Vocabulary.unknown_in(self, message: [Text]) -> List<Text> {
  Set.of(message).keys().filter(word => not @knows(word))
}

pub fn Vocabulary.teach(edit self, word: Str) {
  claim succeeds == (is_teachable(word) and not old @knows(word) and old @taught.size < 50)
  claim if fails { identical(self, old self) } else { @taught == old @taught + [word] }

  if flaw_in(word) is some(flaw) { fail Unteachable { word, flaw } }
  if @taught.has(word) { fail Unteachable { word, flaw: :known } }
  if @taught.size == max_taught { fail Unteachable { word, flaw: :list_full } }

  @taught.push(word)
  @by_letters.get_or_insert(letters_in(word), []).push(word)
}

// The words that have just these letters, as ILL and I'LL do.
pub fn Vocabulary.words_spelled(self, letters: Str) -> List<Text> {
  claim every word: Text { result.has(word) == (@knows(word) and bare(word) == letters) }
  claim result.all_distinct(word => word)
  claim result.size == @word_count(letters)

  taught = @by_letters.get(letters) else []
  if is_built_in(letters) { [letters] + taught } else { taught }
}

// How many of those there are, without listing them.
pub fn Vocabulary.count_spelled(self, letters: Str) -> Int {
  claim result == @word_count(letters)

  taught = @by_letters.get(letters)?.size else 0
  if is_built_in(letters) { taught + 1 } else { taught }
}

pub spec fn Vocabulary.word_count(self, letters: [u8]) -> Int {
  taught = @taught.count(word => bare(word) == letters)
  if any word: Text { word == letters and is_built_in(word) } { taught + 1 } else { taught }
}

// No letters make more words here than they do in the other.
pub spec fn Vocabulary.is_within(self, other: Vocabulary) -> Bool {
  every letters: [u8] { @word_count(letters) <= other.word_count(letters) }
}

pub proof fn forgetting_is_within(fewer: Vocabulary, more: Vocabulary, word: Text) {
  require fewer.taught == more.taught.filter(other => other != word)
  claim fewer.is_within(more)
}

proof fn is_one_word(word: Text, vocabulary: Vocabulary) {
  require vocabulary.knows(word)
  claim not word.is_empty() and not word.has(' ')
}

// Different words make a different sentence, since no word has a space in it.
pub proof fn sentences_differ(a: [Text], of_a: Vocabulary, b: [Text], of_b: Vocabulary) {
  require a.all(word => of_a.knows(word)) and b.all(word => of_b.knows(word))
  claim (a.join(" ") == b.join(" ")) == (a == b)

  sentence_has_words(a, of_a)
  sentence_has_words(b, of_b)
}

proof fn sentence_has_words(words: [Text], vocabulary: Vocabulary) {
  require words.all(word => vocabulary.knows(word))
  claim words.join(" ").is_empty() == words.is_empty()
  claim if words.size > 0 { words.join(" ").parts(' ') == words }

  if words.size > 0 {
    earlier = words[..words.size - 1]
    sentence_has_words(earlier, vocabulary)
    is_one_word(words[words.size - 1], vocabulary)

    // The last word stays in one part, since it has no space.
    parts_join(earlier.join(" "), ' ', words[words.size - 1])
  }
}

pub fn topic_of(word: Str) -> Topic { topics.get(word) else :plain }

// This runs when the page is built, so a slip in the list stops the build.
fn read_topics(text: Str) -> Topics {
  var found = Map<Text, Topic>(), topic = Topic.plain
  for line in text.lines() {
    if line.starts_with("#") { continue }
    if line.strip_prefix("[")?.strip_suffix("]") is some(name) {
      topic = Topic.from_name(name) else panic("{name} isn't a topic")
      continue
    }

    for word in line.words() {
      if found.has(word) { panic("{word} is listed twice") }
      found[word] = topic
    }
  }

  found
}

expect all_words.all(word => is_built_in(word) and word.bytes.all(byte => byte is 'A'..='Z'))
expect topic_of("WING") == :bird and topic_of("WELCOME") == :greeting
