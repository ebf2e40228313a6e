// The words that Robin knows, which are listed by topic in words.txt.

pub type Topic =
  | plain
  | number
  | time
  | sky
  | plant
  | place
  | food
  | drink
  | animal
  | hunter
  | bird
  | music
  | body
  | home
  | thing
  | color
  | person
  | deed
  | praise
  | love
  | wedding
  | sorrow
  | insult
  | greeting

pub const max_word_size = 10

type Topics = Map<Text, Topic> where it.all((word, _) => not word.has(' '))

const source: Str = embed "words.txt"
const topics: Topics = read_topics(source)

pub const all_words: List<Text> = topics.keys().sorted()

pub fn is_known(word: Str) -> Bool { 1 <= word.size <= max_word_size and topics.has(word) }

// Different words make a different sentence, since no word has a space in it.
pub proof fn sentences_differ(a: [Text], b: [Text]) {
  require a.all(word => is_known(word)) and b.all(word => is_known(word))
  claim (a.join(" ") == b.join(" ")) == (a == b)

  sentence_has_words(a)
  sentence_has_words(b)
}

proof fn sentence_has_words(words: [Text]) {
  require words.all(word => is_known(word))
  claim words.join(" ").is_empty() == words.is_empty()
  claim if words.size > 0 { words.join(" ").parts(' ') == words }

  if words.size > 0 {
    earlier = words[..words.size - 1]
    sentence_has_words(earlier)

    // The last word stays in one part, since it has no space.
    parts_join(earlier.join(" "), ' ', words[words.size - 1])
  }
}

pub fn topic_of(word: Str) -> Topic { topics.get(word) else :plain }

// This runs when the page is built, so a slip in the list stops the build.
fn read_topics(text: Str) -> Topics {
  var found = Map<Text, Topic>(), topic = Topic.plain
  for line in text.lines() {
    if line.starts_with("#") { continue }
    if line.strip_prefix("[")?.strip_suffix("]") is some(name) {
      topic = Topic.from_name(name) else panic("{name} isn't a topic")
      continue
    }

    for word in line.words() {
      if found.has(word) { panic("{word} is listed twice") }
      found[word] = topic
    }
  }

  found
}

expect all_words.all(word => is_known(word) and word.bytes.all(byte => byte is 'A'..='Z'))
expect topic_of("WING") == :bird and topic_of("WELCOME") == :greeting
