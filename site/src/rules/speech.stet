// All that goes in Robin's speech bubble.
import ./answers { Answer, Mood, answer }
import ./hearing { closest_spelling, readings_to_show }
import ./pieces { Piece }
import ./reading { Words, is_reading }
import ./spelling { line_can_spell }
import ./vocabulary { Vocabulary, built_in, sentences_differ }

pub data Remark { reading: Text, answer: Answer }

// Robin is waiting, sounding out letters that make no words, or answering each reading.
pub type Speech = waiting | stumbling(letters: Text) | reading(List<Remark>)

pub fn speech(line: [Piece], message: [Text], vocabulary: Vocabulary = built_in) -> Speech {
  claim (result is :waiting) == line.is_empty()
  claim if result is :stumbling(letters) { line_can_spell(line, letters) }

  // Every reading is said.
  claim every words: Words {
    if not line.is_empty() and is_reading(line, words, vocabulary) {
      result is :reading(remarks) and any remark in remarks { remark.reading == words.join(" ") }
    }
  }

  // Nothing else is, and each remark has the answer to its own words.
  claim if result is :reading(remarks) {
    remarks.size > 0 and every remark in remarks {
      any words: Words {
        is_reading(line, words, vocabulary)
          and remark.reading == words.join(" ")
          and remark.answer == answer(words)
      }
    }
  }

  // Nothing is said twice.
  claim if result is :reading(remarks) { remarks.all_distinct(remark => remark.reading) }

  // If the line says the message, Robin begins with that.
  claim if result is :reading(remarks) and is_reading(line, message, vocabulary) {
    remarks[0].reading == message.join(" ")
  }

  if line.is_empty() { return :waiting }

  found = readings_to_show(line, message, vocabulary)
  if found.is_empty() { return :stumbling(closest_spelling(line, message)) }

  prove every a in found {
    every b in found { (a.join(" ") == b.join(" ")) == (a == b) }
  } by {
    sentences_differ(a, vocabulary, b, vocabulary)
  }

  :reading(found.map(words => Remark { reading: words.join(" "), answer: answer(words) }))
}

pub fn Speech.mood(self) -> Mood {
  match self {
    :waiting => :calm
    :stumbling(_) => :puzzled
    :reading(remarks) => remarks[0].answer.mood
  }
}
