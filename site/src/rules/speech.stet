// All that goes in Robin's speech bubble.
import ./answers { Answer, Mood, answer }
import ./hearing { closest_spelling, readings_to_show }
import ./pieces { Piece }

pub data Remark { reading: Text, answer: Answer }

// Robin is waiting, sounding out letters that make no words, or answering each reading.
pub type Speech = waiting | stumbling(letters: Text) | reading(List<Remark>)

pub fn speech(line: [Piece], message: [Text]) -> Speech {
  if line.is_empty() { return :waiting }

  found = readings_to_show(line, message)
  if found.is_empty() { return :stumbling(closest_spelling(line, message)) }

  :reading(found.map(words => Remark { reading: words.join(" "), answer: answer(words) }))
}

pub fn Speech.mood(self) -> Mood {
  match self {
    :waiting => :calm
    :stumbling(_) => :puzzled
    :reading(remarks) => remarks[0].answer.mood
  }
}
