import ./helpers { line, most_readings }
import ./puzzle { words_of }

fn said(text: Str, message: Str) -> List<Text> {
  :reading(remarks) = speech(line(text), words_of(message)) else return []
  remarks.map(remark => remark.reading)
}

test "Robin waits for a tile, and sounds out letters that make no words" {
  expect speech([], []) is :waiting
  expect speech(line("(G in W)"), ["WING"]) == :stumbling("GINW")
}

test "Robin's mood is that of the reading that's said first" {
  expect speech(line("I heart ewe"), words_of("I love you")).mood() == :smitten
  expect speech(line("I heart ewe"), words_of("I love ewe")).mood() == :hurt
}

test "all of 500 readings are said, and the last of them comes first if it's the message" {
  all = said(most_readings, "")
  expect all.size == 500 and Set.of(all).size == 500
  expect said(most_readings, all[499]) == [all[499]] + all[..499]
}
