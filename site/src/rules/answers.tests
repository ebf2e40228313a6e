import ./puzzle { words_of }
import ./vocabulary { all_words }

fn to(phrase: Str) -> Answer { answer(words_of(phrase)) }

test "a pun gets a different answer from the phrase it sounds like" {
  expect to("I love you").mood == :smitten
  expect to("I love ewe").text.starts_with("The sheep?")
}

test "a story's message gets its answer" {
  expect to("clover tea").text.starts_with("My favorite!")
  expect to("clover cup").text.starts_with("An empty one?")
  expect to("thunder is near").mood == :alarmed
}

test "Robin answers the most striking word" {
  expect to("a pie for you").text == "“Pie”! Now you've made me peckish."
  expect to("pie and wine").text.starts_with("“Wine”?")
  expect to("lovely cat on a hill")
    == Answer { mood: :alarmed, text: "“Cat”?! Where? Quick, make yourself spiky!" }
}

test "a denial is never taken for a declaration" {
  for phrase in ["I love you not", "never marry me", "you are not lovely", "no kiss"] {
    expect to(phrase).mood == :hurt
  }

  expect to("never leave me").mood == :calm
}

test "every word gets an answer" {
  expect all_words.all(word => not answer([word]).text.is_blank())
}
