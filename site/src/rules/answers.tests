import ./helpers { happy_yes }
import ./puzzle { words_of }
import ./vocabulary { all_words }

fn to(phrase: Str) -> Answer { answer(words_of(phrase)) }

test "a pun gets a different answer from the phrase it sounds like" {
  expect to("I love you").mood == :smitten
  expect to("I love ewe").text.starts_with("The sheep?")
}

test "a story's message gets its answer" {
  expect to("clover tea").text.starts_with("My favorite!")
  expect to("clover cup").text.starts_with("An empty one?")
  expect to("thunder is near").mood == :alarmed
}

test "Robin answers the most striking word" {
  expect to("a pie for you").text == "“Pie”! Now you've made me peckish."
  expect to("pie and wine").text.starts_with("“Wine”?")
  expect to("lovely cat on a hill")
    == Answer { mood: :alarmed, text: "“Cat”?! Where? Quick, make yourself spiky!" }
}

test "a denial is never taken for a declaration" {
  for phrase in ["I love you not", "never marry me", "you are not lovely", "no kiss"] {
    expect to(phrase).mood == :hurt
  }

  expect to("never leave me").mood == :calm
}

test "every word gets an answer" {
  expect all_words.all(word => not answer([word]).text.is_blank())
}

test "a proposal gets a yes, whatever is round it" {
  for phrase in [
    "please marry me",
    "will you marry me Rose",
    "Tina, marry me today",
    "will you be my wife",
    "be my husband",
    "be my girlfriend",
    "be my boyfriend, Jo",
    "be my valentine",
    "won't you be mine",
    "I am lonely, be mine",
  ] {
    expect to(phrase) == Answer { mood: :smitten, text: happy_yes }
  }
}

test "a proposal is made of whole words, side by side" {
  for phrase in ["marry men", "maybe mine", "bee mine Jo", "be my friend", "be my dear wife"] {
    expect to(phrase).text != happy_yes
  }
}

test "a no, an insult or a hunter spoils a proposal" {
  for phrase in [
    "do not marry me",
    "marry me fool",
    "don't marry me",
    "I don't love you",
    "you won't marry me",
    "marry me, you won't",
    "won't you marry me, I won't",
  ] {
    expect to(phrase).mood == :hurt
  }

  for phrase in ["can't you be mine", "won't you never be mine"] {
    expect to(phrase).text == "That sounds like a no, but to what?"
  }

  expect to("be mine kitten").mood == :alarmed
}

test "a reading that has an answer of its own keeps it" {
  for scene in story.scenes {
    expect to(scene.message) == Answer { mood: scene.mood, text: scene.answer }
  }

  expect to("marry me").text.starts_with("So sudden!") and to("will you marry me") == to("marry me")
  expect to("be mine").text == "I rather think I already am."
  expect to("will ewe marry me") == Answer { mood: :hurt, text: "You'd have to ask the ewe." }
  expect to("marry me under star sin spring").text.starts_with("Steady on.")
}

test "two phrases with a no in them delight her" {
  expect to("I can't live without you").mood == :smitten
  expect to("I love nobody but you").mood == :smitten
}

test "other taught words are plain" {
  expect to("Tina").text == "“Tina”… and then? I feel there's more."
  expect to("cant love").mood == :smitten
}
