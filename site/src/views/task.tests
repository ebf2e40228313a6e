import test_tabs { css }
import ../playing { ask_for, laid, open_own_words, play, text_of }

with test_tabs

test "a typed message becomes a puzzle, which outlasts a reload" {
  tab = open_own_words()
  play(tab, "Q")
  ask_for(tab, "Be mine!")
  expect text_of(tab, ".verdict") == "Spell 6 letters with 3 tiles."
  expect laid(tab).is_empty()
  play(tab, "bee M E")
  tab.reload()
  play(tab, "in")
  expect text_of(tab, ".reading") == "“BE MINE”"
  expect tab.texts(css(".others b")) == ["BEE MINE"]
  expect text_of(tab, ".verdict") == "Said with 3 tiles. That's a golden heart!"

  tab.click("New message")
  expect laid(tab) == ["Q"] and text_of(tab, "#tiles-left") == "15 of 16 tiles left"
  tab.reload()
  expect laid(tab) == ["Q"] and tab.is_visible("Make a puzzle")
}

test "a message that can't be a puzzle is explained, and typing lays no tiles" {
  tab = open_own_words()
  ask_for(tab, " ")
  expect text_of(tab, ".problem") == "Type a few words first."
  ask_for(tab, "marry me Zelda")
  expect text_of(tab, ".problem") == "Robin doesn't know “ZELDA”. Help has a list of the words."
  ask_for(tab, "happy happy happy happy")
  expect text_of(tab, ".problem") == "That would take more than 16 tiles. Try something shorter."
  tab.press_in("A message of your own", "w")
  expect laid(tab).is_empty() and text_of(tab, ".problem") == ""
}

test "a story's message, as one's own, leaves the story alone" {
  tab = open_own_words()
  ask_for(tab, "wing")
  play(tab, "W G in")
  tab.click("Message 1")
  expect laid(tab).is_empty()
  expect tab.attribute("Message 1", "data-prize") == "unsolved"
}

test "a message that takes more tiles than its deepest arrangement still has a golden heart" {
  tab = open_own_words()
  ask_for(tab, "Singing in wine")
  expect text_of(tab, ".verdict") == "Spell 13 letters with 7 tiles."
  play(tab, "S G in G in W in I N E")
  expect text_of(tab, ".verdict") == "Said with 7 tiles. That's a golden heart!"

  tab.click("New message")
  ask_for(tab, "Singing in winter")
  expect text_of(tab, ".verdict") == "Spell 15 letters with 9 tiles."
  play(tab, "S G in G in W in T in")
  expect text_of(tab, ".refusal") == "A tile inside more than 3 others would be too small to read."
  play(tab, "E R")
  tab.click(css("#piece-0"))
  play(tab, "I N")
  tab.reload()
  expect text_of(tab, ".verdict") == "Said with 9 tiles. That's a golden heart!"
}
