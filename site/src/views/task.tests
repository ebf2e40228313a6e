import test_tabs { css }
import ../playing { accept_offer, ask_for, forget, laid, open_own_words, play, taught, text_of }
import ../rules/helpers { happy_yes }

with test_tabs

test "a typed message becomes a puzzle, which outlasts a reload" {
  set_time_limit(120s)
  tab = open_own_words()
  play(tab, "Q")
  ask_for(tab, "Be mine!")
  expect text_of(tab, ".verdict") == "Spell 6 letters with 3 tiles."
  expect laid(tab).is_empty()
  play(tab, "bee M E")
  tab.reload()
  play(tab, "in")
  expect text_of(tab, ".reading") == "“BE MINE”"
  expect tab.texts(css(".others b")) == ["BEE MINE"]
  expect text_of(tab, ".verdict") == "Said with 3 tiles. That's a golden heart!"

  tab.click("New message")
  expect laid(tab) == ["Q"] and text_of(tab, "#tiles-left") == "15 of 16 tiles left"
  tab.reload()
  expect laid(tab) == ["Q"] and tab.is_visible("Make a puzzle")
}

test "a message that can't be a puzzle is explained, and typing lays no tiles" {
  tab = open_own_words()
  ask_for(tab, " ")
  expect text_of(tab, ".problem") == "Type a few words first."
  ask_for(tab, "marry me Zelda")
  expect text_of(tab, ".problem") == "Robin doesn't know “ZELDA”." and tab.is_visible(accept_offer)
  ask_for(tab, "happy happy happy happy")
  expect text_of(tab, ".problem") == "That would take more than 16 tiles. Try something shorter."
  tab.press_in("A message of your own", "w")
  expect laid(tab).is_empty() and text_of(tab, ".problem") == ""
}

test "a story's message, as one's own, leaves the story alone" {
  tab = open_own_words()
  ask_for(tab, "wing")
  play(tab, "W G in")
  tab.click("Message 1")
  expect laid(tab).is_empty()
  expect tab.attribute("Message 1", "data-prize") == "unsolved"
}

test "a message that takes more tiles than its deepest arrangement still has a golden heart" {
  set_time_limit(120s)
  tab = open_own_words()
  ask_for(tab, "Singing in wine")
  expect text_of(tab, ".verdict") == "Spell 13 letters with 7 tiles."
  play(tab, "S G in G in W in I N E")
  expect text_of(tab, ".verdict") == "Said with 7 tiles. That's a golden heart!"

  tab.click("New message")
  ask_for(tab, "Singing in winter")
  expect text_of(tab, ".verdict") == "Spell 15 letters with 9 tiles."
  play(tab, "S G in G in W in T in")
  expect text_of(tab, ".refusal") == "A tile inside more than 3 others would be too small to read."
  play(tab, "E R")
  tab.click(css("#piece-0"))
  play(tab, "I N")
  tab.reload()
  expect text_of(tab, ".verdict") == "Said with 9 tiles. That's a golden heart!"
}

test "a proposal to Tina is taught, won, reloaded, forgotten and taught again" {
  set_time_limit(120s)
  tab = open_own_words()
  ask_for(tab, "Will you marry me, Tina?")
  expect text_of(tab, ".problem") == "Robin doesn't know “TINA”." and taught(tab) == ""
  tab.click(accept_offer)
  expect text_of(tab, ".verdict") == "Spell 18 letters with 14 tiles."
  play(tab, "W I L L ewe M A R R Y M E T A in")
  for _ in 0..2 {
    expect text_of(tab, ".verdict") == "Said with 14 tiles. That's a golden heart!"
    expect text_of(tab, ".reading") == "“WILL YOU MARRY ME TINA”"
    expect text_of(tab, ".answer") == happy_yes
    expect text_of(tab, ".bubble h2") == "I can read it 5 other ways:"
    tab.reload()
  }

  sheet = laid(tab)
  expect forget(tab, "TINA") == "“TINA” is in your open message. Choose New message first."
  tab.click("New message")
  expect forget(tab, "TINA") == "" and taught(tab) == ""
  ask_for(tab, "will you marry me tina")
  tab.click(accept_offer)
  expect laid(tab) == sheet
}

test "every unknown word is shown, and an apostrophe is shown but not spelled" {
  set_time_limit(120s)
  tab = open_own_words()
  ask_for(tab, "Tina, I’m yours")
  expect text_of(tab, ".problem") == "Robin doesn't know “TINA” or “I'M”."
  for key in ["tab", "enter"] { tab.press(key) }
  expect text_of(tab, ".message") == "TINA I'M YOURS"
  expect text_of(tab, ".verdict") == "Spell 11 letters with 7 tiles."

  tab.click("Hint")
  expect tab.texts(css(".message [data-hint=position]")).join("") == "IN"
  expect tab.texts(css(".message [data-hint=drawing]")).join("") == "YOU"
  play(tab, "T A in I M")
  expect tab.texts(css(".spelled")).join("") == "TINAI'M"

  play(tab, "ewe R S")
  expect text_of(tab, ".reading") == "“TINA I'M YOURS”"
  expect tab.texts(css(".others b")) == ["TIN A I'M YOURS", "TINA I MY OURS", "TIN A I MY OURS"]
}

test "a closing quote is an apostrophe, but an opening quote splits a word" {
  tab = open_own_words()
  ask_for(tab, "I’m yours")
  expect text_of(tab, ".problem") == "Robin doesn't know “I'M”."
  ask_for(tab, "I‘m yours")
  expect text_of(tab, ".problem")
    == "Robin doesn't know “M”. “M” is too short. A word has at least 2 letters."
}

test "a message that would still be refused says why, and teaches nothing" {
  tab = open_own_words()
  ask_for(tab, "Make me the happiest man alive")
  expect text_of(tab, ".problem")
    == "Robin doesn't know “HAPPIEST” or “ALIVE”. "
      + "That would take more than 16 tiles. Try something shorter."
  expect not tab.is_visible(accept_offer)
  ask_for(tab, "Jo loves R2D2")
  expect tab.has_text(css(".problem"), "“R2D2” can't be taught.")
  expect not tab.is_visible(accept_offer) and taught(tab) == ""

  ask_for(tab, "Happy aniversary")
  tab.type("A message of your own", "Happy anniversary")
  expect not tab.is_visible(accept_offer)
  for button in ["Make a puzzle", accept_offer] { tab.click(button) }
  expect text_of(tab, ".verdict") == "Spell 16 letters with 16 tiles."
  expect taught(tab) == "ANNIVERSARY"
}

test "the offer appears once the sheet that was in its way has changed" {
  set_time_limit(120s)
  tab = open_own_words()
  play(tab, "A ".repeat(14))
  ask_for(tab, "Be mine, Aa")
  expect tab.has_text(css(".problem"), "Your sheet with no message")
    and not tab.is_visible(accept_offer)
  for button in ["Remove", accept_offer, "New message"] { tab.click(button) }
  expect laid(tab).size == 13 and taught(tab) == "AA"
}
