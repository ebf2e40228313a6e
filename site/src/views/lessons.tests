import test_tabs { BrowserTab, css }
import ../playing {
  ask_for, forge_save, forget, laid, open_own_words, own_words_save, play, taught, teach, text_of,
}
import ../rules/helpers { made_up_words }

with test_tabs

test "a taught word is read in Own words, but not in the story" {
  tab = open_own_words()
  play(tab, "J O")
  expect teach(tab, " jo ") == "" and text_of(tab, ".reading") == "“JO”"
  tab.reload()
  expect taught(tab) == "JO" and text_of(tab, ".reading") == "“JO”"

  tab.click("Message 1")
  play(tab, "J O")
  expect text_of(tab, ".reading") == "JO…" and not tab.is_visible("Taught words")

  tab.click("Own words")
  expect forget(tab, "JO") == "" and taught(tab) == "" and text_of(tab, ".reading") == "JO…"
}

test "the same tiles say ILL and I'LL" {
  tab = open_own_words()
  teach(tab, "I’ll")
  play(tab, "I L L")
  expect text_of(tab, ".reading, .others b") == "“ILL” | I'LL"
}

test "a word that can't be taught is refused with the reason" {
  tab = open_own_words()
  only_letters =
    "can't be taught. A word has only the letters A to Z, and apostrophes between them."
  expect teach(tab, "Zoë") == "“ZOë” {only_letters}"
  expect teach(tab, "R2D2") == "“R2D2” {only_letters}"
  expect teach(tab, "X") == "“X” is too short. A word has at least 2 letters."
  expect teach(tab, "rose") == "Robin already knows “ROSE”."
  expect teach(tab, "z".repeat(21)).ends_with("is too long. A word has at most 20 letters.")
  expect teach(tab, " ") == "Type a word first."
  expect taught(tab) == ""
}

test "a fifty-first word is refused until another is forgotten" {
  tab = open_own_words()
  forge_save(tab, own_words_save("", words: made_up_words(49)))
  expect teach(tab, "Jo") == ""
  expect teach(tab, "Al")
    == "There's no room for “AL”. Robin can be taught 50 words, so forget one first."
  expect forget(tab, "JO") == "" and teach(tab, "Al") == ""
}

test "a notice names the tiles that are in a word's way, and says how to mend them" {
  expect explain_obstacle(:sheet(""), "BE MINE")
    == "Your sheet with no message would then have too many readings. "
      + "Change that sheet, or forget another word, first."
  expect explain_obstacle(:sheet("BE MINE"), none)
    == "Your sheet for “BE MINE” would then have too many readings. "
      + "Change that sheet, or forget another word, first."
  expect explain_obstacle(:sheet("BE MINE"), "BE MINE")
    == "Your sheet for “BE MINE” would then have too many readings. "
      + "Cancel and change that sheet, or forget another word, first."
  expect explain_obstacle(:moved_tiles, "BE MINE")
    == "The tiles that you've moved would then have too many readings. "
      + "Change them, or forget another word, first."
}

const outgrown = "With the words that Robin has learned since, that could be read in too many ways."

test "no word takes a sheet past 500 readings, and nor does Undo" {
  set_time_limit(120s)
  tab = open_own_words()
  play(tab, "A ".repeat(14))
  in_the_way = "Your sheet with no message would then have too many readings."
  expect teach(tab, "AA").starts_with(in_the_way)
  ask_for(tab, "Be mine")
  expect teach(tab, "AA").starts_with(in_the_way) and taught(tab) == ""

  for button in ["New message", "Remove"] { tab.click(button) }
  expect teach(tab, "AA") == "" and text_of(tab, ".bubble h2") == "I can read it 376 other ways:"
  for _ in 0..2 {
    tab.click("Undo")
    expect laid(tab).size == 13 and text_of(tab, ".refusal") == outgrown and tab.is_disabled("Redo")
  }

  play(tab, "A")
  expect laid(tab).size == 13 and text_of(tab, ".refusal").starts_with("That could be read in too")

  forget(tab, "AA")
  expect text_of(tab, ".refusal") == ""
  tab.click("Undo")
  expect laid(tab).size == 14
}

test "a word from another tab counts at once, and stops only the Redo that it must" {
  set_time_limit(120s)
  (playing, teaching) = (open_own_words(), open_own_words())
  play(playing, "A ".repeat(14))
  for _ in 0..2 { playing.click("Undo") }

  expect teach(teaching, "AA") == "" and teach(playing, "Jo") == ""
  expect taught(playing) == "AA | JO" and taught(teaching) == "AA | JO"
  for _ in 0..2 { playing.click("Redo") }
  expect text_of(playing, ".refusal") == outgrown
  for tab in [playing, teaching] {
    expect laid(tab).size == 13 and text_of(tab, ".bubble h2") == "I can read it 376 other ways:"
  }
}

test "the notice says whether the open message or a sheet is in the way" {
  set_time_limit(120s)
  tab = open_own_words()
  message = "A ".repeat(14).trim()
  ask_for(tab, message)
  expect teach(tab, "AA")
    == "Your open message, “{message}”, would then be too tangled for Robin to read."
  play(tab, message)
  tab.click("New message")
  expect teach(tab, "AA").starts_with("Your sheet for “{message}” would then have too many")
}

test "the list works by the keyboard, and lays no tiles" {
  tab = open_own_words()
  tab.press_in("Taught words", "enter")
  for key in ["j", "o", "enter", "a", "l", "enter", "tab", "tab", "enter"] { tab.press(key) }
  expect text_of(tab, ".taught span") == "JO"
  for key in ["w", "escape"] { tab.press(key) }
  expect tab.count(css("dialog")) == 0 and laid(tab).is_empty()
}

test "a tab that has missed another's save can't take a sheet past its limit" {
  (thirteen, fourteen) = ("A ".repeat(13).trim(), "A ".repeat(14).trim())
  tab = open_own_words()
  play(tab, thirteen)
  forge_save(tab, own_words_save(thirteen, words: ["AA"]), is_heard: false)
  play(tab, "A")
  expect laid(tab).size == 13 and taught(tab) == "AA"

  forge_save(tab, own_words_save(fourteen), is_heard: false)
  expect teach(tab, "A'A").starts_with("Your sheet with no message")
  expect laid(tab).size == 14 and taught(tab) == ""
}
