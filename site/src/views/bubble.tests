import test_tabs { css }
import ../playing { open_own_words, play, text_of }

with test_tabs

test "Robin sounds out letters until they make words, and then answers" {
  tab = open_own_words()
  expect text_of(tab, ".answer").starts_with("Hello, down there.")
  play(tab, "W E")
  expect text_of(tab, ".reading") == "“WE”"
  play(tab, "on")
  expect text_of(tab, ".reading") == "WONE…"
  expect tab.is_visible(css(".robin[data-mood=puzzled]"))
  tab.click("Undo")
  play(tab, "in")
  expect text_of(tab, ".reading") == "“WINE”"
  expect text_of(tab, ".answer") == "“Wine”? Just a thimbleful. I'm flying later."
  expect tab.is_visible(css(".robin[data-mood=amused]"))
  expect tab.count(css(".others")) == 0
}

test "every reading is shown, each with its own answer" {
  tab = open_own_words()
  play(tab, "I heart ewe")
  expect text_of(tab, ".reading") == "“I HEART EWE”"
  expect text_of(tab, ".bubble h2") == "I can read it 3 other ways:"
  expect tab.texts(css(".others b")) == ["I HEART YOU", "I LOVE EWE", "I LOVE YOU"]
  expect tab.texts(css(".others li"))[2]
    == "I LOVE YOU I know. The whole hedge knows. I love you too."
}

test "a long list of readings scrolls to its end" {
  tab = open_own_words()
  play(tab, "bee bee bee bee bee bee bee bee")
  expect text_of(tab, ".bubble h2") == "I can read it 255 other ways:"
  for _ in 0..3 { tab.scroll_by(css(".others"), 0, 100_000) }
  expect tab.texts(css(".others b")).last() == "BE BE BE BE BE BE BE BE"
}
