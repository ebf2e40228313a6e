import test_tabs { BrowserTab, css, wait }
import ../playing {
  open_own_words, open_phone, open_sheet, open_unsized_link, play, text_of, unsized_link,
}
import ../rules/helpers { line, most_readings }
import ../rules/reading { readings }

with test_tabs

test "Robin sounds out letters until they make words, and then answers" {
  tab = open_own_words()
  expect text_of(tab, ".answer").starts_with("Hello, down there.")
  play(tab, "W E")
  expect text_of(tab, ".reading") == "“WE”"
  play(tab, "on")
  expect text_of(tab, ".reading") == "WONE…"
  expect tab.is_visible(css(".robin[data-mood=puzzled]"))
  tab.click("Undo")
  play(tab, "in")
  expect text_of(tab, ".reading") == "“WINE”"
  expect text_of(tab, ".answer") == "“Wine”? Just a thimbleful. I'm flying later."
  expect tab.is_visible(css(".robin[data-mood=amused]"))
  expect tab.count(css(".others")) == 0
}

test "every reading is shown, each with its own answer" {
  tab = open_own_words()
  play(tab, "I heart ewe")
  expect text_of(tab, ".reading") == "“I HEART EWE”"
  expect text_of(tab, ".bubble h2") == "I can read it 3 other ways:"
  expect tab.texts(css(".others b")) == ["I HEART YOU", "I LOVE EWE", "I LOVE YOU"]
  expect tab.texts(css(".others li"))[2]
    == "I LOVE YOU I know. The whole hedge knows. I love you too."
}

test "a long list of readings scrolls to its end" {
  tab = open_own_words()
  play(tab, "bee bee bee bee bee bee bee bee")
  expect text_of(tab, ".bubble h2") == "I can read it 255 other ways:"
  for _ in 0..3 { tab.scroll_by(css(".others"), 0, 100_000) }
  expect tab.texts(css(".others b")).last() == "BE BE BE BE BE BE BE BE"
}

test "scrolling through the longest list shows each of its 500 readings" {
  set_time_limit(120s)
  tab = open_own_words()
  play(tab, "bee moon over A on A can house can over knot")
  expect text_of(tab, ".bubble h2") == "I can read it 499 other ways:"

  // Only the rows near the visible ones are drawn.
  var seen = Set.of([text_of(tab, ".reading").replace("“", "").replace("”", "")])
  for _ in 0..150 {
    for reading in tab.texts(css(".others b")) { seen.add(reading) }
    if seen.size >= 500 { break }
    tab.scroll_by(css(".others"), 0, 250)
  }

  expect seen.keys() == readings(line(most_readings)).map(words => words.join(" "))
}

const teacups = "cup cup can can (knot on nest) S (P in K) ear"

// Whether the last of a list's rows is wholly within it.
fn is_at_end(tab: BrowserTab, list: Str) -> Bool {
  (window, rows) = (tab.bounding_box(css(list)), tab.bounding_boxes(css("{list} li")))
  last = rows[rows.size - 1]
  window.y <= last.y and last.y + last.height <= window.y + window.height + 1.0
}

test "the bubble says that more readings are out of sight, and the keys reach the last" {
  tab = open_sheet(teacups, each(1280, 390))
  all = readings(line(teacups)).map(words => words.join(" "))
  expect text_of(tab, ".bubble h2") == "I can read it 119 other ways:"
  expect tab.is_visible("See all 120 readings")

  tab.focus(css(".others"))
  for key in ["tab", "enter", "end"] {
    tab.press(key)
    wait(1s)
  }

  expect tab.texts(css(".every b")) == all and is_at_end(tab, ".every")
  tab.press("escape")
  tab.click("Clear")
  play(tab, "ring")
  expect text_of(tab, ".reading") == "“RING”" and tab.count(css(".more")) == 0
}

test "the End key reaches the last reading in the bubble itself" {
  tab = open_sheet(teacups, each(1280, 390))
  tab.press_in(css(".others"), "end")
  wait(2s)
  expect tab.texts(css(".others b")).last() == readings(line(teacups)).last()?.join(" ")
  expect is_at_end(tab, ".others")
}

test "a finger opens all 500 readings of the longest list" {
  tab = open_phone(unsized_link("{most_readings}:"))
  tab.tap("Ask Robin")
  wait(1s)
  tab.tap("See all 500 readings")
  expect tab.texts(css(".every b")) == readings(line(most_readings)).map(words => words.join(" "))
  tab.tap(css(".bubble [aria-label=Close]"))
  expect tab.count(css(".every")) == 0 and tab.is_visible("Play the game")
}

fn expect_sign_only_if_some_are_hidden(tab: BrowserTab, place: Str) {
  is_cut_off = tab.count(css("{place} .others")) > 0 and not is_at_end(tab, "{place} .others")
  expect tab.is_visible(css("{place} .more")) == is_cut_off
}

// How far down the page the sheet is.
fn sheet_top(tab: BrowserTab) -> F64 {
  tab.bounding_box(css("#sheet")).y - tab.bounding_box(css(".page")).y
}

test "as the list changes, the sign shows just when it's needed, and the sheet stays still" {
  set_time_limit(120s)
  tab = open_own_words()
  tab.resize(each(1280, 800, 390), 800)
  wait(1s)
  top = sheet_top(tab)
  for tiles in ["I heart ewe Q", "ring bee house four cup knot", "can can heart ant ewe ewe"] {
    for tile in tiles.words() {
      play(tab, tile)
      wait(300ms)
      expect_sign_only_if_some_are_hidden(tab, ".stage")
      expect (sheet_top(tab) - top).abs() < 0.5
    }

    tab.click("Clear")
  }
}

test "the sign follows the window's width, in a riddle as on the stage behind it" {
  set_time_limit(120s)
  arrangement = each("bee", "I heart ewe", teacups)
  earlier = open_unsized_link(arrangement, 1280)
  for button in ["Close", "Own words"] { earlier.click(button) }

  play(earlier, "bee bee")
  tab = open_unsized_link(arrangement, 1280)
  tab.click("Ask Robin")
  for width in [1280, 390, 1280] {
    tab.resize(width, 800)
    wait(1s)
    for place in ["dialog", ".stage"] { expect_sign_only_if_some_are_hidden(tab, place) }
  }
}
