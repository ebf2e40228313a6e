import random
import test_tabs { BrowserTab, css, open_tab }
import ./playing { ask_for, forge_save, laid, open_own_words, play, saved_text, taught, text_of }

with test_tabs

fn prize(tab: BrowserTab, number: Int) -> Text? {
  tab.attribute(css("[aria-label='Message {number}']"), "data-prize")
}

test "the first message is spelled, and leads to the second" {
  tab = open_tab("/")
  expect text_of(tab, ".verdict") == "Spell 4 letters with 2 tiles."
  play(tab, "W G")
  expect tab.texts(css(".spelled")) == ["W"]
  expect not tab.is_visible("Next message") and prize(tab, 1) == "unsolved"

  play(tab, "in")
  expect tab.texts(css(".spelled")) == ["W", "I", "N", "G"]
  expect text_of(tab, ".reading") == "“WING”"
  expect text_of(tab, ".verdict") == "Said with 2 tiles. That's a golden heart!"
  expect prize(tab, 1) == "golden"

  tab.click("Next message")
  expect text_of(tab, ".eyebrow") == "Morning · 2 of 12"
  expect text_of(tab, "#tiles-left") == "3 of 3 tiles left"
  expect laid(tab).is_empty() and tab.is_disabled("Undo")
}

test "a tile beyond the allowance is refused" {
  tab = open_tab("/")
  play(tab, "W I N")
  expect laid(tab) == ["W", "I"]
  expect text_of(tab, ".refusal").starts_with("You can't afford another tile.")
  expect text_of(tab, "#tiles-left") == "0 of 2 tiles left"
}

test "the wrong word gets its own answer, and wins nothing" {
  tab = open_tab("/")
  play(tab, "S G in")
  expect text_of(tab, ".reading") == "“SING”"
  expect text_of(tab, ".answer") == "“Sing”! Careful. Once I start, I go on until dawn."
  expect prize(tab, 1) == "unsolved" and not tab.is_visible("Next message")
}

test "a reading from the bottom up counts too" {
  tab = open_tab("/")
  tab.click("Message 3")
  play(tab, "C cup L under")
  expect text_of(tab, ".reading") == "“CLOVER TEA”"
  expect tab.texts(css(".others b")) == ["CLOVER CUP"]
  expect prize(tab, 3) == "golden"
}

test "a dearer solution wins a heart, and a cheaper one turns it to gold for good" {
  tab = open_tab("/")
  tab.click("Message 7")
  play(tab, "S O N ear")
  expect text_of(tab, ".verdict") == "Said with 4 tiles! A golden heart takes 2."
  expect prize(tab, 7) == "heart"
  tab.click("Clear")
  play(tab, "S ear on")
  expect prize(tab, 7) == "golden"
  tab.click("Clear")
  play(tab, "S O N ear")
  expect prize(tab, 7) == "golden"
}

test "each scene keeps its own draft, through a reload" {
  tab = open_tab("/")
  play(tab, "W G in")
  tab.click("Message 2")
  play(tab, "H E on Y")
  tab.click("Undo")
  tab.reload()
  expect laid(tab) == ["H on E"] and text_of(tab, ".eyebrow") == "Morning · 2 of 12"
  expect prize(tab, 1) == "golden" and prize(tab, 2) == "golden"
  tab.click("Message 1")
  expect laid(tab) == ["W in G"]
}

test "two tabs play different scenes at once, and both wins are kept" {
  (first, second) = (open_tab("/"), open_tab("/"))
  second.click("Message 2")
  play(first, "W G")
  play(second, "H E on")
  play(first, "in")
  play(second, "Y")
  expect laid(first) == ["W in G"] and laid(second) == ["H on E", "Y"]
  for tab in [first, second] {
    expect prize(tab, 1) == "golden" and prize(tab, 2) == "golden"
  }
}

test "a dearer solution in another tab doesn't take a golden heart away" {
  (first, second) = (open_tab("/"), open_tab("/"))
  for tab in [first, second] { tab.click("Message 7") }
  play(first, "S ear on")
  second.click("Clear")
  play(second, "S O N ear")
  expect text_of(second, ".verdict") == "Said with 4 tiles! A golden heart takes 2."
  for tab in [first, second] {
    tab.reload()
    expect prize(tab, 7) == "golden"
  }
}

test "a tab that was left open doesn't erase what was laid in another" {
  (busy, idle) = (open_own_words(), open_own_words())
  play(busy, "I heart ewe")
  idle.press("ctrl+z")
  play(idle, "ring")
  busy.reload()
  expect laid(busy) == ["I", "heart", "ewe", "ring"]
}

test "a tab that was left open shows the message that was typed in another" {
  (busy, idle) = (open_own_words(), open_own_words())
  ask_for(busy, "be mine")
  play(busy, "bee M")
  expect text_of(idle, ".message") == "BE MINE" and laid(idle) == ["bee", "M"]
}

test "a tab keeps its history while another plays a different scene" {
  (first, second) = (open_own_words(), open_tab("/"))
  play(first, "A B")
  second.click("Message 1")
  play(second, "W G in")
  first.click("Undo")
  expect laid(first) == ["A"]
}

test "a message from another tab starts afresh, even if its sheet looks the same" {
  tab = open_own_words()
  ask_for(tab, "wine")
  play(tab, "W")
  for button in ["Clear", "Hint"] { tab.click(button) }

  forge_save(tab, `{"own_message": "SONG"}`)
  expect text_of(tab, ".message") == "SONG"
  expect tab.is_disabled("Undo") and tab.is_visible("Hint")
}

test "a tab that can't save keeps its sheet when another tab saves" {
  (full, other) = (open_tab("/"), open_tab("/"))
  full.set_storage_full(true)
  play(full, "W G in")
  other.set_storage_full(false)
  other.click("Message 2")
  play(other, "H")
  expect saved_text(other).contains("HONEY")
  expect laid(full) == ["W in G"]
}

type Step = lay | remove | undo | redo | change_scene | new_message | reload

fn take_step(tab: BrowserTab, step: Step, letter: Str) {
  match step {
    :lay => tab.press(letter)
    :remove => tab.press("backspace")
    :undo => tab.press("ctrl+z")
    :redo => tab.press("ctrl+shift+z")
    :change_scene => tab.click(if is_in_story(tab) { "Own words" } else { "Message 2" })
    :new_message if is_in_story(tab) => {}
    :new_message if tab.is_visible("New message") => tab.click("New message")
    :new_message => ask_for(tab, if letter == "a" { "be mine" } else { "wine" })
    :reload => tab.reload()
  }
}

fn is_in_story(tab: BrowserTab) -> Bool { text_of(tab, ".eyebrow") != "Your own words" }

// Which sheet a tab is showing.
fn sheet_of(tab: BrowserTab) -> Text { text_of(tab, ".eyebrow, .message") }

test "two tabs both show what was last laid on a sheet, and neither undoes the other's work" {
  set_time_limit(180s)
  var rng = random.new(each(1, 2, 3))
  tabs = [open_own_words(), open_own_words()]

  // What's on each sheet, and which tab put it there.
  var sheets = Map<Text, (List<Text>, Int)>()
  for _ in 0..80 {
    (at, step) = (rng.below(2), Step.all[rng.below(Step.all.size)])
    (earlier, author) = sheets.get(sheet_of(tabs[at])) else ([], at)
    take_step(tabs[at], step, ["a", "b"][at])
    if step is :lay | :remove | :undo | :redo and laid(tabs[at]) != earlier {
      expect author == at or step is :lay | :remove
      sheets[sheet_of(tabs[at])] = (laid(tabs[at]), at)
    }

    for tab in tabs { expect laid(tab) == (sheets.get(sheet_of(tab))?.0 else []) }
    if not tabs.any(is_in_story) { expect sheet_of(tabs[0]) == sheet_of(tabs[1]) }
  }
}

test "a saved game opens with its message, its words, each of its sheets and its heart" {
  tab = open_tab("/")
  forge_save(
    tab,
    `{"scene":null,"own_message":"TINA I'M YOURS","drafts":{"story:WING":"(W in G)","own:":"A","own:TINA I'M YOURS":"(T in A)"},"best":{"WING":"(W in G)"},"taught":["TINA","I'M"]}`,
  )
  tab.reload()
  expect text_of(tab, ".message") == "TINA I'M YOURS" and laid(tab) == ["T in A"]
  expect taught(tab) == "I'M | TINA"
  tab.click("New message")
  expect laid(tab) == ["A"]
  tab.click("Message 1")
  expect laid(tab) == ["W in G"] and prize(tab, 1) == "golden"
}

test "a heart that's written into the saved text has to be a solution" {
  tab = open_tab("/")
  forge_save(tab, `{"best": {"WING": "W I N G", "HONEY": "(W in G)", "SO NEAR": "S O N ear"}}`)
  tab.reload()
  expect [1, 2, 7].map(number => prize(tab, number) else "") == ["unsolved", "unsolved", "heart"]
}

test "saved progress that makes no sense doesn't stop the page" {
  for text in [
    "nonsense",
    `{"scene": 99, "drafts": {"story:MARRY ME UNDER STARS IN SPRING": "(("}}`,
  ] {
    tab = open_tab("/")
    forge_save(tab, text)
    tab.reload()
    play(tab, "M")
    expect laid(tab) == ["M"]
    tab.close()
  }
}
