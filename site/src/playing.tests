// What the page tests do and look at.
import json
import test_tabs { BrowserTab, css, open_blank_tab, open_tab, wait }
import ./rules/helpers { unsized_code }

pub fn open_own_words() -> BrowserTab {
  tab = open_tab("/")
  tab.click("Own words")
  tab
}

pub fn open_phone(address: Str, width: Int = 390, height: Int = 800) -> BrowserTab {
  tab = open_blank_tab()
  tab.add_touch_screen()
  tab.resize(width, height)
  tab.visit(address)
  tab
}

pub fn ask_for(tab: BrowserTab, message: Str) {
  tab.type("A message of your own", message)
  tab.click("Make a puzzle")
}

pub fn change_to(tab: BrowserTab, message: Str) {
  tab.click("Change message")
  ask_for(tab, message)
}

pub const accept_offer = "Teach her and make the puzzle"

// Presses a button for each word: a position's, or else a tile's, as in "W G in".
pub fn play(tab: BrowserTab, steps: Str) {
  for step in steps.words() { tab.click(button_for(step)) }
}

pub fn button_for(step: Str) -> Text {
  if step is "in" | "on" | "over" | "under" | "beside" { step } else { "Add {step}" }
}

// The pieces on the sheet, from left to right.
pub fn laid(tab: BrowserTab) -> List<Text> {
  count = tab.count(css(".piece"))
  List.filled_by(count, i => tab.attribute(css("#piece-{i}"), "aria-label") else "")
}

pub fn text_of(tab: BrowserTab, selector: Str) -> Text { tab.texts(css(selector)).join(" | ") }

// The code in Share's link.
pub fn shared_code(tab: BrowserTab) -> Text { tab.value("Link").cut('=').1 else "" }

// The address of a link of the older kind, which has no size at its front.
pub fn unsized_link(contents: Str) -> Text { "/?riddle={unsized_code(contents)}" }

// A friend's tab, in a window of this width, on such a link to this arrangement.
pub fn open_unsized_link(arrangement: Str, width: Int) -> BrowserTab {
  tab = open_blank_tab(browser: "friend")
  tab.resize(width, 800)
  tab.visit(unsized_link("{arrangement}:"))
  wait(1s)
  tab
}

// This is written out again, so that a test fails if the page looks for saved games elsewhere.
const storage_key = "proposal-in-pieces"

pub fn saved_text(tab: BrowserTab) -> Text {
  tab.stored(:local, storage_key) else panic("nothing is saved")
}

// Replaces all that's saved, as another tab would. The page isn't told unless it `is_heard`.
pub fn forge_save(tab: BrowserTab, text: Str, is_heard: Bool = true) {
  tab.store(:local, storage_key, text, is_heard: is_heard)
}

// The saved text of a game that's in Own words, with no message.
pub fn own_words_save(arrangement: Str, words: [Text] = []) -> Text {
  drafts = "\{\"own:\": \"{arrangement}\"}"
  "\{\"scene\": null, \"drafts\": {drafts}, \"taught\": {json.encode(words)}}"
}

// Own words with no message, in a window of this width, with this arrangement already laid.
pub fn open_sheet(arrangement: Str, width: Int) -> BrowserTab {
  tab = open_blank_tab()
  tab.resize(width, 800)
  tab.visit("/")
  forge_save(tab, own_words_save(arrangement))
  tab.reload()
  wait(1s)
  tab
}

// Teaches a word in the list, and returns the notice, which is empty if all went well.
pub fn teach(tab: BrowserTab, word: Str) -> ignorable Text {
  tab.click("Taught words")
  tab.type("A word to teach", word)
  tab.click("Teach")
  close_with(tab, "dialog .problem")
}

pub fn forget(tab: BrowserTab, word: Str) -> ignorable Text {
  tab.click("Taught words")
  tab.click("Forget {word}")
  close_with(tab, "dialog .problem")
}

pub fn taught(tab: BrowserTab) -> Text {
  tab.click("Taught words")
  close_with(tab, ".taught span")
}

fn close_with(tab: BrowserTab, selector: Str) -> Text {
  text = text_of(tab, selector)
  tab.click("Close")
  text
}
