import test_tabs { BrowserTab, css }
import ./playing { ask_for, laid, open_own_words, play, text_of }

with test_tabs

fn press_all(tab: BrowserTab, keys: Str) {
  for key in keys.words() { tab.press(key) }
}

test "the digits group pieces, in the order of the buttons" {
  tab = open_own_words()
  press_all(tab, "a b 1 c d 2 e f 3 g h 4 i j 5")
  expect laid(tab) == ["A in B", "C on D", "E over F", "G under H", "I beside J"]
}

test "the other keys select, move, ungroup, remove and undo" {
  tab = open_own_words()
  press_all(tab, "a b c 2 left shift+right")
  expect laid(tab) == ["B on C", "A"]
  press_all(tab, "left 0 shift+left right backspace")
  expect laid(tab) == ["C", "A"]
  press_all(tab, "ctrl+z ctrl+z ctrl+shift+z")
  expect laid(tab) == ["C", "B", "A"]
}

test "keys that have nothing to work on do nothing" {
  tab = open_own_words()
  press_all(tab, "backspace 0 1 left right shift+left shift+right ctrl+z ctrl+a alt+b tab")
  expect laid(tab).is_empty() and text_of(tab, ".refusal") == "" and tab.is_disabled("Undo")
}

test "a key that changes the line during a drag ends the drag" {
  tab = open_own_words()
  play(tab, "A B C")
  tab.point_at(css("#piece-1"), 10, 10)
  tab.pointer_down()
  tab.point_at(css("#piece-2"), 30, 30)
  expect tab.is_visible(css(".held"))
  tab.press("backspace")
  expect not tab.is_visible(css(".held"))
  tab.pointer_up()
  expect laid(tab) == ["A", "B"]
}

fn type_out(tab: BrowserTab, text: Str) {
  for char in text.chars {
    tab.press(if char == ' ' { "space" } else { "{char}" })
  }
}

test "the spaces in a message don't lay the tile that was clicked" {
  tab = open_own_words()
  ask_for(tab, "Will you marry me")
  type_out(tab, "will")
  play(tab, "ewe")
  type_out(tab, " marry me")
  expect laid(tab).join(" ") == "W I L L ewe M A R R Y M E"
  expect text_of(tab, ".verdict") == "Said with 12 tiles. That's a golden heart!"
}

test "a space opens neither Show me nor Help" {
  tab = open_own_words()
  for button in ["Message 5", "Hint"] { tab.click(button) }
  type_out(tab, "sit ")
  expect laid(tab) == ["S", "I", "T"] and tab.count(css("dialog")) == 0

  for button in ["Help", "Close"] { tab.click(button) }
  type_out(tab, "be ")
  expect tab.count(css("dialog")) == 0
}

fn tab_to(tab: BrowserTab, target: Str) {
  for _ in 0..100 {
    tab.press("tab")
    if tab.is_focused(target) { return }
  }

  panic("Tab doesn't reach {target}")
}

test "Space presses a button that Tab has reached, until a tile is typed" {
  tab = open_own_words()
  tab_to(tab, "Add B")
  press_all(tab, "space space enter")
  expect laid(tab) == ["B", "B", "B"]
  type_out(tab, "a ")
  expect laid(tab) == ["B", "B", "B", "A"]
}

// The names of the buttons that Tab goes round, in the page or in the dialog that's open.
fn buttons_in_reach(tab: BrowserTab) -> List<Text> {
  focused = css("button:focus, summary:focus")
  var names = List<Text>()
  for _ in 0..100 {
    tab.press("tab")
    if tab.count(focused) == 0 { continue }
    if names.has(tab.name_of(focused)) { break }

    names.push(tab.name_of(focused))
  }

  names
}

type Interruption = click | tap | letter

test "after a click, a tap or a letter, Space presses no button anywhere until the next Tab" {
  set_time_limit(180s)
  (opener, last_button) = each(
    ("Change message", "Cancel"),
    ("Help", "Close"),
    ("Share", "Close"),
    ("Taught words", "Close"),
    ("Look closer", "Close"),
  )
  tab = open_own_words()
  ask_for(tab, "Be mine forever")
  play(tab, "bee M E")
  tab.click(opener)
  buttons = buttons_in_reach(tab)
  title = css(if last_button == "Close" { "dialog h2" } else { "h1" })

  for interruption in Interruption.all {
    tab.press("tab")
    match interruption {
      :click => tab.click(title)
      :tap => tab.tap(title)
      :letter => tab.press_in(last_button, "q")
    }

    before = tab.screen()
    for button in buttons {
      tab.press_in(button, "space")
      expect tab.screen() == before
    }
  }

  tab_to(tab, last_button)
  tab.press("space")
  expect not tab.is_visible(last_button)
}
