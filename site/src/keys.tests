import test_tabs { BrowserTab, css }
import ./playing { laid, open_own_words, play, text_of }

with test_tabs

fn press_all(tab: BrowserTab, keys: Str) {
  for key in keys.words() { tab.press(key) }
}

test "the digits group pieces, in the order of the buttons" {
  tab = open_own_words()
  press_all(tab, "a b 1 c d 2 e f 3 g h 4 i j 5")
  expect laid(tab) == ["A in B", "C on D", "E over F", "G under H", "I beside J"]
}

test "the other keys select, move, ungroup, remove and undo" {
  tab = open_own_words()
  press_all(tab, "a b c 2 left shift+right")
  expect laid(tab) == ["B on C", "A"]
  press_all(tab, "left 0 shift+left right backspace")
  expect laid(tab) == ["C", "A"]
  press_all(tab, "ctrl+z ctrl+z ctrl+shift+z")
  expect laid(tab) == ["C", "B", "A"]
}

test "keys that have nothing to work on do nothing" {
  tab = open_own_words()
  press_all(tab, "backspace 0 1 left right shift+left shift+right ctrl+z ctrl+a alt+b tab")
  expect laid(tab).is_empty() and text_of(tab, ".refusal") == "" and tab.is_disabled("Undo")
}

test "a key that changes the line during a drag ends the drag" {
  tab = open_own_words()
  play(tab, "A B C")
  tab.point_at(css("#piece-1"), 10, 10)
  tab.pointer_down()
  tab.point_at(css("#piece-2"), 30, 30)
  expect tab.is_visible(css(".held"))
  tab.press("backspace")
  expect not tab.is_visible(css(".held"))
  tab.pointer_up()
  expect laid(tab) == ["A", "B"]
}
