import test_tabs { BrowserTab, css, wait }
import ./playing { laid, open_own_words, open_phone, open_sheet, play, text_of }

with test_tabs

// Presses on something, and carries it to a point that's measured from a piece's top left corner.
fn carry(tab: BrowserTab, from: Str, piece: Int, x: Int, y: Int) {
  tab.point_at(css(from), 10, 10)
  tab.pointer_down()
  tab.point_at(css("#piece-{piece}"), 30, 30)
  tab.point_at(css("#piece-{piece}"), F64(x), F64(y))
}

const tray_w = "[aria-label='Add W']"

test "a tile is dragged from the tray to each position" {
  tab = open_own_words()
  play(tab, "G")
  wait(1s)
  for (position, x, y) in [
    ("in", 40, 40), ("on", 40, -15), ("over", 40, -50), ("under", 40, 100), ("beside", -30, 40),
  ] {
    carry(tab, tray_w, 0, x, y)
    expect text_of(tab, ".zone.chosen") == position
    tab.pointer_up()
    expect laid(tab) == ["W {position} G"]
    tab.click("Undo")
  }
}

test "a piece is dragged along the line, into a group, and off the sheet" {
  tab = open_own_words()
  play(tab, "G L G on A")
  wait(1s)
  carry(tab, "#piece-2", 0, -150, 30)
  tab.pointer_up()
  expect laid(tab) == ["A", "G", "L on G"]
  carry(tab, "#piece-2", 1, 30, 30)
  tab.pointer_up()
  expect laid(tab) == ["A", "(L on G) in G"]
  carry(tab, "#piece-0", 1, 30, 400)
  expect tab.is_visible("Let go to remove")
  tab.pointer_up()
  expect laid(tab) == ["(L on G) in G"]
}

test "a tile that's carried back to the tray isn't bought" {
  tab = open_own_words()
  play(tab, "G")
  carry(tab, tray_w, 0, 30, 30)
  tab.point_at(css(tray_w), 10, 10)
  tab.pointer_up()
  expect laid(tab) == ["G"]
}

test "Escape gives up a drag" {
  tab = open_own_words()
  play(tab, "W G")
  carry(tab, "#piece-0", 1, 30, 30)
  expect tab.is_visible(css(".held"))
  tab.press("escape")
  expect not tab.is_visible(css(".held"))
  tab.pointer_up()
  expect laid(tab) == ["W", "G"]
}

test "a finger taps two tiles, and drags one into the other" {
  tab = open_phone("/", height: 844)
  tab.tap("Add W")
  tab.tap("Add G")
  wait(1s)
  tab.finger_down(css("#piece-0"), 30, 30)
  tab.finger_move(css("#piece-1"), 10, 30)
  tab.finger_move(css("#piece-1"), 30, 30)
  tab.finger_up()
  expect laid(tab) == ["W in G"]
}

test "a caret stands in the gap where the tile will land" {
  tab = open_own_words()
  play(tab, "A B")
  wait(1s)
  (first, second) = (tab.bounding_box(css("#piece-0")), tab.bounding_box(css("#piece-1")))
  carry(tab, tray_w, 0, 95, 30)
  expect first.x + first.width < tab.bounding_box(css(".caret")).x < second.x
  tab.point_at(css("#piece-1"), 200, 30)
  expect tab.bounding_box(css(".caret")).x > second.x + second.width
  tab.pointer_up()
  expect laid(tab) == ["A", "B", "W"]
}

test "a piece in a wrapped line stays put when the pointer slips on it" {
  tab = open_own_words()
  tab.resize(390, 844)
  play(tab, "M A R R Y M E S T A R S")
  wait(1s)
  before = laid(tab)
  expect tab.bounding_box(css("#piece-10")).y > tab.bounding_box(css("#piece-0")).y
  tab.point_at(css("#piece-10"), 10, 5)
  tab.pointer_down()
  tab.point_at(css("#piece-10"), 18, 8)
  expect tab.is_visible(css(".held"))
  tab.pointer_up()
  expect laid(tab) == before
}

test "a drop lands in the same places in each row of a wrapped line" {
  tab = open_sheet("A B C D E F G H I", 390)
  before = laid(tab)
  expect tab.bounding_box(css("#piece-7")).y > tab.bounding_box(css("#piece-6")).y

  // The arrow between the rows doesn't get in the way of the positions there.
  for (piece, x, y, position) in [(1, 17, 50, "under"), (8, 17, -18, "on"), (7, -8, 17, "beside")] {
    carry(tab, "#piece-3", piece, x, y)
    tab.pointer_up()
    expect laid(tab).has("D {position} {before[piece]}")
    tab.click("Undo")
    wait(1s)
  }

  tab.point_at(css("#piece-0"), 10, 10)
  tab.pointer_down()
  tab.point_at(css("#piece-8"), 200, 17)
  tab.pointer_up()
  expect laid(tab) == before[1..] + ["A"]
}
