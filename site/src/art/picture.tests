import random
import test_tabs { BoundingBox, BrowserTab, css, open_tab, wait }
import ../playing { open_own_words, open_sheet, open_unsized_link, play, text_of }

with test_tabs

// The left, top, right and bottom of a tile on the sheet, in screen pixels.
fn edges(tab: BrowserTab, label: Str) -> (F64, F64, F64, F64) {
  box = tab.bounding_box(css(".piece [data-tile={label}] .face"))
  (box.x, box.y, box.x + box.width, box.y + box.height)
}

test "the tiles are drawn where their positions say" {
  tab = open_own_words()
  play(tab, "A B in C D on E F under G H beside")
  (a, b) = (edges(tab, "A"), edges(tab, "B"))
  expect b.0 < a.0 and b.1 < a.1 and a.2 < b.2 and a.3 < b.3

  (c, d) = (edges(tab, "C"), edges(tab, "D"))
  expect b.2 < c.0 and c.0 == d.0 and 0.0 < d.1 - c.3 < 8.0

  (e, f) = (edges(tab, "E"), edges(tab, "F"))
  expect e.0 == f.0 and e.1 - f.3 > 20.0

  (g, h) = (edges(tab, "G"), edges(tab, "H"))
  expect g.1 == h.1 and 0.0 < h.0 - g.2 < 4.0
}

test "each tile shows its own letter" {
  tab = open_own_words()
  play(tab, "L T in")
  expect tab.attribute(css(".piece [data-tile=L] .letter"), "d") == "M14 0V100H92"
  expect tab.attribute(css(".piece [data-tile=T] .letter"), "d") == "M2 0H98M50 0V100"
}

// The pictures of the pieces in some part of the page, a row at a time.
fn rows_in(tab: BrowserTab, place: Str) -> List<List<BoundingBox>> {
  var rows = List<List<BoundingBox>>(), bottom = -1.0e9
  for box in tab.bounding_boxes(css("{place} .picture")) {
    if box.y >= bottom { rows.push([]) }
    rows[rows.size - 1].push(box)
    bottom = max(bottom, box.y + box.height)
  }

  rows
}

// Each row starts at one left edge, with an arrow in the space above it. There's no other arrow.
fn expect_one_line(tab: BrowserTab, place: Str) {
  rows = rows_in(tab, place)
  expect rows.all(row => (row[0].x - rows[0][0].x).abs() < 0.5)

  arrows = arrows_in(tab, place)
  expect arrows.size == rows.size - 1
  for at, arrow in arrows {
    expect rows[at].all(box => box.y + box.height <= arrow.y)
    expect rows[at + 1].all(box => arrow.y + arrow.height <= box.y)

    last = rows[at][rows[at].size - 1]
    expect arrow.x <= rows[at + 1][0].x + 0.5 and arrow.x + arrow.width >= last.x + last.width - 0.5
  }
}

// Arrows that lie on one another count once, and one that's above the top row is cut off.
fn arrows_in(tab: BrowserTab, place: Str) -> List<BoundingBox> {
  var arrows = List<BoundingBox>()
  if tab.count(css("{place} .turn")) == 0 { return arrows }

  top = tab.bounding_box(css("{place} .rows")).y
  for box in tab.bounding_boxes(css("{place} .turn")) {
    if box.y + box.height > top - 9.0 and not arrows.has(box) { arrows.push(box) }
  }

  arrows
}

test "a line that wraps on a phone goes on as writing does" {
  tab = open_own_words()
  tab.resize(390, 800)
  play(tab, "W I L L ewe M A R R Y M E")
  tab.click("Share")
  wait(1s)
  friend = open_unsized_link("W I L L ewe M A R R Y M E", 390)
  for (viewer, place) in [(tab, "#sheet"), (tab, "dialog"), (friend, "dialog")] {
    expect rows_in(viewer, place).size > 1
    expect_one_line(viewer, place)
  }

  friend.click("Ask Robin")
  expect text_of(friend, "dialog .reading, dialog .others b")
    == "“WILL EWE MARRY ME” | WILL YOU MARRY ME"
}

test "a last piece that drops to a second row doesn't sit under the middle of the first" {
  friend = open_unsized_link("(((S in G) in G) in S) P ring", 390)
  expect rows_in(friend, "dialog").map(row => row.size) == [2, 1]
  expect_one_line(friend, "dialog")
}

// These have different shapes, and any four of them can be read and are within the limits.
const shapes: List<Text> = [
  "A I",
  "hat",
  "(W in G)",
  "(moon over star)",
  "((A on A) beside sun)",
  "(((S in G) in G) in A)",
]

test "any arrangement is one line, in a window of any width" {
  set_time_limit(120s)
  var rng = random.new(each(1, 2, 3, 4))
  arrangement = List.filled_by(4, _ => shapes[rng.below(shapes.size)]).join(" ")
  (tab, friend) = (open_sheet(arrangement, 1280), open_unsized_link(arrangement, 1280))
  tab.click("Share")
  for width in [1280, 640 + rng.below(300), 400 + rng.below(240), 390, 320] {
    for (viewer, place) in [(tab, "#sheet"), (tab, "dialog"), (friend, "dialog")] {
      viewer.resize(width, 800)
      wait(1s)
      expect_one_line(viewer, place)
    }
  }
}

test "the known arrangement and the keepsake are each one line too" {
  tab = open_tab("/")
  tab.resize(390, 800)
  for button in ["Message 12", "Hint", "Show me"] { tab.click(button) }

  wait(1s)
  expect rows_in(tab, "dialog").size > 1
  expect_one_line(tab, "dialog")

  tab.click("Close")
  play(tab, "M A R R Y M E star under S S in P ring")
  tab.click("Ever after")
  wait(1s)
  expect rows_in(tab, ".entries").size > 1
  expect_one_line(tab, ".entries")
}
