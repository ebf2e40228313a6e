import test_tabs { BrowserTab, css }
import ../playing { open_own_words, play }

with test_tabs

// The left, top, right and bottom of a tile on the sheet, in screen pixels.
fn edges(tab: BrowserTab, label: Str) -> (F64, F64, F64, F64) {
  box = tab.bounding_box(css(".piece [data-tile={label}] .face"))
  (box.x, box.y, box.x + box.width, box.y + box.height)
}

test "the tiles are drawn where their positions say" {
  tab = open_own_words()
  play(tab, "A B in C D on E F under G H beside")
  (a, b) = (edges(tab, "A"), edges(tab, "B"))
  expect b.0 < a.0 and b.1 < a.1 and a.2 < b.2 and a.3 < b.3

  (c, d) = (edges(tab, "C"), edges(tab, "D"))
  expect b.2 < c.0 and c.0 == d.0 and 0.0 < d.1 - c.3 < 8.0

  (e, f) = (edges(tab, "E"), edges(tab, "F"))
  expect e.0 == f.0 and e.1 - f.3 > 20.0

  (g, h) = (edges(tab, "G"), edges(tab, "H"))
  expect g.1 == h.1 and 0.0 < h.0 - g.2 < 4.0
}

test "each tile shows its own letter" {
  tab = open_own_words()
  play(tab, "L T in")
  expect tab.attribute(css(".piece [data-tile=L] .letter"), "d") == "M14 0V100H92"
  expect tab.attribute(css(".piece [data-tile=T] .letter"), "d") == "M2 0H98M50 0V100"
}
