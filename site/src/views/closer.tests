import random
import test_tabs { BoundingBox, BrowserTab, css, open_tab, wait }
import ../playing {
  laid, open_own_words, open_phone, open_sheet, open_unsized_link, play, saved_text, text_of,
}
import ../rules/board { Board }
import ../rules/pieces { Position, join }
import ../rules/tiles { all_tiles }

with test_tabs

const frame = css(".lens .zoomable-frame")
const spring = "(((S in G) in G) in S) P ring"

// Each tile's face, with a host before its guest.
fn faces(tab: BrowserTab) -> List<BoundingBox> { tab.bounding_boxes(css(".lens .face")) }

fn is_within(inner: BoundingBox, outer: BoundingBox) -> Bool {
  outer.x <= inner.x
    and inner.x + inner.width <= outer.x + outer.width
    and outer.y <= inner.y
    and inner.y + inner.height <= outer.y + outer.height
}

fn is_legible(tab: BrowserTab, face: BoundingBox) -> Bool {
  face.width >= 24.0 and is_within(face, tab.bounding_box(frame))
}

fn press(tab: BrowserTab, key: Str) {
  tab.press(key)
  wait(400ms)
}

// Zooms out from a tile that's too large for the frame, and then steers to it with the arrow keys.
fn steer_to(tab: BrowserTab, index: Int) {
  window = tab.bounding_box(frame)
  for _ in 0..60 {
    face = faces(tab)[index]
    key = if face.width > 0.6 * min(window.width, window.height) {
      "-"
    } else if face.x < window.x {
      "left"
    } else if face.x + face.width > window.x + window.width {
      "right"
    } else if face.y < window.y {
      "up"
    } else if face.y + face.height > window.y + window.height {
      "down"
    } else {
      return
    }

    press(tab, key)
  }
}

test "each tile of a tall stack in three Gs can be seen, and Undo is as it was" {
  set_time_limit(120s)
  width = each(1280, 390)
  tab = open_own_words()
  tab.resize(width, 800)
  play(tab, "A B over C over D over E over F over H over J over K over G in G in G in")
  expect text_of(tab, "#tiles-left") == "4 of 16 tiles left" and laid(tab).size == 1
  tab.click("Look closer")
  wait(1s)
  expect is_within(tab.bounding_box(frame), BoundingBox {
    x: 0.0,
    y: 0.0,
    width: F64(width),
    height: 800.0,
  })

  // The stack comes first, from the top down, and then the Gs from the inside out.
  for index in [3, 4, 5, 6, 7, 8, 9, 10, 11, 2, 1, 0] {
    steer_to(tab, index)
    expect is_legible(tab, faces(tab)[index])
  }

  seen = faces(tab)
  expect seen[3..].all(face => is_within(face, seen[2])) and seen[3].y < seen[11].y
  tab.click("Close")
  tab.click("Undo")
  expect laid(tab).size == 2 and laid(tab)[1] == "G"
}

test "a small group's outline goes round its tiles, and isn't hidden behind them" {
  tab = open_sheet("(((((A on B) on C) in G) in G) in G)", 1280)
  tab.click("Look closer")
  wait(1s)
  (outline, seen) = (tab.bounding_box(css(".lens .outline")), faces(tab))
  expect is_within(seen[3], outline) and is_within(seen[4], outline)
  expect not outline.overlaps(seen[5])
}

test "a friend looks closer by keyboard alone, and is given no reading" {
  tab = open_unsized_link(spring, 390)
  for key in ["tab", "enter"] { press(tab, key) }

  expect tab.bounding_box(css(".lens .tile:not(.host)[data-tile=S] .face")) == faces(tab)[3]
  expect is_legible(tab, faces(tab)[3])
  steer_to(tab, 5)
  expect is_legible(tab, faces(tab)[5])
  expect tab.count(css(".reading, .others")) == 0 and not tab.screen().contains("SPRING")

  // Escape leaves the closer look, and not the riddle.
  press(tab, "escape")
  expect tab.count(css(".lens")) == 0 and tab.is_focused(css("dialog .look button"))
  for key in ["tab", "enter"] { press(tab, key) }

  expect text_of(tab, "dialog .reading, dialog .others b")
    == "“SINGING IN SPRING” | SIN GIN GIN SPRING | SING IN GIN SPRING"
}

test "a mouse or a finger moves the picture, and its buttons zoom it" {
  is_touch = each(false, true)
  tab = if is_touch { open_phone("/") } else { open_tab("/") }
  tab.resize(390, 800)
  tab.click("Own words")
  expect tab.is_disabled("Look closer")
  play(tab, "S G in G in S in P ring")
  if is_touch { tab.tap("Look closer") } else { tab.click("Look closer") }
  wait(1s)

  before = faces(tab)[3]
  if is_touch {
    tab.finger_down(frame, 250, 100)
    for x in [200.0, 150.0] { tab.finger_move(frame, x, 100) }
    wait(1s)
    tab.finger_up()
    tab.tap("Zoom in")
  } else {
    tab.point_at(frame, 250, 100)
    tab.pointer_down()
    for x in [200.0, 150.0] { tab.point_at(frame, x, 100) }
    wait(1s)
    tab.pointer_up()
    tab.click("Zoom in")
  }

  wait(1s)
  after = faces(tab)[3]
  expect after.x < before.x - 100.0 and (after.width - 2.0 * before.width).abs() < 1.0
}

// The hardest to see are a tall group that's as deep as can be, and one that's in a long line.
fn awkward_line(seed: Int) -> List<Piece> {
  var rng = random.new(seed), board = Board.empty(16)
  for _ in 0..40 {
    tile = Piece.single(all_tiles[rng.below(26)])
    is_late = board.tiles_used() >= 4 + seed % 6
    position = Position.all[if is_late { 0 } else { rng.below(Position.all.size) }]
    next = match board.line.last() {
      some(last) if rng.below(6) > 0 =>
        board.line[..board.line.size - 1] + [join(last, position, tile)]
      else => board.line + [tile]
    }

    board = Board.of(next, 16) catch _ { continue }
  }

  board.line
}

test "the look begins with every tile wide enough, and the smallest in sight" {
  set_time_limit(120s)
  line = awkward_line(each(0..6))
  for width in [1280, 390] {
    tab = open_unsized_link(notation.write(line), width)
    tab.click(css("dialog .look button"))
    wait(1s)
    seen = faces(tab)
    narrowest = seen.map(face => face.width).min() else 0.0
    expect seen.size == pieces.tile_count(line) and narrowest >= 24.0
    expect seen.any(face => face.width < narrowest + 0.1 and is_legible(tab, face))
    tab.close()
  }
}

test "no key or button changes anything while the player looks closer" {
  set_time_limit(120s)
  tab = open_own_words()
  play(tab, "S G in G in A B")
  tab.click("Undo")
  saved = saved_text(tab)
  tab.click("Look closer")

  // Each button has been pressed until it can do no more by the time that the keys are tried.
  for target in [frame, "Zoom in", "Zoom out", css(".panel h2")] {
    for _ in 0..6 {
      if not tab.is_disabled(target) { tab.click(target) }
      wait(400ms)
    }

    for key in "w 0 1 backspace left shift+left ctrl+z ctrl+shift+z +".words() { tab.press(key) }
  }

  tab.click("Close")
  expect laid(tab) == ["(S in G) in G", "A"] and saved_text(tab) == saved
  expect tab.attribute(css("#piece-1"), "aria-pressed") == "true"
  tab.click("Redo")
  expect laid(tab) == ["(S in G) in G", "A", "B"] and tab.is_disabled("Redo")
  for _ in 0..7 { tab.click("Undo") }

  expect laid(tab).is_empty() and tab.is_disabled("Undo")
}

test "the look follows what another tab does to the sheet" {
  (looking, busy) = (open_sheet("A", 1280), open_sheet("A", 1280))
  looking.click("Look closer")
  play(busy, "B")
  expect faces(looking).size == 2
  busy.click("Clear")
  expect looking.has_text(css("dialog"), "The sheet is empty now.")
}
