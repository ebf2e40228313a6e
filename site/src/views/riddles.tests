import codec
import test_tabs { BrowserTab, css, open_tab, role }
import ../playing {
  accept_offer, ask_for, laid, open_own_words, open_phone, play, shared_code, taught, teach,
  text_of, unsized_link,
}
import ../rules/helpers { happy_yes }

with test_tabs

test "a friend opens the link, sees the tiles, and asks Robin" {
  tab = open_own_words()
  ask_for(tab, "I love you")
  play(tab, "I heart ewe")
  tab.click("Share")
  tab.click("Copy link")
  link = tab.value("Link")
  expect tab.copied() == link and tab.is_visible("Copied.")

  friend = open_tab("/?{link.cut('?').1 else ""}", browser: "friend")
  expect friend.count(css("dialog .tile")) == 3 and friend.count(css("dialog .reading")) == 0
  friend.click("Ask Robin")
  expect text_of(friend, "dialog .reading") == "“I LOVE YOU”"
  expect friend.texts(css("dialog .others b")) == ["I HEART EWE", "I HEART YOU", "I LOVE EWE"]

  friend.click("Play the game")
  friend.reload()
  expect friend.count(css("dialog")) == 0 and laid(friend).is_empty()
}

test "a link doesn't carry a typed message that its tiles don't say" {
  tab = open_own_words()
  ask_for(tab, "I love your sister")
  play(tab, "H I")
  tab.click("Share")
  expect carried_by(tab) == "H I:"
}

test "a link can't make Robin say what its tiles don't" {
  tab = open_tab(unsized_link("ring:MARRY ME"))
  tab.click("Ask Robin")
  expect text_of(tab, "dialog .reading") == "“RING”"
}

test "there's no link for gibberish, and a broken link is explained" {
  tab = open_tab("/?riddle=oops")
  expect tab.has_text(css("dialog"), "This link has lost some of its pieces.")
  tab.click("Close")
  for steps in ["", "Q"] {
    play(tab, steps)
    tab.click("Share")
    expect tab.has_text(css("dialog"), "Lay out something") and not tab.is_visible("Copy link")
    tab.click("Close")
  }
}

// All that the link holds, apart from its size.
fn carried_by(tab: BrowserTab) -> Text {
  (size, some(body)) = shared_code(tab).cut('.') else panic("the link has no size")
  expect size == "{body.size}"
  (codec.from_base64_exact(body, codec.base64_url_safe) else []).utf8_lossy()
}

test "a link carries just the taught words that it says, and teaches the friend nothing" {
  set_time_limit(120s)
  tab = open_own_words()
  for word in ["Simone", "Simon", "Tina"] { teach(tab, word) }
  ask_for(tab, "Be mine, Simone")
  play(tab, "bee M E in S I M E on")
  expect text_of(tab, "#tiles-left") == "0 of 7 tiles left"
  tab.click("Share")
  expect carried_by(tab) == "SIMONE;bee (M in E) S I (M on E):BE MINE SIMONE"

  friend = open_tab("/", browser: "friend")
  friend.click("Own words")
  teach(friend, "Sim")
  friend.visit("/?riddle={shared_code(tab)}")
  expect not friend.screen().contains("SIMONE")
  friend.click("Ask Robin")
  expect text_of(friend, "dialog .reading, dialog .others b")
    == "“BE MINE SIMONE” | BEE MINE SIMONE"
  expect text_of(friend, "dialog .answer") == happy_yes
  friend.click("Play the game")
  expect taught(friend) == "SIM"
}

test "an old link isn't read with the friend's own words" {
  friend = open_own_words()
  teach(friend, "Tina")
  friend.visit(unsized_link("(T in A):"))
  friend.click("Ask Robin")
  expect text_of(friend, "dialog .reading, dialog .others b") == "“TIN A”"

  friend.visit(unsized_link("AA;{"A ".repeat(14)}:"))
  expect friend.has_text(css("dialog"), "This link has lost some of its pieces.")
}

test "a link from the story carries no taught word" {
  tab = open_own_words()
  teach(tab, "Tina")
  tab.click("Message 1")
  play(tab, "T A in")
  tab.click("Share")
  expect carried_by(tab) == "(T in A):"
}

test "with no message, the sender chooses which reading is said first" {
  tab = open_own_words()
  play(tab, "W I L L ewe M A R R Y M E")
  for button in ["Share", "Copy link"] { tab.click(button) }
  expect tab.value(css("select")) == "WILL EWE MARRY ME"
  tab.type("Robin says this first", "WILL YOU MARRY ME")
  expect not tab.is_visible("Copied.")

  friend = open_tab("/?riddle={shared_code(tab)}", browser: "friend")
  friend.click("Ask Robin")
  expect text_of(friend, "dialog .reading") == "“WILL YOU MARRY ME”"
  expect text_of(friend, "dialog .others li") == "WILL EWE MARRY ME You'd have to ask the ewe."
}

test "the choice follows another tab's changes, and isn't offered with a message" {
  (tab, other) = (open_own_words(), open_own_words())
  play(tab, "bee")
  tab.click("Share")
  tab.type(css("select"), "BE")
  play(other, "M E")
  expect tab.value(css("select")) == "BEE ME" and carried_by(tab) == "bee M E:"

  ask_for(other, "be")
  play(other, "bee")
  expect tab.count(css("select")) == 0 and carried_by(tab) == "bee:BE"
}

const damaged = "This link has lost some of its pieces."

test "a link opens as it was sent, and is damaged with any number of characters missing" {
  set_time_limit(120s)
  (message, steps) = each(("WILL YOU MARRY ME", "W I L L ewe M A R R Y M E"), ("BEE", "bee"))
  tab = open_own_words()
  ask_for(tab, message)
  play(tab, steps)
  tab.click("Share")
  code = shared_code(tab)

  friend = open_tab("/?riddle={code}", browser: "friend")
  friend.click("Ask Robin")
  expect text_of(friend, "dialog .reading") == "“{message}”"
  for size in reverse 0..code.size {
    friend.visit("/?riddle={code[..size]}")
    expect friend.has_text(css("dialog"), damaged)
  }
}

test "a link with a taught word opens with its size or without, but not with a character more" {
  set_time_limit(120s)
  body = "VElOQTtiZWUgKE0gaW4gRSkgKFQgaW4gQSk6QkUgTUlORSBUSU5B"
  tab = open_own_words()
  ask_for(tab, "Be mine, Tina")
  tab.click(accept_offer)
  play(tab, "bee M E in T A in")
  tab.click("Share")
  expect shared_code(tab) == "52.{body}"

  friend = open_tab("/", browser: "friend")
  for code in ["52.{body}", body] {
    friend.visit("/?riddle={code}")
    friend.click("Ask Robin")
    expect text_of(friend, "dialog .reading") == "“BE MINE TINA”"
  }

  friend.visit("/?riddle=52.{body}A")
  expect friend.has_text(css("dialog"), damaged)
}

const already_sent = "/?riddle=VyBJIEwgTCBld2UgTSBBIFIgUiBZIE0gRTpXSUxMIFlPVSBNQVJSWSBNRQ"

test "a link that was already sent still opens, and is damaged without its last two characters" {
  tab = open_tab(already_sent)
  tab.click("Ask Robin")
  expect text_of(tab, "dialog .reading") == "“WILL YOU MARRY ME”"
  tab.visit(already_sent[..already_sent.size - 2])
  expect tab.has_text(css("dialog"), damaged)
}

// The point is measured from the dialog's top left corner.
fn tap_outside(tab: BrowserTab, x: F64 = 100.0, y: F64 = -10.0) {
  tab.finger_down(css("dialog"), x, y)
  tab.finger_up()
}

fn is_unread(tab: BrowserTab) -> Bool {
  tab.is_visible("Ask Robin") and tab.count(css("dialog .reading")) == 0
}

test "a riddle outlasts Space and a tap outside it, and Back brings it back unread" {
  tab = open_phone(already_sent)
  tab.press("space")
  expect is_unread(tab)
  tap_outside(tab)
  expect is_unread(tab)

  for button in ["Ask Robin", "Play the game"] { tab.tap(button) }
  expect tab.count(css("dialog")) == 0
  tab.back()
  expect is_unread(tab)
  tab.tap("Ask Robin")
  expect text_of(tab, "dialog .reading") == "“WILL YOU MARRY ME”"
}

test "only Close, Escape or Play the game puts a riddle away, and it's then one step Back" {
  set_time_limit(120s)
  way_out = each("Close", "escape", "Play the game")
  tab = open_phone("/?earlier")
  tab.visit(already_sent)
  for _ in 0..2 {
    for key in ["space", "a", "backspace", "1", "left", "ctrl+z"] { tab.press(key) }
    height = tab.bounding_box(css("dialog")).height
    for (x, y) in [(100.0, -10.0), (100.0, height + 10.0), (-4.0, 50.0), (2.0, 50.0)] {
      tap_outside(tab, x: x, y: y)
    }

    // Nor does leaving a dialog that's inside it.
    tab.tap(css("dialog .look button"))
    tab.press("escape")
    tab.tap(css("dialog .look button"))
    tab.finger_down(css("dialog dialog"), 100.0, -10.0)
    tab.finger_up()
    expect is_unread(tab) and tab.count(css("dialog")) == 1 and tab.address() == already_sent

    tab.tap("Ask Robin")
    tap_outside(tab)
    expect text_of(tab, "dialog .reading") == "“WILL YOU MARRY ME”"
    if way_out == "escape" { tab.press(way_out) } else { tab.tap(way_out) }
    expect tab.count(css("dialog")) == 0 and laid(tab).is_empty()
    tab.back()
    expect is_unread(tab)
  }

  // Keys alone make one step each time, too.
  for _ in 0..3 {
    tab.press("escape")
    expect tab.count(css("dialog")) == 0
    tab.back()
    expect is_unread(tab)
  }

  tab.back()
  expect tab.address() == "/?earlier"
}

test "Escape puts a riddle away wherever Tab or a click has left the focus" {
  set_time_limit(120s)
  tab = open_phone(already_sent)
  for tabs in 0..5 {
    for _ in 0..tabs { tab.press("tab") }
    if tabs == 0 {
      tab.point_at(css("dialog"), 100.0, -10.0)
      tab.pointer_down()
      tab.pointer_up()
    }

    expect is_unread(tab) and tab.count(role(:dialog)) == 1
    tab.press("escape")
    expect tab.count(css("dialog")) == 0
    tab.back()
  }
}

test "Escape puts away a riddle that Back has brought, and not the change behind it" {
  set_time_limit(120s)
  tab = open_tab(already_sent)
  for button in ["Close", "Own words"] { tab.click(button) }
  ask_for(tab, "Be mine")
  for button in ["Change message", "Add A"] { tab.click(button) }
  for tabs in 0..5 {
    tab.back()
    expect is_unread(tab)
    for _ in 0..tabs { tab.press("tab") }
    tab.press("escape")
    expect tab.count(css("dialog")) == 0 and tab.is_visible("Cancel") and laid(tab) == ["A"]
  }
}

test "the other dialogs close on a tap outside" {
  tab = open_phone("/?riddle=oops")
  tap_outside(tab)
  expect tab.count(css("dialog")) == 0
  for button in ["Own words", "Add A"] { tab.tap(button) }
  for button in ["Help", "Share", "Taught words", "Look closer"] {
    tab.tap(button)
    expect tab.count(css("dialog")) == 1
    tap_outside(tab)
    expect tab.count(css("dialog")) == 0
  }
}
