import codec
import test_tabs { css, open_tab }
import ../playing { ask_for, laid, open_own_words, play, text_of }

with test_tabs

test "a friend opens the link, sees the tiles, and asks Robin" {
  tab = open_own_words()
  ask_for(tab, "I love you")
  play(tab, "I heart ewe")
  tab.click("Share")
  tab.click("Copy link")
  link = tab.value("Link")
  expect tab.copied() == link and tab.is_visible("Copied.")

  friend = open_tab("/?{link.cut('?').1 else ""}", browser: "phone")
  expect friend.count(css("dialog .tile")) == 3 and friend.count(css("dialog .reading")) == 0
  friend.click("Ask Robin")
  expect text_of(friend, "dialog .reading") == "“I LOVE YOU”"
  expect friend.texts(css("dialog .others b")) == ["I HEART EWE", "I HEART YOU", "I LOVE EWE"]

  friend.click("Play the game")
  friend.reload()
  expect friend.count(css("dialog")) == 0 and laid(friend).is_empty()
}

test "a link doesn't carry a typed message that its tiles don't say" {
  tab = open_own_words()
  ask_for(tab, "I love your sister")
  play(tab, "H I")
  tab.click("Share")
  expect tab.value("Link").cut('=').1 == codec.base64_url("H I:")
}

test "a link can't make Robin say what its tiles don't" {
  forged = codec.base64_url("ring:MARRY ME")
  tab = open_tab("/?riddle={forged}")
  tab.click("Ask Robin")
  expect text_of(tab, "dialog .reading") == "“RING”"
}

test "there's no link for gibberish, and a broken link is explained" {
  tab = open_tab("/?riddle=oops")
  expect tab.has_text(css("dialog"), "This link has lost some of its pieces.")
  tab.click("Close")
  for steps in ["", "Q"] {
    play(tab, steps)
    tab.click("Share")
    expect tab.has_text(css("dialog"), "Lay out something") and not tab.is_visible("Copy link")
    tab.click("Close")
  }
}
