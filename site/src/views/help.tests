import test_tabs { css, open_tab }
import ../playing { laid, text_of }

with test_tabs

test "the help shows how each example is read" {
  tab = open_tab("/")
  tab.click("Help")
  expect tab.texts(css("figcaption span")) == [
    "WING",
    "SONG",
    "MOON OVER STAR",
    "STAR UNDER MOON",
    "ANT BESIDE HAT",
    "HAT BESIDE ANT",
    "SINGING",
  ]
  tab.press("w")
  tab.click("Close")
  expect laid(tab).is_empty()
}

test "the vocabulary can be searched" {
  tab = open_tab("/")
  tab.click("Help")
  tab.click(css("details:last-of-type summary"))
  tab.type("Words that contain", " thunder")
  expect text_of(tab, ".words") == "THUNDER THUNDERS"
  tab.type("Words that contain", "zz")
  expect text_of(tab, ".words") == "Robin knows none."
}

test "the help explains teaching, with its limits" {
  tab = open_tab("/")
  tab.click("Help")
  tab.click(css("details:first-of-type summary"))
  for words in ["It holds 50", "2 to 20 letters", "which reading is said first"] {
    expect tab.has_text(css(".teaching"), words)
  }
}

test "the help mentions Change message" {
  tab = open_tab("/")
  tab.click("Help")
  expect tab.has_text(css("dialog"), "Change message lets you edit your message")
}
