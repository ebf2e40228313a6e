import test_tabs { css, open_tab }
import ../playing { laid, play, text_of }

with test_tabs

test "a hint marks what's hidden, and then an arrangement is shown" {
  tab = open_tab("/")
  tab.click("Message 9")
  expect tab.count(css("[data-hint]")) == 0
  tab.click("Hint")
  expect tab.texts(css(".message [data-hint=position]")).join("") == "ON"
  expect tab.texts(css(".message [data-hint=drawing]")).join("") == "ANTYOU"

  tab.click("Show me")
  expect text_of(tab, ".recipe") == "I W (ant on L) Y ewe"
  expect tab.count(css("dialog .tile")) == 6
  tab.click("Close")
  expect laid(tab).is_empty()

  tab.click("Message 10")
  expect tab.count(css("[data-hint]")) == 0 and tab.is_visible("Hint")
}

test "letters light up across words, for as far as they're right" {
  tab = open_tab("/")
  tab.click("Message 5")
  play(tab, "S I T M beside Y")
  expect tab.texts(css(".spelled")).join("") == "SITBESIDEM"
}
