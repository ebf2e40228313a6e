import test_tabs { BrowserTab, css, open_tab }
import ../playing { ask_for, laid, open_own_words, play, text_of }

with test_tabs

test "a hint marks what's hidden, and then an arrangement is shown" {
  tab = open_tab("/")
  tab.click("Message 9")
  expect tab.count(css("[data-hint]")) == 0
  tab.click("Hint")
  expect tab.texts(css(".message [data-hint=position]")).join("") == "ON"
  expect tab.texts(css(".message [data-hint=drawing]")).join("") == "ANTYOU"

  tab.click("Show me")
  expect text_of(tab, ".recipe") == "I W (ant on L) Y ewe"
  expect tab.count(css("dialog .tile")) == 6
  tab.click("Close")
  expect laid(tab).is_empty()

  tab.click("Message 10")
  expect tab.count(css("[data-hint]")) == 0 and tab.is_visible("Hint")
}

fn shown_arrangement(tab: BrowserTab) -> Text {
  for button in ["Hint", "Show me"] { tab.click(button) }
  text_of(tab, ".recipe")
}

test "Show me takes the first position that it can, and then groups from the left" {
  (message, shown) = each(("Shining", "S (H in I) N G"), ("Longing", "((L on G) in G)"))
  tab = open_own_words()
  ask_for(tab, message)
  expect shown_arrangement(tab) == shown
}

test "Show me groups from the left in the story too" {
  tab = open_tab("/")
  tab.click("Message 10")
  expect shown_arrangement(tab) == "ewe R ((S on G) in M) Y heart"
}

test "Show me gives a shallower arrangement when the first would be too deep" {
  (message, shown) = each(
    ("Singing in winter", "S I N (((G in G) in W) in T) E R"),
    ("Singing in longing", "((((S in G) in G) in L) on (G in G))"),
  )
  tab = open_own_words()
  ask_for(tab, message)
  expect shown_arrangement(tab) == shown
}

test "letters light up across words, for as far as they're right" {
  tab = open_tab("/")
  tab.click("Message 5")
  play(tab, "S I T M beside Y")
  expect tab.texts(css(".spelled")).join("") == "SITBESIDEM"
}
