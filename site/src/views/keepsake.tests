import test_tabs { css, open_tab }
import ../playing { play, text_of }

with test_tabs

// Each message, and the buttons that spell it. The seventh takes two tiles more than it has to.
const walkthrough: List<(Text, Text)> = [
  ("WING", "W G in"),
  ("HONEY", "H E on Y"),
  ("CLOVER TEA", "C L cup over"),
  ("THUNDER IS NEAR", "T H I under S N ear"),
  ("SIT BESIDE ME", "S I T M beside E"),
  ("KEEP SINGING", "K E E P S G in G in"),
  ("SO NEAR", "S O N ear"),
  ("DINE BESIDE ME", "D E in M beside E"),
  ("I WANT ONLY YOU", "I W ant L on Y ewe"),
  ("YOUR SONG IN MY HEART", "ewe R S G on M in Y heart"),
  ("LOVE REMAINS", "L E over M A S in"),
  ("MARRY ME UNDER STARS IN SPRING", "M A R R Y M E star under S S in P ring"),
]

test "the whole story can be played, and the keepsake adds it up" {
  set_time_limit(180s)
  tab = open_tab("/")
  for at, (message, steps) in walkthrough {
    if at > 0 { tab.click("Next message") }
    expect tab.count(css(".celebration")) == 0
    play(tab, steps)
    expect text_of(tab, ".reading") == "“{message}”" and tab.count(css(".celebration")) == 1
  }

  expect text_of(tab, ".answer").starts_with("Yes!") and not tab.is_visible("Next message")
  tab.click("Ever after")
  expect text_of(tab, ".totals")
    == "You spelled 136 letters with 64 tiles, and won 11 of 12 golden hearts."
  expect tab.texts(css(".entries span")) == walkthrough.map(((message, _)) => message)
  expect tab.count(css(".entries .tile")) == 64
}

test "skipping to the proposal leaves the other messages out of the keepsake" {
  tab = open_tab("/")
  tab.click("Message 12")
  expect not tab.is_visible("Ever after")
  play(tab, "M A R R Y M E star under S S in P R G in")
  tab.click("Ever after")
  expect text_of(tab, ".totals")
    == "You spelled 25 letters with 13 tiles, and won 0 of 12 golden hearts."
  expect tab.count(css(".entries li")) == 1
}
