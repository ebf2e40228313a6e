import test_tabs { css, open_tab }
import ./playing { laid, open_own_words, play, text_of }

with test_tabs

test "the widest piece and a long reading fit a small phone" {
  tab = open_own_words()
  tab.resize(340, 700)
  play(
    tab,
    "star moon beside star beside moon beside star beside moon beside star beside moon beside",
  )
  expect laid(tab).size == 1 and tab.count(css(".others")) == 1
  for selector in ["html", ".sheet", ".masthead", ".workbench"] {
    expect not tab.overflows_horizontally(css(selector))
  }
}

test "the game goes on when nothing can be saved" {
  tab = open_tab("/")
  tab.set_storage_full(true)
  play(tab, "W G in")
  expect text_of(tab, ".reading") == "“WING”"
  tab.click("Next message")
  expect tab.attribute("Message 1", "data-prize") == "golden"
}

test "clicking about at random doesn't break the page" {
  set_time_limit(120s)
  tab = open_own_words()
  tab.run_random_steps(80)
}
