import test_tabs { BrowserTab, css, open_tab, wait }
import ./playing { accept_offer, ask_for, laid, open_own_words, open_phone, play, text_of }

with test_tabs

test "the example in README.md works as it's shown" {
  tab = open_own_words()
  ask_for(tab, "Be mine")
  expect text_of(tab, ".verdict") == "Spell 6 letters with 3 tiles."
  play(tab, "bee M E in")
  expect text_of(tab, ".reading, .others b") == "“BE MINE” | BEE MINE"
  expect text_of(tab, ".answer") == "I rather think I already am."
  expect text_of(tab, ".verdict") == "Said with 3 tiles. That's a golden heart!"
}

test "the widest piece and a long reading fit a small phone" {
  tab = open_own_words()
  tab.resize(340, 700)
  play(
    tab,
    "star moon beside star beside moon beside star beside moon beside star beside moon beside",
  )
  expect laid(tab).size == 1 and tab.count(css(".others")) == 1
  for selector in ["html", ".sheet", ".masthead", ".workbench"] {
    expect not tab.overflows_horizontally(css(selector))
  }
}

// At the foot of the page, each of these is wholly in the window, and below the one before it.
fn expect_in_sight(tab: BrowserTab, selectors: [Text]) {
  tab.scroll_by(css(".tray"), 0, 1000)
  wait(1s)
  var bottom = 0.0
  for selector in selectors {
    box = tab.bounding_box(css(selector))
    expect box.y >= bottom
    bottom = box.y + box.height
  }

  // The window scrolls by whole pixels.
  expect bottom.round() <= 800.0
}

test "on a phone, the message and the sheet are in sight with the end of the tray" {
  set_time_limit(120s)
  house = "[aria-label='Add house']"
  tab = open_own_words()
  tab.resize(390, 800)
  ask_for(tab, "Will you be my husband")
  play(tab, "W I L L ewe bee M Y house")
  expect_in_sight(tab, [".message", ".reading", "#sheet", house])

  // So is a message that's being changed.
  tab.click("Change message")
  expect_in_sight(tab, [".message", ".reading", "#sheet", house])

  // This message takes two rows, and the last tile is refused with a notice.
  tab.click("Message 12")
  play(tab, "M A R R Y M E star under S S in P ring A house house")
  expect_in_sight(tab, [".message", "#sheet", house])
}

fn expect_on_card(tab: BrowserTab) {
  card = tab.bounding_box(css(".task"))
  for box in tab.bounding_boxes(css(".task input, .task button, .task span")) {
    expect card.x < box.x and box.x + box.width < card.x + card.width
    expect card.y < box.y and box.y + box.height < card.y + card.height
  }

  expect not tab.overflows_horizontally(css("html"))
}

test "on the narrowest phone, a finger teaches the widest word, and it all stays on the card" {
  widest = "MOON".repeat(5)
  tab = open_phone("/", width: 320)
  tab.tap("Own words")
  expect_on_card(tab)
  tab.type("A message of your own", "Tina, {widest}")
  for button in ["Make a puzzle", accept_offer, "New message"] {
    tab.tap(button)
    expect_on_card(tab)
  }

  for button in ["Taught words", "Forget TINA"] { tab.tap(button) }
  expect text_of(tab, ".taught span") == widest
  expect not tab.overflows_horizontally(css("dialog, .taught"))
}

test "on the narrowest phone, a finger changes a message, and it all stays on the card" {
  set_time_limit(120s)
  tab = open_phone("/", width: 320)
  tab.tap("Own words")
  ask_for(tab, "Will you marry me")
  for button in ["Add W", "Hint", "Change message", "Cancel", "Change message"] {
    expect_on_card(tab)
    tab.tap(button)
  }

  // The field has room for the message and a name.
  tab.type("A message of your own", "Will you marry me, Tina?")
  expect not tab.overflows_horizontally(css(".task input"))
  for button in ["Make a puzzle", accept_offer] {
    tab.tap(button)
    expect_on_card(tab)
  }

  expect text_of(tab, ".message") == "WILL YOU MARRY ME TINA" and laid(tab) == ["W"]
}

test "the game goes on when nothing can be saved" {
  tab = open_tab("/")
  tab.set_storage_full(true)
  play(tab, "W G in")
  expect text_of(tab, ".reading") == "“WING”"
  tab.click("Next message")
  expect tab.attribute("Message 1", "data-prize") == "golden"
}

test "clicking about at random doesn't break the page" {
  set_time_limit(120s)
  tab = open_own_words()
  tab.run_random_steps(80)
}
