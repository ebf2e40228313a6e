// Changing the open message, on the Own words card.
import random
import test_tabs { BrowserTab, css }
import ../playing {
  accept_offer, ask_for, change_to, forge_save, forget, laid, open_own_words, play, saved_text,
  shared_code, taught, teach, text_of,
}

with test_tabs

const field = "A message of your own"
const saved_notice = "This message already had tiles, so here is its saved sheet."

fn open_with(message: Str, steps: Str) -> BrowserTab {
  tab = open_own_words()
  ask_for(tab, message)
  play(tab, steps)
  tab
}

fn start_anew(tab: BrowserTab, message: Str) {
  tab.click("New message")
  ask_for(tab, message)
}

test "a name is added to a proposal that's laid, and the old message keeps its sheet" {
  set_time_limit(120s)
  twelve = "W I L L ewe M A R R Y M E"
  tab = open_with("Will you marry me", twelve)
  tab.click("Change message")
  expect tab.value(field) == "WILL YOU MARRY ME" and tab.is_focused(field)
  ask_for(tab, "WILL YOU MARRY ME, Tina?")
  tab.click(accept_offer)
  for _ in 0..2 {
    expect text_of(tab, ".verdict") == "Spell 18 letters with 14 tiles."
    expect laid(tab).join(" ") == twelve and text_of(tab, "#tiles-left") == "2 of 14 tiles left"
    expect text_of(tab, ".refusal") == "" and taught(tab) == "TINA"
    tab.reload()
  }

  play(tab, "T A in")
  expect text_of(tab, ".verdict") == "Said with 14 tiles. That's a golden heart!"

  start_anew(tab, "Will you marry me")
  expect laid(tab).join(" ") == twelve and text_of(tab, ".refusal") == ""
  expect text_of(tab, ".verdict") == "Said with 12 tiles. That's a golden heart!"
  start_anew(tab, "I love you")
  expect laid(tab).is_empty()
}

test "groups are carried, and Undo starts afresh" {
  tab = open_with("Be mine", "bee M E in")
  change_to(tab, "Be mine forever")
  expect laid(tab) == ["bee", "M in E"] and text_of(tab, "#tiles-left") == "5 of 8 tiles left"
  expect tab.is_disabled("Undo") and tab.is_disabled("Redo")
  tab.click("Hint")
  expect tab.texts(css(".message [data-hint=drawing]")).join("") == "BEFOR"

  play(tab, "four E V E R")
  expect text_of(tab, ".verdict") == "Said with 8 tiles. That's a golden heart!"
  expect text_of(tab, ".reading") == "“BE MINE FOREVER”"
  expect text_of(tab, ".bubble h2") == "I can read it 5 other ways:"
}

test "the heart and the bubble go by the new message at once" {
  tab = open_with("I love you", "I heart ewe")
  change_to(tab, "I love ewe")
  expect text_of(tab, ".verdict") == "Said with 3 tiles. That's a golden heart!"
  expect text_of(tab, ".reading") == "“I LOVE EWE”"
  expect tab.attribute(css(".robin"), "aria-label") == "Robin, looking hurt"
}

test "a change that's refused, cancelled or the same leaves everything as it was" {
  tab = open_with("Be mine", "bee M")
  tab.click("Hint")
  before = (saved_text(tab), tab.screen())
  change_to(tab, "Make me the happiest man alive")
  expect tab.has_text(css(".problem"), "That would take more than 16 tiles.")
  expect not tab.is_visible(accept_offer)
  ask_for(tab, "")
  expect text_of(tab, ".problem") == "Type a few words first."
  ask_for(tab, "Be mine, Tina")
  expect tab.is_visible(accept_offer)
  tab.click("Cancel")
  expect (saved_text(tab), tab.screen()) == before and taught(tab) == ""

  tab.click("Change message")
  expect tab.value(field) == "BE MINE" and text_of(tab, ".problem") == ""
  ask_for(tab, "be mine!")
  expect (saved_text(tab), tab.screen()) == before
  tab.click("Undo")
  expect laid(tab) == ["bee"]
}

test "a message that has tiles of its own opens with them, and says so until the next move" {
  tab = open_with("Be my wife", "bee M Y")
  start_anew(tab, "Be mine")
  play(tab, "bee M E in")
  change_to(tab, "Be my wife")
  expect laid(tab) == ["bee", "M", "Y"] and text_of(tab, ".refusal") == saved_notice
  expect tab.is_disabled("Undo")
  play(tab, "W")
  expect text_of(tab, ".refusal") == ""
  start_anew(tab, "Be mine")
  expect laid(tab) == ["bee", "M in E"]
}

test "a change to a message that allows fewer tiles is refused until they fit" {
  tab = open_with("Be mine forever", "bee M E in")
  before = saved_text(tab)
  change_to(tab, "Jo")
  expect text_of(tab, ".problem")
    == "Robin doesn't know “JO”. Your sheet has 3 tiles, and that message allows only 2. "
      + "Remove some, or cancel and choose New message."
  expect not tab.is_visible(accept_offer)
  ask_for(tab, "Wing")
  expect tab.has_text(css(".problem"), "allows only 2.") and saved_text(tab) == before

  for button in ["Remove", "Make a puzzle"] { tab.click(button) }
  expect text_of(tab, ".message") == "WING" and laid(tab) == ["bee"]
}

test "only an open message of one's own can be changed, and a scene puts the form away" {
  tab = open_own_words()
  expect not tab.is_visible("Change message") and not tab.is_visible("Cancel")
  ask_for(tab, "wing")
  tab.click("Change message")
  for number in 1..=12 {
    tab.click("Message {number}")
    expect not tab.is_visible("Change message") and not tab.is_visible(field)
  }

  tab.click("Own words")
  expect tab.is_visible("Change message") and not tab.is_visible(field)
}

test "a message is changed by the keyboard, and typing goes on from its end" {
  tab = open_with("Be mine", "bee M E in")
  tab.press_in("Change message", "enter")
  for key in ["space", "j", "o"] { tab.press(key) }
  expect tab.value(field) == "BE MINE jo"
  for key in ["enter", "tab", "tab", "tab", "enter", "j", "o"] { tab.press(key) }
  expect laid(tab) == ["bee", "M in E", "J", "O"] and text_of(tab, ".reading") == "“BE MINE JO”"
}

test "Escape goes back to the old message and its Undo, wherever the focus is" {
  tab = open_with("Be mine", "bee M")
  for target in [field, "Make a puzzle", "Cancel", "Add A"] {
    change_to(tab, " ")
    tab.press_in(target, "escape")
    expect not tab.is_visible(field) and tab.is_focused("Change message")
    expect text_of(tab, ".message") == "BE MINE" and laid(tab) == ["bee", "M"]
  }

  tab.press("ctrl+z")
  expect laid(tab) == ["bee"]
}

test "a key on one of the form's buttons leaves the sheet alone" {
  tab = open_with("Be mine", "bee M")
  change_to(tab, "Be mine, Tinna")
  for key in ["backspace", "a", "1", "ctrl+z"] {
    tab.press_in("Make a puzzle", key)
    expect laid(tab) == ["bee", "M"]
  }
}

test "Escape leaves the form open when it closes a dialog or gives up a drag" {
  tab = open_with("Be mine", "bee M")
  tab.click("Change message")
  tab.click("Taught words")
  tab.press("escape")
  expect tab.count(css("dialog")) == 0 and tab.is_visible(field)

  tab.point_at(css("#piece-0"), 10, 10)
  tab.pointer_down()
  tab.point_at(css("#piece-1"), 10, 10)
  expect tab.count(css(".lifted")) == 1
  tab.press("escape")
  tab.pointer_up()
  expect laid(tab) == ["bee", "M"] and tab.is_visible(field)
}

test "a change shows in another tab, whose form is put away only then" {
  (first, second) = (open_with("Be mine", "bee"), open_own_words())
  second.click("Change message")
  second.type(field, "Be my wife")
  play(first, "M")
  expect second.value(field) == "Be my wife" and laid(second) == ["bee", "M"]

  change_to(first, "Be mine forever")
  expect text_of(second, ".message") == "BE MINE FOREVER" and laid(second) == ["bee", "M"]
  expect not second.is_visible(field) and second.is_disabled("Undo")
}

test "a tab that has missed another's save carries its own message's tiles, and erases none" {
  (message, pieces, notice) =
    each(("Be my wife", "bee M Y", saved_notice), ("Be mine forever", "bee M", ""))
  tab = open_with("Be mine", "bee M")
  tab.click("Change message")
  forge_save(
    tab,
    `{"own_message": "BE MY WIFE", "drafts": {"own:BE MINE": "bee M", "own:BE MY WIFE": "bee M Y"}}`,
    is_heard: false,
  )
  ask_for(tab, message)
  expect laid(tab).join(" ") == pieces and text_of(tab, ".refusal") == notice
}

test "a message is changed even when nothing can be saved" {
  tab = open_with("Be mine", "bee")
  tab.set_storage_full(true)
  play(tab, "M")
  change_to(tab, "Be mine forever")
  expect text_of(tab, ".message") == "BE MINE FOREVER" and laid(tab) == ["bee", "M"]
}

const proposal = "W I L L ewe M A R R Y M E"

test "tiles that are removed to fit a shorter message stay on the old message's sheet" {
  set_time_limit(120s)
  tab = open_own_words()
  ask_for(tab, "Will you marry me, Tina")
  tab.click(accept_offer)
  play(tab, "{proposal} T A in")
  change_to(tab, "Will you marry me")
  expect tab.has_text(css(".problem"), "Your sheet has 14 tiles, and that message allows only 12.")
  for button in ["Remove", "Make a puzzle"] { tab.click(button) }
  expect laid(tab).join(" ") == proposal
  expect text_of(tab, ".verdict") == "Said with 12 tiles. That's a golden heart!"

  tab.reload()
  start_anew(tab, "Will you marry me, Tina")
  expect laid(tab).join(" ") == "{proposal} T in A"
  expect text_of(tab, ".verdict") == "Said with 14 tiles. That's a golden heart!"
}

test "Cancel and a reload both drop the moves that were made with the form open" {
  set_time_limit(120s)
  tab = open_with("Will you marry me", proposal)
  for button in ["Change message", css("#piece-0"), "Remove"] { tab.click(button) }
  expect laid(tab).join(" ") == "I L L ewe M A R R Y M E"
  tab.click("Cancel")
  expect laid(tab).join(" ") == proposal
  tab.click("Undo")
  expect laid(tab).join(" ") == "W I L L ewe M A R R Y M"

  for button in ["Redo", "Change message", css("#piece-0"), "Remove"] { tab.click(button) }
  tab.reload()
  expect laid(tab).join(" ") == proposal
}

type Ending = cancel | escape | same_message | reload | story | empty_sheet | own_tiles

const move_buttons: List<Text> = [
  "Add A", "Add ear", "in", "over", "Left", "Right", "Ungroup", "Remove", "Clear", "Undo", "Redo",
]

// Every arrangement that Redo and then Undo lead through.
fn walk_history(tab: BrowserTab) -> List<Text> {
  var seen = List<Text>()
  for button in ["Redo", "Undo"] {
    while tab.is_enabled(button) {
      tab.click(button)
      seen.push(laid(tab).join(" "))
    }
  }

  seen
}

test "whatever is moved with the form open, and however that ends, no saved sheet is lost" {
  set_time_limit(180s)
  ending = each(Ending.all)
  var rng = random.new(Int(ending))
  tab = open_with("Be my wife", "bee M Y")
  start_anew(tab, "Be mine forever")
  play(tab, "bee M E in four")
  for button in ["Undo", "Change message"] { tab.click(button) }

  (before, old_sheet) = (saved_text(tab), laid(tab))
  var moves = 0
  while moves < 8 or laid(tab) == old_sheet {
    usable = move_buttons.filter(button => tab.is_enabled(button))
    tab.click(usable[rng.below(usable.size)])
    expect saved_text(tab) == before
    moves += 1
  }

  moved = laid(tab)
  match ending {
    :cancel => tab.click("Cancel")
    :escape => tab.press("escape")
    :same_message => ask_for(tab, "be mine, forever!")
    :reload => tab.reload()
    :story => for button in ["Message 1", "Own words"] { tab.click(button) }
    :empty_sheet => ask_for(tab, "Will you marry me")
    :own_tiles => ask_for(tab, "Be my wife")
  }

  if ending is :empty_sheet | :own_tiles {
    tab.reload()
    expect laid(tab) == if ending is :empty_sheet { moved } else { ["bee", "M", "Y"] }
    start_anew(tab, "Be mine forever")
  }

  expect laid(tab) == old_sheet and not tab.is_visible(field)
  expect walk_history(tab).join(", ")
    == if ending is :cancel | :escape | :same_message {
      "bee M in E four, bee M in E, bee M E, bee M, bee, "
    } else {
      ""
    }
}

test "a change keeps its moves while another tab lays tiles, and Cancel erases none of those" {
  (first, second) = (open_with("Be mine forever", "bee"), open_own_words())
  first.click("Change message")
  play(first, "J O")
  expect laid(second) == ["bee"]
  play(second, "M")
  expect laid(first) == ["bee", "J", "O"]

  if each(false, true) {
    ask_for(first, "Be my wife")
    expect laid(second) == ["bee", "J", "O"]
    start_anew(first, "Be mine forever")
  } else {
    first.click("Cancel")
  }

  for tab in [first, second] { expect laid(tab) == ["bee", "M"] }
  expect first.is_disabled("Undo")
}

const roomy = "Happy happy happy"

test "no word is taught that would give a change's tiles too many readings" {
  set_time_limit(120s)
  tab = open_with(roomy, "A")
  tab.click("Change message")
  play(tab, "A ".repeat(13))
  refusal = "The tiles that you've moved would then have too many readings."
  expect teach(tab, "aa").starts_with(refusal)
  ask_for(tab, "Be my happy happy aa")
  expect tab.has_text(css(".problem"), refusal) and not tab.is_visible(accept_offer)

  tab.click("Remove")
  expect teach(tab, "aa") == "" and laid(tab).size == 13
  for button in ["Cancel", "Undo", "Redo"] { tab.click(button) }
  play(tab, "A")
  expect text_of(tab, ".reading, .others b") == "“AA” | A A"
}

test "tiles that another tab's word outgrows come back by Undo once it's forgotten" {
  set_time_limit(120s)
  (first, second) = (open_with(roomy, "A"), open_own_words())
  first.click("Change message")
  play(first, "A ".repeat(13))
  teach(second, "aa")
  expect laid(first) == ["A"] and first.has_text(css(".refusal"), "Robin has learned since")
  forget(second, "AA")
  first.click("Undo")
  expect laid(first).size == 14 and first.is_visible(field) and laid(second) == ["A"]
}

test "a word that would spoil the old sheet stays refused, and the notice says to cancel" {
  set_time_limit(120s)
  tab = open_with(roomy, "A ".repeat(14))
  change_to(tab, "Be my happy happy aa")
  tab.click("Remove")
  expect tab.has_text(css(".problem"), "too many readings. Cancel and change that sheet")
  for button in ["Cancel", "Remove"] { tab.click(button) }
  change_to(tab, "Be my happy happy aa")
  tab.click(accept_offer)
  expect text_of(tab, ".message") == "BE MY HAPPY HAPPY AA" and laid(tab).size == 13
}

test "forgetting a word leaves a change open, with its moves and both of its histories" {
  set_time_limit(120s)
  tab = open_own_words()
  teach(tab, "JO")
  ask_for(tab, "Be mine forever")
  for button in ["Add bee", "Change message", "Add J", "Add O"] { tab.click(button) }
  expect forget(tab, "JO") == ""
  expect tab.is_visible(field) and laid(tab) == ["bee", "J", "O"]
  expect text_of(tab, ".reading") == "BEEJO…"
  tab.click("Undo")
  expect laid(tab) == ["bee", "J"]
  tab.click("Cancel")
  expect laid(tab) == ["bee"] and tab.is_enabled("Undo") and taught(tab) == ""
}

test "New message in another tab drops a change, and its moves" {
  (first, second) = (open_with("Be mine forever", "bee"), open_own_words())
  first.click("Change message")
  play(first, "J O")
  second.click("New message")
  expect not first.is_visible("Cancel") and laid(first).is_empty() and first.is_disabled("Undo")
  expect text_of(first, "#tiles-left") == "16 of 16 tiles left"
  ask_for(first, "Be mine forever")
  expect laid(first) == ["bee"]
}

test "a change's tiles are read and shared, but get no verdict" {
  tab = open_with("Be mine", "bee")
  tab.click("Change message")
  play(tab, "M E in")
  expect text_of(tab, ".reading") == "“BE MINE”"
  expect tab.count(css(".verdict")) == 0 and not tab.is_visible("Hint")
  tab.click("Share")
  expect shared_code(tab) == "27.YmVlIChNIGluIEUpOkJFIE1JTkU"
  for button in ["Close", "Cancel"] { tab.click(button) }
  expect laid(tab) == ["bee"] and tab.count(css(".verdict")) == 1 and tab.is_visible("Hint")
}
