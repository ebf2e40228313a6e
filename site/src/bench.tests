import test_tabs { css }
import ./playing { ask_for, laid, open_own_words, play, text_of }

with test_tabs

test "two tiles are grouped, and the W is drawn in the G" {
  tab = open_own_words()
  play(tab, "W")
  expect tab.is_disabled("in")
  play(tab, "G")
  expect tab.attribute(css(".position[aria-label=over] svg"), "aria-label") == "W over G"
  play(tab, "in")
  expect laid(tab) == ["W in G"]
  expect tab.attribute(css(".piece .host"), "data-tile") == "G"
  expect tab.attribute(css(".piece .tile:not(.host)"), "data-tile") == "W"
  expect text_of(tab, "#tiles-left") == "14 of 16 tiles left"
  expect tab.count(css(".coins .spent")) == 2
}

test "the buttons work on the selected piece" {
  tab = open_own_words()
  play(tab, "A B C")
  tab.click(css("#piece-0"))
  expect tab.is_disabled("Left") and tab.is_disabled("Ungroup")
  expect tab.count(css("#piece-0.paired, #piece-1.paired")) == 2
  play(tab, "bee under")
  expect laid(tab) == ["A under bee", "B", "C"]

  tab.click("Right")
  tab.click("Right")
  expect laid(tab) == ["B", "C", "A under bee"] and tab.is_disabled("Right")
  tab.click("Ungroup")
  tab.click("Left")
  expect laid(tab) == ["B", "C", "bee", "A"]
  tab.click("Remove")
  expect laid(tab) == ["B", "C", "A"]
  expect text_of(tab, "#tiles-left") == "13 of 16 tiles left"
}

test "clearing can be undone and redone" {
  tab = open_own_words()
  expect tab.is_disabled("Undo") and tab.is_disabled("Clear") and tab.is_disabled("Remove")
  play(tab, "S G on")
  tab.click("Clear")
  tab.click("Undo")
  expect laid(tab) == ["S on G"]
  tab.click("Undo")
  expect laid(tab) == ["S", "G"]
  tab.click("Redo")
  tab.click("Redo")
  expect laid(tab).is_empty() and tab.is_disabled("Redo")
}

test "a refused move is explained, and changes nothing" {
  tab = open_own_words()
  play(tab, "A B in C in D in E in")
  expect laid(tab) == ["((A in B) in C) in D", "E"]
  expect text_of(tab, ".refusal") == "A tile inside more than 3 others would be too small to read."
  tab.click("Undo")
  expect laid(tab) == ["((A in B) in C) in D"] and text_of(tab, ".refusal") == ""
}

const try_another_order = "That could be read in too many ways for Robin to list them all. "
  + "Laying or grouping the pieces in another order may work."

test "a refusal for too many readings suggests another order, which then works" {
  tab = open_own_words()
  ask_for(tab, "Teacup can cannot on nests pink in ears")
  expect text_of(tab, "#tiles-left") == "11 of 11 tiles left"
  play(tab, "cup cup can can knot nest on S P K in ear in")
  expect laid(tab)[6..] == ["P in K", "ear"] and text_of(tab, ".refusal") == try_another_order

  play(tab, "S")
  tab.click(css("#piece-7"))
  play(tab, "in")
  expect text_of(tab, ".verdict") == "Said with 11 tiles. That's a golden heart!"
}

test "a refusal for too many spellings suggests another order too" {
  tab = open_own_words()
  play(tab, "Q {"bee ".repeat(9)}")
  expect laid(tab).size == 9 and text_of(tab, ".refusal") == try_another_order
}

// Each drawing, and the names that are listed under it.
const listed_names: List<(Text, Text)> = [
  ("bee", "BEE BE"),
  ("ewe", "EWE YOU"),
  ("heart", "HEART LOVE"),
  ("ring", "RING"),
  ("ear", "EAR"),
  ("hat", "HAT"),
  ("ant", "ANT"),
  ("nest", "NEST"),
  ("cup", "CUP TEA"),
  ("can", "CAN TIN"),
  ("knot", "KNOT NOT"),
  ("four", "FOUR FOR"),
  ("sun", "SUN"),
  ("moon", "MOON"),
  ("star", "STAR"),
  ("house", "HOUSE HOME"),
]

test "the names under a drawing are the ones that it's read by" {
  set_time_limit(120s)
  tab = open_own_words()
  expect tab.count(css(".stock")) == 42 and tab.count(css(".drawings .stock")) == listed_names.size
  for (drawing, names) in listed_names {
    expect tab.texts(css("[aria-label='Add {drawing}'] .names span")).join(" ") == names
    play(tab, drawing)
    said = tab.texts(css(".reading, .others b")).join(" ")
    expect said.replace("“", "").replace("”", "") == names
    tab.click("Clear")
  }
}
