import ./helpers { line }

test "the message is said first, and the other readings are kept" {
  pun = line("bee (M in E)")
  expect readings_to_show(pun, ["BE", "MINE"]) == [["BE", "MINE"], ["BEE", "MINE"]]
  expect readings_to_show(pun, ["WING"]) == [["BEE", "MINE"], ["BE", "MINE"]]
}

test "progress is measured by the closest spelling" {
  expect closest_spelling(line("C (L over cup) X"), ["CLOVER", "TEA"]) == "CLOVERTEAX"
  expect letters_spelled(line("C (L over cup) X"), ["CLOVER", "TEA"]) == 9
  expect letters_spelled(line("H E Y"), ["HONEY"]) == 1
  expect letters_spelled([], ["HONEY"]) == 0
}

test "progress goes on past an apostrophe" {
  expect letters_spelled(line("I M ewe R"), ["I'M", "YOURS"]) == 6
}
