import ./helpers { line, made_up_words, most_readings, unsized_code, wordy_line, wordy_vocabulary }
import ./speech { speech }
import ./story { scenes }

test "a riddle reads back from its code" {
  for message in ["", "be mine"] {
    riddle = Riddle(line("bee (M in E)"), words_of(message))
    expect decode(riddle.code()) == riddle
  }
}

test "a link's contents read back as they were written, with taught words or without" {
  for taught in [List<Text>(), ["JO", "I'M"]] {
    contents = link.Contents { taught, arrangement: "J O (I on M)", message: "JO I'M" }
    expect link.read(link.write(contents)) == contents
  }
}

test "an old link that holds more than its tiles say still opens" {
  expect decode(unsized_code("H I:I LOVE YOUR SISTER")) == Riddle(line("H I"), [])
}

test "one of the first links opens with any tiles that its puzzle allowed, and no more" {
  for scene in scenes {
    tiles = "Q ".repeat(scene.puzzle().allowance)
    expect decode(unsized_code("{tiles}:{scene.message}")) == Riddle(line(tiles), [])
    expect decode(unsized_code("{tiles}Q:{scene.message}")) is none
  }
}

// Each link's tiles and message, and what a cut can leave of the message and still be a whole link.
const unsized_links: List<(Text, Text, List<Text>)> = [
  ("W I L L ewe M A R R Y M E", "WILL YOU MARRY ME", [""]),
  ("I heart ewe", "I LOVE YOU", [""]),
  ("JO TINA;J O (T in A)", "JO TINA", [""]),
  ("JO;J O A", "JO A", [""]),
  ("bee", "BEE", ["", "BE"]),
  ("(S on ear)", "SO NEAR", ["", "SO"]),
  ("H I", "I LOVE YOU", ["", "I LOVE"]),
  ("H I", "", []),
]

test "an old link that's cut short is damaged, unless Share could have made what's left" {
  for (tiles, message, whole) in unsized_links {
    code = unsized_code("{tiles}:{message}")
    expect decode(code) is not none
    for size in 0..code.size {
      expect (decode(code[..size]) is not none)
        == whole.any(left => code[..size] == unsized_code("{tiles}:{left}"))
    }

    // Where a cut falls between two letters depends on the length of what's before them.
    for size in 0..message.size {
      left = message[..size]
      expect (decode(unsized_code("{tiles}:{left}")) is not none) == whole.has(left)
    }
  }
}

test "a code is refused if it's damaged, or no board could hold it" {
  for code in ["", "?", "_w"] { expect decode(code) is none }
  for text in [":", "(W in G)", "(W in:", "{"A ".repeat(17)}:", "{"bee ".repeat(9)}:"] {
    expect decode(unsized_code(text)) is none
  }
}

test "a board at any of its limits can be sent" {
  for text in ["star ".repeat(16), "bee ".repeat(8), "(((A in B) in C) in D)", most_readings] {
    riddle = Riddle(line(text), [])
    expect decode(riddle.code()) == riddle
  }
}

test "a link whose words break a rule or a limit is damaged" {
  expect decode(unsized_code("AA;{"A ".repeat(13)}:")) is not none
  for text in [
    "AA;{"A ".repeat(14)}:",
    "X;X:",
    "ROSE;R O S E:",
    "JO JO;J O:",
    "JO';J O:",
    "R2;R:",
    "JO TINA;J O:",
    "{"MOON".repeat(5)}S;{"moon ".repeat(5)} S:",
    "{made_up_words(51).join(" ")};Q A A:",
  ] {
    expect decode(unsized_code(text)) is none
  }
}

test "a link that's cut short is damaged" {
  sent = Riddle(line("J O (T in A)"), ["JO", "TINA"], Vocabulary.of(["JO", "TINA"]))
  for size in 0..sent.code().size { expect decode(sent.code()[..size]) is none }
}

test "a friend is told just what the sender was, and is sent no other word" (
  tiles: [u8; 3],
  picks: [u8; 8],
  first: u8,
) {
  (given, vocabulary) = (wordy_line(tiles), wordy_vocabulary(picks))
  _ = board.Board.of(given, 16, vocabulary) catch _ { return }
  all = readings(given, vocabulary)
  message = all.get(Int(first) % (all.size + 1)) else []

  opened = decode(Riddle(given, message, vocabulary).code()) else panic("the link is damaged")
  expect speech(opened.line, opened.message, opened.vocabulary)
    == speech(given, message, vocabulary)
  expect opened.vocabulary.taught.all(word => all.flatten().has(word))
}
