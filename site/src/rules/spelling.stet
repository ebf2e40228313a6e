// The strings of letters that an arrangement spells, before they're split into words.
import ./pieces { Piece, Pose }

// The rule itself. A tile spells one of its names, and a group spells one piece, a position and
// the other piece. What's on or over a thing has that thing under it, and beside goes both ways.
pub spec fn can_spell(piece: Piece, letters: [u8]) -> Bool {
  match piece {
    :single(tile) => any name in tile.names() { letters == name }
    :inside(guest, host) => any a: Text {
      can_spell(guest, a) and any name in host.names() { letters == a + "IN" + name }
    }
    :pair(first, pose, second) => any a: Text, b: Text {
      can_spell(first, a) and can_spell(second, b) and match pose {
        :on => letters == a + "ON" + b or letters == b + "UNDER" + a
        :over => letters == a + "OVER" + b or letters == b + "UNDER" + a
        :under => letters == a + "UNDER" + b or letters == b + "OVER" + a
        :beside => letters == a + "BESIDE" + b or letters == b + "BESIDE" + a
      }
    }
  }
}

// A line spells its pieces from left to right.
pub spec fn line_can_spell(line: [Piece], letters: [u8]) -> Bool {
  last = line.last() else return letters.is_empty()
  any a: Text, b: Text {
    line_can_spell(line[..line.size - 1], a) and can_spell(last, b) and letters == a + b
  }
}

// These two are drawn alike, so it would be unfair if they were read differently.
pub proof fn over_and_under_agree(top: Piece, bottom: Piece, letters: Text) {
  claim can_spell(:pair(top, :over, bottom), letters)
    == can_spell(:pair(bottom, :under, top), letters)
}

// How many spellings there are, counting one twice if there are two ways to reach it.
pub spec fn piece_spelling_count(piece: Piece) -> Int {
  claim result > 0

  match piece {
    :single(tile) => tile.names().size
    :inside(guest, host) => piece_spelling_count(guest) * host.names().size
    :pair(first, _, second) => 2 * piece_spelling_count(first) * piece_spelling_count(second)
  }
}

pub spec fn spelling_count(line: [Piece]) -> Int {
  claim result > 0

  last = line.last() else return 1
  spelling_count(line[..line.size - 1]) * piece_spelling_count(last)
}

// A pair's position, as it's named from its first piece and from its second.
table position_words(pose: Pose) -> (Str, Str) {
  :on     => ("ON", "UNDER")
  :over   => ("OVER", "UNDER")
  :under  => ("UNDER", "OVER")
  :beside => ("BESIDE", "BESIDE")
}

pub fn piece_spellings(piece: Piece) -> List<Text> {
  claim every letters: Text { result.has(letters) == can_spell(piece, letters) }
  claim result.size == piece_spelling_count(piece)

  match piece {
    :single(tile) => tile.names()
    :inside(guest, host) => combine(piece_spellings(guest), "IN", host.names())
    :pair(first, pose, second) => {
      (firsts, seconds) = (piece_spellings(first), piece_spellings(second))
      (forward, backward) = position_words(pose)
      combine(firsts, forward, seconds) + combine(seconds, backward, firsts)
    }
  }
}

pub fn spellings(line: [Piece]) -> List<Text> {
  claim every letters: Text { result.has(letters) == line_can_spell(line, letters) }
  claim result.size == spelling_count(line)

  last = line.last() else return [""]
  combine(spellings(line[..line.size - 1]), "", piece_spellings(last))
}

fn combine(starts: [Text], middle: Str, ends: [Text]) -> List<Text> {
  claim every letters: Text {
    result.has(letters) == any start in starts {
      any end in ends { letters == start + middle + end }
    }
  }

  claim result.size == starts.size * ends.size

  starts.flat_map(start => ends.map(end => start + middle + end))
}
