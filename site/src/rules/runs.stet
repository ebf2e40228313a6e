// Why the search can ignore how tiles are grouped. If no tile is inside more than three others,
// what an arrangement spells is a run of its tiles' names, with at most one position between each
// two, and at most three INs in a row. None of this is built.
import ./board { depths, is_shallow }
import ./pieces { Piece, Position, cost, line_cost }
import ./spelling { can_spell, line_can_spell }
import ./tiles { Tile }

pub spec fn is_name(letters: [u8]) -> Bool {
  claim if result { letters.size > 0 }

  any tile: Tile {
    any name in tile.names() { letters == name }
  }
}

// What can come between two names.
pub spec fn is_joint(letters: [u8]) -> Bool {
  letters.is_empty() or any position: Position { letters == position.word }
}

// A run's depth is how many INs in a row have come just before it.
pub spec fn depth_after(joint: [u8], depth: Int) -> Int {
  if joint == "IN" { depth + 1 } else { 0 }
}

pub spec fn is_run(letters: [u8], tiles: Int, depth: Int) -> Bool {
  decreases max(tiles, 0)
  claim if result { 1 <= tiles <= letters.size and depth <= 3 }

  if depth > 3 { return false }
  if tiles <= 1 { return tiles == 1 and is_name(letters) }
  any end in 0..=letters.size {
    any next in end..=letters.size {
      is_name(letters[..end])
        and is_joint(letters[end..next])
        and is_run(letters[next..], tiles - 1, depth_after(letters[end..next], depth))
    }
  }
}

// After a name, `tiles` more tiles can spell what's left.
pub spec fn can_finish(left: [u8], tiles: Int, depth: Int) -> Bool {
  if tiles == 0 { return left.is_empty() }
  any next in 0..=left.size {
    is_joint(left[..next]) and is_run(left[next..], tiles, depth_after(left[..next], depth))
  }
}

pub proof fn run_starts_with_a_name(letters: [u8], tiles: Int, depth: Int) {
  require is_run(letters, tiles, depth)
  claim any end in 0..=letters.size {
    is_name(letters[..end]) and can_finish(letters[end..], tiles - 1, depth)
  }
}

pub proof fn line_spells_a_run(line: [Piece], letters: [u8]) {
  require line.size > 0 and is_shallow(line) and line_can_spell(line, letters)
  claim is_run(letters, line_cost(line), 0)

  line_starts_a_run(line, letters, "", 0)
}

// What's left can follow a piece that ends with up to this many INs in a row.
spec fn can_follow(left: [u8], tiles: Int, deepest: Int) -> Bool {
  every depth in 0..=deepest { can_finish(left, tiles, depth) }
}

proof fn line_starts_a_run(line: [Piece], letters: [u8], left: [u8], tiles: Int) {
  require line.size > 0 and is_shallow(line) and line_can_spell(line, letters)
  require can_follow(left, tiles, 3)
  claim is_run(letters + left, line_cost(line) + tiles, 0)

  (earlier, last) = (line[..line.size - 1], line[line.size - 1])
  prove every a: Text, b: Text {
    if line_can_spell(earlier, a) and can_spell(last, b) {
      is_run(a + b + left, line_cost(line) + tiles, 0)
    }
  } by {
    piece_starts_a_run(last, b, left, tiles, 3)
    if earlier.size > 0 {
      // The space between two pieces ends any row of INs.
      run_can_follow("", b + left, cost(last) + tiles)
      line_starts_a_run(earlier, a, b + left, cost(last) + tiles)
    }
  }
}

proof fn piece_starts_a_run(piece: Piece, letters: [u8], left: [u8], tiles: Int, deepest: Int) {
  require can_spell(piece, letters) and depths(piece).all(depth => depth <= deepest)
  require deepest <= 3 and can_follow(left, tiles, deepest)
  claim is_run(letters + left, cost(piece) + tiles, 0)

  match piece {
    :single(_) => name_starts_a_run(letters, left, tiles, 0)
    :inside(guest, host) => {
      prove every a: Text {
        every name in host.names() {
          if can_spell(guest, a) { is_run(a + "IN" + name + left, cost(piece) + tiles, 0) }
        }
      } by {
        host_can_follow(name, left, tiles, deepest)
        piece_starts_a_run(guest, a, "IN" + name + left, tiles + 1, deepest - 1)
      }
    }
    :pair(first, _, second) => {
      prove every a: Text, b: Text, position: Position {
        if can_spell(first, a) and can_spell(second, b) and position is not :inside {
          is_run(a + position.word + b + left, cost(piece) + tiles, 0)
            and is_run(b + position.word + a + left, cost(piece) + tiles, 0)
        }
      } by {
        piece_starts_a_run(second, b, left, tiles, deepest)
        run_can_follow(position.word, b + left, cost(second) + tiles)
        piece_starts_a_run(first, a, position.word + b + left, cost(second) + tiles, deepest)

        // And the same, read from the other piece.
        piece_starts_a_run(first, a, left, tiles, deepest)
        run_can_follow(position.word, a + left, cost(first) + tiles)
        piece_starts_a_run(second, b, position.word + a + left, cost(first) + tiles, deepest)
      }
    }
  }
}

proof fn name_starts_a_run(name: [u8], left: [u8], tiles: Int, depth: Int) {
  require is_name(name) and can_finish(left, tiles, depth) and depth <= 3
  claim is_run(name + left, tiles + 1, depth)

  whole = name + left
  prove every next in 0..=left.size {
    whole[name.size..name.size + next] == left[..next] and whole[name.size + next..] == left[next..]
  }
}

// Any joint but IN starts the count again.
proof fn run_can_follow(joint: [u8], run: [u8], tiles: Int) {
  require is_joint(joint) and joint != "IN" and is_run(run, tiles, 0)
  claim can_follow(joint + run, tiles, 3)

  prove (joint + run)[..joint.size] == joint and (joint + run)[joint.size..] == run
}

// A host takes up one level of depth.
proof fn host_can_follow(name: [u8], left: [u8], tiles: Int, deepest: Int) {
  require is_name(name) and can_follow(left, tiles, deepest) and deepest <= 3
  claim can_follow("IN" + name + left, tiles + 1, deepest - 1)

  whole = "IN" + name + left
  prove whole[..2] == Position.inside.word and whole[2..] == name + left
  prove every depth in 0..deepest { can_finish(whole, tiles + 1, depth) } by {
    name_starts_a_run(name, left, tiles, depth + 1)
  }
}
