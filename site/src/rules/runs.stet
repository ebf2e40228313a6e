// Why the solver can ignore how tiles are grouped. However an arrangement is nested, what it spells
// is a run of its tiles' names, with at most one position between each two. None of this is built.
import ./pieces { Piece, Position, cost, line_cost }
import ./spelling { can_spell, line_can_spell }
import ./tiles { Tile }

pub spec fn is_name(letters: [u8]) -> Bool {
  claim if result { letters.size > 0 }

  any tile: Tile {
    any name in tile.names() { letters == name }
  }
}

// What can come between two names.
pub spec fn is_joint(letters: [u8]) -> Bool {
  letters.is_empty() or any position: Position { letters == position.word }
}

pub spec fn is_run(letters: [u8], tiles: Int) -> Bool {
  decreases max(tiles, 0)
  claim if result { 1 <= tiles <= letters.size }

  if tiles <= 1 { return tiles == 1 and is_name(letters) }
  any end in 0..=letters.size {
    any next in end..=letters.size {
      is_name(letters[..end])
        and is_joint(letters[end..next])
        and is_run(letters[next..], tiles - 1)
    }
  }
}

// After a name, `tiles` more tiles can spell what's left.
pub spec fn can_finish(left: [u8], tiles: Int) -> Bool {
  if tiles == 0 { return left.is_empty() }
  any next in 0..=left.size { is_joint(left[..next]) and is_run(left[next..], tiles) }
}

pub proof fn run_starts_with_a_name(letters: [u8], tiles: Int) {
  require is_run(letters, tiles)
  claim any end in 0..=letters.size {
    is_name(letters[..end]) and can_finish(letters[end..], tiles - 1)
  }
}

pub proof fn line_spells_a_run(line: [Piece], letters: [u8]) {
  require line.size > 0 and line_can_spell(line, letters)
  claim is_run(letters, line_cost(line))

  (earlier, last) = (line[..line.size - 1], line[line.size - 1])
  prove every a: Text, b: Text {
    if line_can_spell(earlier, a) and can_spell(last, b) { is_run(a + b, line_cost(line)) }
  } by {
    piece_spells_a_run(last, b)
    if earlier.size > 0 {
      line_spells_a_run(earlier, a)
      runs_join(a, line_cost(earlier), "", b, cost(last))
    }
  }
}

proof fn piece_spells_a_run(piece: Piece, letters: [u8]) {
  require can_spell(piece, letters)
  claim is_run(letters, cost(piece))

  match piece {
    :single(_) => {}
    :inside(guest, host) => {
      prove every a: Text {
        every name in host.names() {
          if can_spell(guest, a) { is_run(a + "IN" + name, cost(piece)) }
        }
      } by {
        piece_spells_a_run(guest, a)
        runs_join(a, cost(guest), "IN", name, 1)
      }
    }
    :pair(first, _, second) => {
      prove every a: Text, b: Text, position: Position {
        if can_spell(first, a) and can_spell(second, b) {
          is_run(a + position.word + b, cost(piece)) and is_run(b + position.word + a, cost(piece))
        }
      } by {
        piece_spells_a_run(first, a)
        piece_spells_a_run(second, b)
        runs_join(a, cost(first), position.word, b, cost(second))
        runs_join(b, cost(second), position.word, a, cost(first))
      }
    }
  }
}

proof fn runs_join(a: [u8], a_tiles: Int, joint: [u8], b: [u8], b_tiles: Int) {
  require is_run(a, a_tiles) and is_joint(joint) and is_run(b, b_tiles)
  decreases a_tiles
  claim is_run(a + joint + b, a_tiles + b_tiles)

  if a_tiles == 1 {
    run_grows(a, joint, b, b_tiles)
  } else {
    prove every end in 0..=a.size {
      every next in end..=a.size {
        if is_name(a[..end]) and is_joint(a[end..next]) and is_run(a[next..], a_tiles - 1) {
          is_run(a + joint + b, a_tiles + b_tiles)
        }
      }
    } by {
      // Join what follows the first name.
      runs_join(a[next..], a_tiles - 1, joint, b, b_tiles)

      // Then put that name back in front.
      run_grows(a[..end], a[end..next], a[next..] + joint + b, a_tiles - 1 + b_tiles)
    }
  }
}

proof fn run_grows(name: [u8], joint: [u8], rest: [u8], tiles: Int) {
  require is_name(name) and is_joint(joint) and is_run(rest, tiles)
  claim is_run(name + joint + rest, tiles + 1)

  whole = name + joint + rest
  (end, next) = (name.size, name.size + joint.size)
  prove whole[..end] == name and whole[end..next] == joint and whole[next..] == rest
}
