import ./helpers { line }
import ./notation

fn after(text: Str, move: Move) -> (Text, Int)? {
  after_move(line(text), move).map(outcome => (notation.write(outcome.line), outcome.focus))
}

test "a new tile goes in a gap or joins a piece" {
  w = Source.supply(:letter('W'))
  expect after("", :place(w, :gap(0))) == ("W", 0)
  expect after("A G", :place(w, :gap(1))) == ("A W G", 1)
  expect after("A G", :place(w, :grouped(:inside, 1))) == ("A (W in G)", 1)
}

test "a piece on the line lands where it was aimed, from either side" {
  expect after("A B C", :place(:line(0), :gap(2))) == ("B A C", 1)
  expect after("A B C", :place(:line(0), :gap(3))) == ("B C A", 2)
  expect after("A B C", :place(:line(2), :gap(0))) == ("C A B", 0)
  expect after("A B C", :place(:line(1), :gap(2))) == ("A B C", 1)
  expect after("A B C", :place(:line(0), :grouped(:on, 2))) == ("B (A on C)", 1)
  expect after("A B C", :place(:line(2), :grouped(:under, 0))) == ("(C under A) B", 0)
}

test "a group is taken apart one layer at a time, or removed whole" {
  expect after("A ((L on G) in G) B", :take_apart(1)) == ("A (L on G) G B", 2)
  expect after("A ((L on G) in G) B", :remove(1)) == ("A B", 0)
  expect after("A B", :clear) == ("", 0)
}

test "a move that makes no sense is refused" {
  expect after("A B", :place(:line(1), :grouped(:on, 1))) is none
  expect after("A B", :place(:line(2), :gap(0))) is none
  expect after("A B", :place(:line(0), :gap(3))) is none
  expect after("A B", :take_apart(0)) is none
  expect after("", :remove(0)) is none
}

// A plain model of placing. Each piece has a slot, and so does each gap, so no index ever shifts.
fn placed(given: [Piece], source: Source, spot: Spot) -> Outcome? {
  var slots: List<Piece?> = List.filled(2 * given.size + 1, none)
  for index, piece in given { slots[2 * index + 1] = piece }

  held = match source {
    :supply(tile) => Piece.single(tile)
    :line(index) => try given.get(index)
  }

  if source is :line(index) { slots[2 * index + 1] = none }
  (slot, landed) = match spot {
    :gap(index) => (2 * index, held)
    :grouped(position, index) =>
      (2 * index + 1, join(held, position, try try slots.get(2 * index + 1)))
  }

  if not (0 <= slot < slots.size) { return none }
  slots[slot] = landed
  Outcome {
    line: slots.filter_map(piece => piece),
    focus: slots[..slot].count(piece => piece is not none),
  }
}

test "every way to place a piece in a line of up to six agrees with the model" {
  pieces = line("A (B in C) D (E on F) bee (G beside H)")
  for size in 0..=pieces.size {
    indexes = List.filled_by(size + 3, i => i - 1)
    sources = indexes.map(index => Source.line(index)) + [Source.supply(:letter('W'))]
    spots = indexes.flat_map(
      index => Position.all.map(position => Spot.grouped(position, index)) + [Spot.gap(index)]
    )
    for source in sources {
      for spot in spots {
        expect after_move(pieces[..size], :place(source, spot))
          == placed(pieces[..size], source, spot)
      }
    }
  }
}
