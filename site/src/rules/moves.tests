import ./helpers { line }
import ./notation

fn after(text: Str, move: Move) -> (Text, Int)? {
  after_move(line(text), move).map(outcome => (notation.write(outcome.line), outcome.focus))
}

test "a new tile goes in a gap or joins a piece" {
  w = Source.supply(:letter('W'))
  expect after("", :place(w, :gap(0))) == ("W", 0)
  expect after("A G", :place(w, :gap(1))) == ("A W G", 1)
  expect after("A G", :place(w, :grouped(:inside, 1))) == ("A (W in G)", 1)
}

test "a piece on the line lands where it was aimed, from either side" {
  expect after("A B C", :place(:line(0), :gap(2))) == ("B A C", 1)
  expect after("A B C", :place(:line(0), :gap(3))) == ("B C A", 2)
  expect after("A B C", :place(:line(2), :gap(0))) == ("C A B", 0)
  expect after("A B C", :place(:line(1), :gap(2))) == ("A B C", 1)
  expect after("A B C", :place(:line(0), :grouped(:on, 2))) == ("B (A on C)", 1)
  expect after("A B C", :place(:line(2), :grouped(:under, 0))) == ("(C under A) B", 0)
}

test "a group is taken apart one layer at a time, or removed whole" {
  expect after("A ((L on G) in G) B", :take_apart(1)) == ("A (L on G) G B", 2)
  expect after("A ((L on G) in G) B", :remove(1)) == ("A B", 0)
  expect after("A B", :clear) == ("", 0)
}

test "a move that makes no sense is refused" {
  expect after("A B", :place(:line(1), :grouped(:on, 1))) is none
  expect after("A B", :place(:line(2), :gap(0))) is none
  expect after("A B", :place(:line(0), :gap(3))) is none
  expect after("A B", :take_apart(0)) is none
  expect after("", :remove(0)) is none
}
