import ./helpers { line }
import ./pieces

// These were worked out by hand, with the allowance that each scene should have.
const solutions: List<(Text, Int)> = [
  ("(W in G)", 2),
  ("(H on E) Y", 3),
  ("C (L over cup)", 3),
  ("T (H under I) S N ear", 8),
  ("S I (T beside M) E", 5),
  ("K E E P ((S in G) in G)", 7),
  ("(S on ear)", 4),
  ("(D in (E beside M)) E", 4),
  ("I W (ant on L) Y ewe", 8),
  ("ewe R (S on (G in M)) Y heart", 9),
  ("(L over E) M (A in S)", 6),
  ("M A R R Y M (E under star) (S in S) P ring", 14),
]

test "each scene is solved by a handmade arrangement that's as cheap as the known one" {
  expect scenes.size == solutions.size
  for at, (text, allowance) in solutions {
    given = scenes[at].puzzle()
    expect given.allowance == allowance
    expect given.is_solved_by(line(text))
    expect given.fewest_tiles() == pieces.tile_count(line(text))
  }
}

test "no scene can be solved by just spelling it out" {
  expect scenes.all(scene => scene.puzzle().allowance < scene.puzzle().letter_count())
}
