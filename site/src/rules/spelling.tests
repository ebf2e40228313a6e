import ./helpers { line }

fn spelled(text: Str) -> List<Text> { spellings(line(text)) }

test "each position says its own name" {
  expect spelled("(W in G)") == ["WING"]
  expect spelled("(S on G)") == ["SONG", "GUNDERS"]
  expect spelled("(L over S)") == ["LOVERS", "SUNDERL"]
  expect spelled("(S under L)") == ["SUNDERL", "LOVERS"]
  expect spelled("(U beside I)") == ["UBESIDEI", "IBESIDEU"]
}

test "a line is read from left to right, with every name of each drawing" {
  expect spelled("") == [""]
  expect spelled("bee (M in E)") == ["BEEMINE", "BEMINE"]
  expect spelled("I heart ewe") == ["IHEARTEWE", "IHEARTYOU", "ILOVEEWE", "ILOVEYOU"]
  expect spelled("(I in heart)") == ["IINHEART", "IINLOVE"]
}

test "a group is read whole inside another group" {
  expect spelled("((S in G) in G)") == ["SINGING"]
  expect spelled("((L on G) in G)") == ["LONGING", "GUNDERLING"]
  expect spelled("(L on (G in G))") == ["LONGING", "GINGUNDERL"]
}
