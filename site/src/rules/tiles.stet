// What a tile can bear, and the names that it goes by.

pub type Letter = u8 where 'A' <= it <= 'Z'

// A drawing is read as its name, or as its other name if it has one.
pub table Drawing | first_name: Str | other_name: Str? {
  bee             | "BEE"           | "BE"
  ewe             | "EWE"           | "YOU"
  heart           | "HEART"         | "LOVE"
  ring            | "RING"          | none
  ear             | "EAR"           | none
  hat             | "HAT"           | none
  ant             | "ANT"           | none
  nest            | "NEST"          | none
  cup             | "CUP"           | "TEA"
  can             | "CAN"           | "TIN"
  knot            | "KNOT"          | "NOT"
  four            | "FOUR"          | "FOR"
  sun             | "SUN"           | none
  moon            | "MOON"          | none
  star            | "STAR"          | none
  house           | "HOUSE"         | "HOME"
}

pub type Tile = letter(Letter) | drawing(Drawing)

// These are the names that the page lists under a drawing, and the only ones that are read.
pub fn Tile.names(self) -> List<Text> {
  match self {
    :letter(letter) => ["{Char(letter)}"]
    :drawing(drawing) => match drawing.other_name {
      some(other) => [drawing.first_name, other]
      none => [drawing.first_name]
    }
  }
}

// A letter's label is in capitals and a drawing's isn't, so no two tiles share one.
pub fn Tile.label(self) -> Text {
  match self {
    :letter(letter) => "{Char(letter)}"
    :drawing(drawing) => drawing.name
  }
}

pub const letter_tiles: List<Tile> = List.filled_by(26, i => Tile.letter(u8('A' + i)))
pub const drawing_tiles: List<Tile> = Drawing.all.map(drawing => Tile.drawing(drawing))
pub const all_tiles: List<Tile> = letter_tiles + drawing_tiles

pub fn labeled(label: Str) -> Tile? { all_tiles.first_where(tile => tile.label() == label) }

expect all_tiles.all(tile => labeled(tile.label()) == tile)
expect labeled("ewe")?.names() == ["EWE", "YOU"]
expect labeled("w") is none
