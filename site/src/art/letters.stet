// An alphabet of pen strokes. It's drawn here, and not taken from a font, so that each letter is
// known to have a hollow where another piece can sit.
import ../rules/tiles { Letter }

// The strokes fill a square of 100, and the middle of the hollow is at (x, y).
pub data Glyph { strokes: Text, x: F64, y: F64 }

pub fn glyph(letter: Letter) -> Glyph {
  (strokes, x, y) = shape(letter)
  Glyph { strokes, x: F64(x), y: F64(y) }
}

table shape(letter: Letter) -> (Str, Int, Int) {
  'A'  => ("M0 100C14 50 26 0 50 0S86 50 100 100M6 80H94", 50, 49)
  'B'  => ("M8 0V100H62C106 100 106 40 62 40H8M8 0H58C92 0 92 40 58 40", 47, 70)
  'C'  => ("M92 20A50 50 0 1 0 92 80", 52, 50)
  'D'  => ("M6 0V100H44C116 100 116 0 44 0Z", 48, 50)
  'E'  => ("M92 0H10V100H92M10 48H64", 70, 68)
  'F'  => ("M92 0H12V100M12 42H72", 58, 75)
  'G'  => ("M88 14A50 50 0 1 0 100 54H74", 43, 50)
  'H'  => ("M6 0V100M94 0V100M6 54H94", 50, 24)
  'I'  => ("M50 0V100M18 0H82M18 100H82", 78, 50)
  'J'  => ("M48 0H86V64C86 112 10 112 10 68", 50, 54)
  'K'  => ("M10 0V100M88 0L10 60M36 42L92 100", 78, 50)
  'L'  => ("M14 0V100H92", 56, 60)
  'M'  => ("M0 100V0L50 52L100 0V100", 50, 78)
  'N'  => ("M6 100V0L94 100V0", 62, 28)
  'O'  => ("M0 50A50 50 0 1 0 100 50A50 50 0 1 0 0 50", 50, 50)
  'P'  => ("M10 100V0H58C106 0 106 62 58 62H10", 48, 31)
  'Q'  => ("M0 50A50 50 0 1 0 100 50A50 50 0 1 0 0 50M68 72L100 104", 48, 47)
  'R'  => ("M10 100V0H56C104 0 104 60 56 60H10M56 60L92 100", 47, 30)
  'S'  => ("M88 14C70 -8 12 -6 12 24C12 54 92 36 92 72C92 106 24 108 6 84", 50, 71)
  'T'  => ("M2 0H98M50 0V100", 78, 42)
  'U'  => ("M6 0V58C6 114 94 114 94 58V0", 50, 50)
  'V'  => ("M0 0L50 100L100 0", 50, 24)
  'W'  => ("M-6 0L20 100L50 44L80 100L106 0", 50, 18)
  'X'  => ("M6 0L94 100M94 0L6 100", 50, 18)
  'Y'  => ("M2 0L50 58L98 0M50 58V100", 50, 16)
  else => ("M8 0H92L8 100H92", 72, 68)
}
