import ./notation
import ./pieces { Piece }

pub fn line(text: Str) -> List<Piece> { notation.parse(text) else panic("can't parse {text}") }

pub fn piece(text: Str) -> Piece { line("({text})")[0] }

// This has exactly as many readings as a board may have, which is 500.
pub const most_readings = "((bee over moon) on A) A can (house over can) knot"
