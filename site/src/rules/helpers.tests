import ./notation
import ./pieces { Piece }

pub fn line(text: Str) -> List<Piece> { notation.parse(text) else panic("can't parse {text}") }

pub fn piece(text: Str) -> Piece { line("({text})")[0] }
