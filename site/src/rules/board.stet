// An arrangement that the suitor can afford, and that Robin can read out in full.
import ./moves { Move, after_move }
import ./notation { line_text }
import ./pieces { Piece, line_cost, tile_count }
import ./reading { count_readings, readings }
import ./spelling { piece_spelling_count, spelling_count, spellings }
import ./vocabulary { Vocabulary, built_in }

pub const max_tiles = 16

// Every reading has to be shown, and sixteen tiles could have over a million. Each fork doubles the
// spellings, and each spelling may split into words in many ways, so both are limited.
const max_forks = 8
const max_readings = 500

// A tile any deeper inside others would be too small to see.
pub const max_nesting = 3

pub type Allowance = Int where 1 <= it <= max_tiles

// An arrangement is outgrown if it once fitted, and words that were taught since give it too many
// readings.
pub type Refusal = out_of_tiles | too_many_readings | too_deep | impossible | outgrown

// The limits as README.md gives them. The numbers are written out again so that a slip in one of
// the constants above fails a proof.
pub spec fn may_lay(line: [Piece], allowance: Int, vocabulary: Vocabulary) -> Bool {
  line_cost(line) <= allowance <= 16
    and spelling_count(line) <= 256
    and count_readings(line, vocabulary) returns _
    and count_readings(line, vocabulary) <= 500
    and is_shallow(line)
}

// No tile is inside more than three others.
pub spec fn is_shallow(line: [Piece]) -> Bool {
  line.all(piece => depths(piece).all(depth => depth <= 3))
}

// For each tile in the piece, how many others it's inside.
pub spec fn depths(piece: Piece) -> [Int] {
  claim result.has(0)

  match piece {
    :single(_) => [0]
    :inside(guest, _) => depths(guest).map(depth => depth + 1) + [0]
    :pair(first, _, second) => depths(first) + depths(second)
  }
}

pub type Board {
  pub readonly line: List<Piece>,
  pub readonly allowance: Allowance,
  pub readonly vocabulary: Vocabulary,
}
  claim @line.is_empty() or may_lay(@line, @allowance, @vocabulary)

// The counts that the limits go by are the sizes of the lists themselves.
pub proof fn lists_are_short(line: [Piece], allowance: Int, vocabulary: Vocabulary) {
  require may_lay(line, allowance, vocabulary)
  claim if spellings(line) returns spelled { spelled.size <= 256 }
  claim if readings(line, vocabulary) returns found { found.size <= 500 }
}

pub fn Board.empty(allowance: Allowance, vocabulary: Vocabulary = built_in) -> Board {
  Board { line: [], allowance, vocabulary }
}

pub fn Board.of(line: [Piece], allowance: Allowance, vocabulary: Vocabulary = built_in) -> Board {
  claim succeeds == may_lay(line, allowance, vocabulary)
  claim if succeeds { result.line == line and result.allowance == allowance }
  claim if succeeds { identical(result.vocabulary, vocabulary) }

  if tile_count(line) > allowance { fail Refusal.out_of_tiles }
  if tangle(line, vocabulary) is some(refusal) { fail refusal }

  Board { line, allowance, vocabulary: copy vocabulary }
}

// As `Board.of`, for a caller that doesn't need to know why a line is refused.
pub fn board_for(line: [Piece], allowance: Allowance, vocabulary: Vocabulary) -> Board? {
  Board.of(line, allowance, vocabulary) catch _ { return none }
}

// The board that some text describes, if it's one that a player could have made.
pub fn load_board(text: Str, allowance: Allowance, vocabulary: Vocabulary) -> Board? {
  claim if result is some(board) {
    board.allowance == allowance and identical(board.vocabulary, vocabulary)
  }

  claim every line: List<Piece> {
    if text == line_text(line) and may_lay(line, allowance, vocabulary) { result?.line == line }
  }

  board_for(try notation.parse(text), allowance, vocabulary)
}

pub fn Board.tiles_used(self) -> Int { tile_count(@line) }

// Returns the index of the piece to select next.
pub fn Board.apply(edit self, move: Move) -> Int {
  claim if fails { identical(self, old self) } else { after_move(old @line, move)?.line == @line }
  claim succeeds
    == (after_move(old @line, move) is some(outcome)
      and may_lay(outcome.line, @allowance, @vocabulary))
  claim @allowance == old @allowance and identical(@vocabulary, old @vocabulary)

  outcome = after_move(@line, move) else fail Refusal.impossible
  self = Board.of(outcome.line, @allowance, @vocabulary)
  outcome.focus
}

// Why a line is too tangled to read or to draw, if it is.
fn tangle(line: [Piece], vocabulary: Vocabulary) -> Refusal? {
  if line_forks(line) > max_forks or count_readings(line, vocabulary) > max_readings {
    return :too_many_readings
  }

  if line.any(piece => nesting(piece) > max_nesting) { return :too_deep }

  none
}

fn line_forks(line: [Piece]) -> Int {
  claim result >= 0 and spelling_count(line) == 1 << result

  var count = 0
  for at, piece in line {
    invariant count >= 0 and spelling_count(line[..at]) == 1 << count

    count += forks(piece)
  }

  count
}

// How many things in a piece can be read in two ways.
fn forks(piece: Piece) -> Int {
  claim result >= 0 and piece_spelling_count(piece) == 1 << result

  match piece {
    :single(tile) => tile.names().size - 1
    :inside(guest, host) => forks(guest) + host.names().size - 1
    :pair(first, _, second) => forks(first) + forks(second) + 1
  }
}

// How many tiles the innermost tile is inside.
fn nesting(piece: Piece) -> Int {
  claim result >= 0 and depths(piece).has(result) and depths(piece).all(depth => depth <= result)

  match piece {
    :single(_) => 0
    :inside(guest, _) => nesting(guest) + 1
    :pair(first, _, second) => max(nesting(first), nesting(second))
  }
}
