// The best solution to each of the story's messages, and the heart that it wins.
part of progress

// The cheapest solution that the player has found.
pub fn Progress.solution(self, puzzle: Puzzle) -> List<Piece>? {
  // Whatever text has been saved, only a solution comes out.
  claim if result is some(line) { solves(line, puzzle) and @best.has(puzzle.text()) }

  board = try load_board(try @best.get(puzzle.text()), puzzle.allowance, puzzle.vocabulary)
  if puzzle.is_solved_by(board.line) { board.line } else { none }
}

pub fn Progress.prize(self, puzzle: Puzzle) -> Prize {
  claim (result is not :unsolved) == (@solution(puzzle) is not none)
  claim (result is :golden) == (@solution(puzzle) is some(line) and is_unbeaten(line, puzzle))

  prize_for(puzzle, @solution(puzzle) else return :unsolved)
}

pub fn Progress.keep_if_best(edit self, puzzle: Puzzle, board: Board) {
  require board.vocabulary.taught == puzzle.vocabulary.taught
  claim if not solves(board.line, puzzle) { identical(self, old self) }
  claim identical(self, Progress { ..old self, best: @best })

  // The other messages keep what they had.
  claim every other: Puzzle {
    if other.message != puzzle.message { @best.get(other.text()) == (old @best).get(other.text()) }
  } by {
    sentences_differ(other.message, other.vocabulary, puzzle.message, puzzle.vocabulary)
  }

  // A solution is never passed over for a dearer one, and nor is the best so far.
  claim if @solution(puzzle) returns kept {
    if solves(board.line, puzzle) { is_as_cheap(kept, board.line) }
  }

  claim if @solution(puzzle) returns kept {
    if (old self).solution(puzzle) is some(earlier) { is_as_cheap(kept, earlier) }
  }

  // What's kept is one of those two, so no heart is better than the player has earned.
  claim if @solution(puzzle) returns some(kept) { kept == board.line or identical(self, old self) }

  if not puzzle.is_solved_by(board.line) { return }
  if @solution(puzzle) is some(earlier) and tile_count(earlier) < board.tiles_used() { return }

  proof fewer_readings(board.line, puzzle.vocabulary, board.vocabulary)
  @best[puzzle.text()] = notation.write(board.line)
}
