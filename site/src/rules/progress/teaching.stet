// Teaching Robin words and forgetting them, without spoiling a sheet or the open message.
part of progress

// What teaching or forgetting a word would spoil. A sheet is named by its message, which may be
// empty. Moved tiles are those of a change of message, which are on no saved sheet yet.
pub type Obstacle =
  | sheet(message: Text)
  | moved_tiles
  | tangles_message(Text)
  | in_message(word: Text)

// Teaches all of the words, or none. The moved tiles are protected as a saved sheet's are.
pub fn Progress.teach(edit self, words: [Text], moved: [Piece] = []) {
  claim if fails { identical(self, old self) }
  claim identical(self, Progress { ..old self, taught: @taught })
  claim keeps_sheets(old self, self)
  claim if succeeds {
    @vocabulary().taught == (old self).vocabulary().taught + words
  }

  claim if succeeds
      and not words.is_empty()
      and @vocabulary() returns wider
      and count_readings(moved, wider) returns count {
    count <= 500
  }

  if words.is_empty() { return }

  known = @vocabulary()
  var wider = copy known
  for at, word in words {
    invariant wider.taught == known.taught + words[..at]

    wider.teach(word)
  }

  if puzzle_for(@own_message, known) is not none and puzzle_for(@own_message, wider) is none {
    fail Obstacle.tangles_message(@own_message)
  }

  for sheet, text in @drafts {
    invariant every done, kept in @drafts {
      every line: List<Piece> {
        if not _rest.has(done)
            and done.starts_with("own:")
            and kept == line_text(line)
            and may_lay(line, 16, known) {
          line.is_empty() or may_lay(line, 16, wider)
        }
      }
    }

    message = sheet_names.own_message(sheet) else continue
    if load_board(text, max_tiles, wider) is none
        and load_board(text, max_tiles, known) is not none {
      fail Obstacle.sheet(message)
    }
  }

  _ = Board.of(moved, max_tiles, wider) catch _ { fail Obstacle.moved_tiles }

  proof still_fits(wider.taught, wider)
  @taught = wider.taught
}

// Teaches the message's unknown words and opens it as a puzzle, or else does neither.
pub fn Progress.teach_message(edit self, message: [Text]) -> ignorable Puzzle {
  claim if fails { identical(self, old self) }
  claim keeps_sheets(old self, self)

  var next = self
  next.teach(@vocabulary().unknown_in(message))
  puzzle = Puzzle(message, vocabulary: next.vocabulary())
  next.own_message = puzzle.text()
  self = next
  puzzle
}

pub fn Progress.forget(edit self, word: Str) {
  claim if fails { identical(self, old self) }
  claim identical(self, Progress { ..old self, taught: @taught })
  claim keeps_sheets(old self, self)
  claim if succeeds {
    @vocabulary().taught == (old self).vocabulary().taught.filter(other => other != word)
  }

  known = @vocabulary()
  if puzzle_for(@own_message, known) is some(open) and open.message.has(word) {
    fail Obstacle.in_message(word)
  }

  @taught = known.taught.filter(other => other != word)
  prove if @vocabulary() returns fewer { fewer.is_within(known) } by {
    if @vocabulary() returns fewer { forgetting_is_within(fewer, known, word) }
  }

  proof still_fits(@taught, known)
}
