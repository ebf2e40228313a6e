// What the claims about Progress mean, and the lemma that they share. None of this is built.
part of progress

// Whatever arrangement a sheet held before, it still opens with.
spec fn keeps_sheets(before: Progress, after: Progress) -> Bool {
  every sheet: Text, line: List<Piece>, allowance: Allowance {
    if before.drafts.get(sheet) is some(text)
        and text == line_text(line)
        and before.vocabulary_for(sheet) returns vocabulary
        and may_lay(line, allowance, vocabulary)
        and after.draft(sheet, allowance) returns board {
      board.line == line
    }
  }
}

// This arrangement is saved on the sheet, and is within the limits.
spec fn Progress.holds(self, sheet: Text, line: [Piece], allowance: Allowance) -> Bool {
  @drafts.get(sheet) is some(text)
    and text == line_text(line)
    and @vocabulary_for(sheet) returns _
    and may_lay(line, allowance, @vocabulary_for(sheet))
}

spec fn Progress.opens_with(self, sheet: Text, line: [Piece], allowance: Allowance) -> Bool {
  if @draft(sheet, allowance) returns board { board.line == line }
}

spec fn is_as_cheap(kept: List<Piece>?, line: [Piece]) -> Bool {
  kept is some(solution) and line_cost(solution) <= line_cost(line)
}

// A line that's within the limits stays so with these words, if they add no way to read anything.
proof fn still_fits(words: [Text], more: Vocabulary) {
  claim every line: List<Piece>, allowance: Int {
    if Vocabulary.of(words) returns fewer
        and fewer.is_within(more)
        and may_lay(line, allowance, more)
        and count_readings(line, fewer) returns _ {
      may_lay(line, allowance, fewer)
    }
  } by {
    if Vocabulary.of(words) returns fewer and fewer.is_within(more) {
      fewer_readings(line, fewer, more)
    }
  }
}
