// What's kept between visits. Arrangements are kept as text, and are checked again when they're
// read, so nothing that's saved can break a rule or win a heart that it hasn't earned.
import json { Json }
import ./board { Allowance, Board, load_board, max_tiles, may_lay }
import ./notation { line_text }
import ./pieces { Piece, line_cost, tile_count }
import ./prize { Prize, is_unbeaten, prize_for, solves }
import ./puzzle { Puzzle, puzzle_for }
import ./reading { count_readings, fewer_readings }
import ./sheet_names
import ./vocabulary { Vocabulary, built_in, forgetting_is_within, sentences_differ }

part progress/hearts, progress/teaching, progress/changing, proofs/progress

pub type Progress {
  // The scene that was open last, or none for the player's own words.
  pub scene: Int? = 0,
  // The message that the player has set, if it isn't empty.
  pub own_message: Text = "",
  // What was last on each sheet, by the sheet's name.
  drafts: Map<Text, Text> = Map(),
  // The cheapest solution to each of the story's messages.
  best: Map<Text, Text> = Map(),
  // The words that the player has taught Robin.
  taught: List<Text> = [],
}
  // No other module can write `best`, and only one method does.
  claim every method except [keep_if_best] { identical(@best, old @best) }
  // Teaching and forgetting leave the text of every sheet alone.
  claim every method except [keep_draft, change_message] { identical(@drafts, old @drafts) }

pub Progress is Json

pub fn Progress.new() -> Progress {
  claim result.best.is_empty()

  Progress {}
}

pub fn Progress.vocabulary(self) -> Vocabulary { Vocabulary.of(@taught) }

// The story uses only built-in words.
pub fn Progress.vocabulary_for(self, sheet: Str) -> Vocabulary {
  if sheet_names.own_message(sheet) is not none { @vocabulary() } else { built_in }
}

pub fn Progress.draft(self, sheet: Str, allowance: Allowance) -> Board {
  claim result.allowance == allowance
  claim if (@drafts.get(sheet) else "") == "" { result.line.is_empty() }
  claim result.vocabulary.taught
    == if sheet.starts_with("own:") { @vocabulary().taught } else { [] }
  claim every line: List<Piece> {
    if @drafts.get(sheet) is some(text)
        and text == line_text(line)
        and may_lay(line, allowance, result.vocabulary) {
      result.line == line
    }
  }

  prove line_text(List<Piece>()) == "" and line_cost(List<Piece>()) == 0
  vocabulary = @vocabulary_for(sheet)
  load_board(@drafts.get(sheet) else "", allowance, vocabulary)
    else Board.empty(allowance, vocabulary)
}

pub fn Progress.keep_draft(edit self, sheet: Str, line: [Piece]) {
  claim @drafts.get(sheet) is some(text) and text == line_text(line)
  claim every other: Text {
    other == sheet or @drafts.get(other) == (old @drafts).get(other)
  }

  @drafts[sheet] = notation.write(line)
}
