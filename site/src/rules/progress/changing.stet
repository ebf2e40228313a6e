// What's saved when the open message is changed to another.
part of progress

// Which sheet a changed message opens with.
pub type Opening = same_sheet | carried_tiles | saved_sheet

// The sheet has more tiles than the changed message allows.
pub data Overfull { tiles: Int, allowance: Int }

// Opens a message as `teach_message` does. If its sheet is empty, it gets the tiles, which the
// player may have moved since they were saved for `from`.
pub fn Progress.change_message(
  edit self,
  from: Puzzle,
  tiles: [Piece],
  message: [Text],
) -> Opening {
  spec old_name = "own:" + from.text()
  spec new_name = "own:" + message.join(" ")
  claim if fails { identical(self, old self) } else { @own_message == message.join(" ") }
  claim if succeeds { (result is :same_sheet) == (new_name == old_name) }
  claim if succeeds and result is not :carried_tiles { identical(@drafts, old @drafts) }

  // No arrangement is lost. The new message's is one that's within its allowance.
  claim every sheet: Text, line: List<Piece>, allowance: Allowance {
    if sheet != new_name and (old self).holds(sheet, line, allowance) {
      @opens_with(sheet, line, allowance)
    }
  }

  claim every line: List<Piece> {
    if succeeds
        and Puzzle(message, vocabulary: @vocabulary()) returns puzzle
        and (old self).holds(new_name, line, puzzle.allowance)
        and not line.is_empty() {
      result is not :carried_tiles and @opens_with(new_name, line, puzzle.allowance)
    }
  }

  // Another message with nothing on its sheet gets the tiles, and can hold them.
  claim if succeeds
      and Puzzle(message, vocabulary: @vocabulary()) returns puzzle
      and new_name != old_name
      and ((old @drafts).get(new_name) else "") == "" {
    result is :carried_tiles and @opens_with(new_name, tiles, puzzle.allowance)
  }

  var next = self
  allowance = next.teach_message(message).allowance
  (old_sheet, new_sheet) = (sheet_names.own(from.text()), sheet_names.own(next.own_message))

  opening = if new_sheet == old_sheet {
    Opening.same_sheet
  } else if next.draft(new_sheet, allowance).line.is_empty() {
    if tile_count(tiles) > allowance { fail Overfull { tiles: tile_count(tiles), allowance } }

    carried = Board.of(tiles, allowance, next.vocabulary()) catch _ { fail Obstacle.moved_tiles }
    next.keep_draft(new_sheet, carried.line)
    prove next.opens_with(new_sheet, carried.line, allowance)
    Opening.carried_tiles
  } else {
    Opening.saved_sheet
  }

  self = next
  opening
}
