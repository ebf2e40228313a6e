// The names that sheets are saved under. Saved games hold these, so they can't change.

// A player's message may be one of the story's too, and it has a sheet of its own even then.
const story_prefix = "story:"
const own_prefix = "own:"

pub fn story(message: Str) -> Text { story_prefix + message }

// The message is empty for the sheet that's used when none has been typed.
pub fn own(message: Str) -> Text { own_prefix + message }

// The message of an Own words sheet, or none for any other sheet.
pub fn own_message(name: Str) -> Str? { name.strip_prefix(own_prefix) }

expect story("WING") == "story:WING" and own_message("story:WING") is none
expect own("BE MINE") == "own:BE MINE" and own_message("own:BE MINE") == "BE MINE"
expect own("") == "own:" and own_message("own:") == ""
