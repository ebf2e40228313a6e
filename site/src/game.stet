// Which message the player is working on, and what they've won.
import storage
import ./rules/board { Board, max_tiles }
import ./rules/pieces { Piece }
import ./rules/progress { Progress }
import ./rules/puzzle { Puzzle }
import ./rules/story { scenes }

live saved = storage.slot("proposal-in-pieces", Progress {})

// The open scene, or none for the player's own words. It doesn't follow what's saved, so that two
// tabs can be on different scenes.
pub var scene_index: Int? = @saved.value.scene.map(index => index.clamp(0, scenes.size - 1))

pub live scene = @scene_index.map(index => scenes[index])
pub live puzzle: Puzzle? = @scene?.puzzle
pub live message: List<Text> = @puzzle?.message else []
pub live prizes = scenes.map(each => @saved.value.prize(each.puzzle))

pub fn choose(index: Int?) {
  @scene_index = index
  @saved.change(it => it.scene = index)
}

pub fn draft() -> Board {
  @saved.value.draft(@message.join(" "), @puzzle?.allowance else max_tiles)
}

pub fn keep(line: [Piece]) {
  (key, story_puzzle) = (@message.join(" "), @scene?.puzzle)
  @saved.change(it => {
    it.keep_draft(key, line)
    if story_puzzle is some(solving) { it.keep_if_best(solving, line) }
  })
}
