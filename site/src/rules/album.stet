// The story so far, in the player's own arrangements.
import ./pieces { Piece, tile_count }
import ./prize { Prize, prize_for }
import ./progress { Progress }
import ./story { scenes }

pub data Entry { key scene_index: Int, message: Text, line: List<Piece>, prize: Prize }

pub data Album { entries: List<Entry> = [], letters: Int = 0, tiles: Int = 0 }

pub fn Album.of(progress: Progress) -> Album {
  var album = Album {}
  for scene_index, scene in scenes {
    puzzle = scene.puzzle()
    line = progress.solution(puzzle) else continue
    album.letters += puzzle.letter_count()
    album.tiles += tile_count(line)
    album.entries.push(Entry {
      scene_index,
      message: puzzle.text(),
      line,
      prize: prize_for(puzzle, line),
    })
  }

  album
}

pub fn Album.golden_hearts(self) -> Int { @entries.count(entry => entry.prize is :golden) }
