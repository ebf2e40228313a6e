// The card that says what to spell, and how it's going.
import icons { Icon }
import ../bench
import ../rules/hearing { letters_spelled }
import ../rules/progress { Prize, prize_for }
import ../rules/puzzle { Puzzle }
import ../rules/story { Scene, scenes }

pub view SceneCard(scene: Scene, index: Int) {
  live prize = prize_for(scene.puzzle, bench.line)

  <section class="task" aria-label="Your message">
    <p class="eyebrow">"{scene.hour.title} · {index + 1} of {scenes.size}"</p>
    <p class="setting">{scene.setting}</p>
    <Message puzzle={scene.puzzle}/>
    <footer>
      <Verdict puzzle={scene.puzzle} prize={@prize}/>
      if @prize is not :unsolved and index + 1 < scenes.size {
        <button class="primary" on.click={bench.open(index + 1)}>
          "Next message" <Icon name={icons.arrow_right}/>
        </button>
      }
    </footer>
  </section>
}

pub view OwnWordsCard() {
  <section class="task" aria-label="Your message">
    <p class="eyebrow">"Your own words"</p>
    <p class="setting">"Say anything you like, and see what Robin makes of it."</p>
  </section>
}

// The letters light up for as far as the arrangement spells them.
view Message(puzzle: Puzzle) {
  live spelled = letters_spelled(bench.line, puzzle.message)

  <h2 class="message" aria-label="Spell {puzzle.text()}">
    for at, word in puzzle.message key at {
      start = puzzle.message[..at].sum(earlier => earlier.size)
      <span class="word">
        for i, letter in word.bytes key i {
          <span class.spelled={start + i < @spelled}>"{Char(letter)}"</span>
        }
      </span>
    }
  </h2>
}

view Verdict(puzzle: Puzzle, prize: Prize) {
  live letters = puzzle.message.join("").size.with_noun("letter", "letters")
  live used = bench.tiles_used.with_noun("tile", "tiles")

  <p class="verdict" data-prize={prize.name} role="status">
    match prize {
      :unsolved => "Spell {@letters} with {puzzle.allowance.with_noun("tile", "tiles")}."
      :heart => "Said with {@used}! A golden heart takes {puzzle.fewest_tiles()}."
      :golden => "Said with {@used}. That's a golden heart!"
    }
  </p>
}
