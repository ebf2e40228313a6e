// A message to spell, with how it's going and the hints for it.
import ../art/picture { Strip }
import ../bench
import ../rules/hearing { letters_spelled }
import ../rules/notation
import ../rules/prize { Prize }
import ../rules/puzzle { Puzzle }
import ../rules/vocabulary { letters_in }
import ./panel { Panel }

// The children go in a footer, below the message.
pub view Challenge(puzzle: Puzzle, is_hinted: Bool, children: view()) {
  <Message puzzle={puzzle} is_hinted={is_hinted}/>
  <footer>children()</footer>
}

// How the arrangement is doing, with Hint and then Show me until it wins a golden heart.
pub view Coaching(puzzle: Puzzle, prize: Prize, edit is_hinted: Bool) {
  var is_peeking = false

  <Verdict puzzle={puzzle} prize={prize} is_hinted={@is_hinted}/>
  if prize is not :golden {
    <button
      class="small"
      on.click={if @is_hinted { @is_peeking = true } else { @is_hinted = true }}
    >
      if @is_hinted { "Show me" } else { "Hint" }
    </button>
  }
  if @is_peeking {
    <Panel title="One way to say it" on.close={@is_peeking = false}>
      <Strip line={puzzle.known}/>
      <p class="recipe">{notation.write(puzzle.known)}</p>
    </Panel>
  }
}

// The letters light up for as far as the arrangement spells them.
view Message(puzzle: Puzzle, is_hinted: Bool) {
  live spelled = letters_spelled(bench.line, puzzle.message)
  live hints = puzzle.hints()

  <h2 class="message" aria-label="Spell {puzzle.text()}">
    for at, word in puzzle.message key at {
      <span class="word">
        for i, letter in word.bytes key i {
          // An apostrophe lights up with the letter after it.
          place = letters_in(puzzle.message[..at].join("") + word[..i]).size
          <span
            class.spelled={place < @spelled}
            data-hint={if is_hinted and letter != '\'' { @hints[place].name }}
          >
            "{Char(letter)}"
          </span>
        }
      </span>
    }
  </h2>
}

view Verdict(puzzle: Puzzle, prize: Prize, is_hinted: Bool) {
  live letters = puzzle.letter_count().with_noun("letter", "letters")
  live used = bench.tiles_used.with_noun("tile", "tiles")

  <p class="verdict" data-prize={prize.name} role="status">
    match prize {
      :unsolved if is_hinted => {
        "Look for " <span data-hint="position">"positions"</span>
        " and " <span data-hint="drawing">"drawings"</span> "."
      }
      :unsolved => "Spell {@letters} with {puzzle.allowance.with_noun("tile", "tiles")}."
      :heart => "Said with {@used}! A golden heart takes {puzzle.fewest_tiles()}."
      :golden => "Said with {@used}. That's a golden heart!"
    }
  </p>
}
