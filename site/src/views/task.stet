// The card that says what to spell, and how it's going.
import icons { Icon }
import ../bench
import ../game
import ../rules/board { max_tiles }
import ../rules/progress { prize_for }
import ../rules/puzzle { Puzzle, Unspellable, words_of }
import ../rules/story { Scene, scenes }
import ./challenge { Challenge }
import ./keepsake { Keepsake }
import ./lessons { TaughtWords }

pub view SceneCard(scene: Scene, index: Int) {
  var shows_keepsake = false
  live puzzle = scene.puzzle()
  live prize = prize_for(@puzzle, bench.line)

  <section class="task" aria-label="Your message">
    <p class="eyebrow">"{scene.hour.title} · {index + 1} of {scenes.size}"</p>
    <p class="setting">{scene.setting}</p>
    <Challenge puzzle={@puzzle} prize={@prize}>
      if @prize is not :unsolved and index + 1 < scenes.size {
        <button class="primary" on.click={bench.open(index + 1)}>
          "Next message" <Icon name={icons.arrow_right}/>
        </button>
      } else if @prize is not :unsolved {
        <button class="primary" on.click={@shows_keepsake = true}>
          "Ever after" <Icon name={icons.heart}/>
        </button>
      }
    </Challenge>
  </section>
  if @shows_keepsake { <Keepsake on.close={@shows_keepsake = false}/> }
}

pub view OwnWordsCard() {
  <section class="task" aria-label="Your message" tabindex="-1">
    <header>
      <p class="eyebrow">"Your own words"</p>
      <TaughtWords/>
    </header>
    if game.own_puzzle is some(puzzle) {
      <p class="setting">"It can be done, with not a tile to spare."</p>
      <Challenge key={puzzle.text()} puzzle={puzzle} prize={prize_for(puzzle, bench.line)}>
        <button class="small" on.click={bench.open_own(none)}>"New message"</button>
      </Challenge>
    } else {
      <p class="setting">
        "Lay out anything, and see what Robin makes of it. Or type a message to turn it into a puzzle."
      </p>
      <MessageForm/>
    }
  </section>
}

view MessageForm() {
  var typed = ""
  var problem: Unspellable? = none

  fn submit() {
    puzzle = Puzzle(words_of(@typed)) catch reason {
      @problem = reason
      return
    }

    bench.open_own(puzzle)
  }

  <form on.submit={submit()}>
    <input
      aria-label="A message of your own"
      placeholder="be my one and only"
      maxlength="120"
      autocomplete="off"
      value={edit @typed}
      on.input={@problem = none}
    />
    <button class="primary">"Make a puzzle"</button>
  </form>
  <p class="problem" role="alert">
    if @problem is some(problem) { {explain(problem)} }
  </p>
}

fn explain(problem: Unspellable) -> Text {
  match problem {
    :blank => "Type a few words first."
    :unknown_word(word) => "Robin doesn't know “{word}”. Help has a list of the words."
    :too_long => "That would take more than {max_tiles} tiles. Try something shorter."
    :too_tangled => "That comes out too tangled for Robin to read. Try something shorter."
  }
}
