// The card that says what to spell, and how it's going.
import icons { Icon }
import ../bench
import ../change
import ../game
import ../rules/prize { prize_for }
import ../rules/puzzle { Puzzle }
import ../rules/story { Scene, scenes }
import ./challenge { Challenge, Coaching }
import ./keepsake { Keepsake }
import ./lessons { TaughtWords }
import ./message_form { ChangeForm, NewMessageForm }

pub view SceneCard(scene: Scene, index: Int) {
  var is_hinted = false
  var shows_keepsake = false
  live puzzle = scene.puzzle()
  live prize = prize_for(@puzzle, bench.line)

  <section class="task" aria-label="Your message">
    <p class="eyebrow">"{scene.hour.title} · {index + 1} of {scenes.size}"</p>
    <p class="setting">{scene.setting}</p>
    <Challenge puzzle={@puzzle} is_hinted={@is_hinted}>
      <Coaching puzzle={@puzzle} prize={@prize} is_hinted={edit @is_hinted}/>
      if @prize is not :unsolved and index + 1 < scenes.size {
        <button class="primary" on.click={game.open(index + 1)}>
          "Next message" <Icon name={icons.arrow_right}/>
        </button>
      } else if @prize is not :unsolved {
        <button class="primary" on.click={@shows_keepsake = true}>
          "Ever after" <Icon name={icons.heart}/>
        </button>
      }
    </Challenge>
  </section>
  if @shows_keepsake { <Keepsake on.close={@shows_keepsake = false}/> }
}

pub view OwnWordsCard() {
  <section class="task" aria-label="Your message" tabindex="-1">
    <header>
      <p class="eyebrow">"Your own words"</p>
      <TaughtWords/>
    </header>
    if game.own_puzzle is some(puzzle) {
      <OwnPuzzle key={puzzle.text()} puzzle={puzzle}/>
    } else {
      <p class="setting">
        "Lay out anything, and see what Robin makes of it. Or type a message to turn it into a puzzle."
      </p>
      <NewMessageForm/>
    }
  </section>
}

view OwnPuzzle(puzzle: Puzzle) {
  // This is kept here so that a hint outlasts a change that's cancelled.
  var is_hinted = false

  if change.is_open {
    <Challenge puzzle={puzzle} is_hinted={@is_hinted}><ChangeForm from={puzzle}/></Challenge>
  } else {
    <p class="setting">"It can be done, with not a tile to spare."</p>
    <Challenge puzzle={puzzle} is_hinted={@is_hinted}>
      <Coaching puzzle={puzzle} prize={prize_for(puzzle, bench.line)} is_hinted={edit @is_hinted}/>
      <div class="choices">
        <button class="small" id="change-message" on.click={change.start(puzzle)}>
          "Change message"
        </button>
        <button class="small" on.click={game.close_own()}>"New message"</button>
      </div>
    </Challenge>
  }
}
