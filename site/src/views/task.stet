// The card that says what to spell, and how it's going.
import icons { Icon }
import ../bench
import ../change
import ../game
import ../rules/board { max_tiles }
import ../rules/prize { prize_for }
import ../rules/progress { Obstacle, Overfull }
import ../rules/puzzle { Unspellable, words_of }
import ../rules/reading { Words }
import ../rules/story { Scene, scenes }
import ../rules/vocabulary { Unteachable }
import ./challenge { Challenge }
import ./keepsake { Keepsake }
import ./lessons { TaughtWords, explain_obstacle, explain_word }

pub view SceneCard(scene: Scene, index: Int) {
  var shows_keepsake = false
  live puzzle = scene.puzzle()
  live prize = prize_for(@puzzle, bench.line)

  <section class="task" aria-label="Your message">
    <p class="eyebrow">"{scene.hour.title} · {index + 1} of {scenes.size}"</p>
    <p class="setting">{scene.setting}</p>
    <Challenge puzzle={@puzzle} prize={@prize}>
      if @prize is not :unsolved and index + 1 < scenes.size {
        <button class="primary" on.click={game.open(index + 1)}>
          "Next message" <Icon name={icons.arrow_right}/>
        </button>
      } else if @prize is not :unsolved {
        <button class="primary" on.click={@shows_keepsake = true}>
          "Ever after" <Icon name={icons.heart}/>
        </button>
      }
    </Challenge>
  </section>
  if @shows_keepsake { <Keepsake on.close={@shows_keepsake = false}/> }
}

pub view OwnWordsCard() {
  <section class="task" aria-label="Your message" tabindex="-1">
    <header>
      <p class="eyebrow">"Your own words"</p>
      <TaughtWords/>
    </header>
    if game.own_puzzle is some(puzzle) {
      if not change.is_open {
        <p class="setting">"It can be done, with not a tile to spare."</p>
      }
      <Challenge
        key={puzzle.text()}
        puzzle={puzzle}
        prize={prize_for(puzzle, bench.line)}
        has_form={change.is_open}
      >
        if change.is_open {
          // A key that's meant for the message mustn't change the sheet, even from a button.
          <div class="change" on.keydown={if event.key != "Escape" { event.stop_propagation() }}>
            <MessageForm start={puzzle.text()}/>
          </div>
        } else {
          <div class="choices">
            <button class="small" id="change-message" on.click={change.start(puzzle)}>
              "Change message"
            </button>
            <button class="small" on.click={game.close_own()}>"New message"</button>
          </div>
        }
      </Challenge>
    } else {
      <p class="setting">
        "Lay out anything, and see what Robin makes of it. Or type a message to turn it into a puzzle."
      </p>
      <MessageForm/>
    }
  </section>
}

view MessageForm(start: Str = "") {
  var typed: Text = start
  var asked: Words? = none
  live unknown = game.own_vocabulary.unknown_in(@asked else [])
  live problem = if @asked is some(message) { problem_with(message) } else { none }

  fn submit() {
    @asked = words_of(@typed)
    if @unknown.is_empty() { make_puzzle() }
  }

  fn make_puzzle() {
    // If this is refused, `problem` says why.
    words = words_of(@typed)
    (if change.is_open { change.make(words) } else { game.open_own(words) }) catch _ { return }
  }

  <form on.submit={submit()}>
    <input
      aria-label="A message of your own"
      placeholder="be my one and only"
      maxlength="120"
      autocomplete="off"
      autofocus={change.is_open}
      value={edit @typed}
      on.input={@asked = none}
    />
    <button class="primary">"Make a puzzle"</button>
    if change.is_open {
      <button type="button" on.click={change.cancel()}>"Cancel"</button>
    }
  </form>
  <p class="problem" role="alert">
    if not @unknown.is_empty() { <span>"Robin doesn't know {listed(@unknown)}. "</span> }
    if @problem is some(problem) { {problem} }
  </p>
  if not @unknown.is_empty() and @problem is none {
    <div class="offer">
      <span>"Mend any typo, or"</span>
      <button on.click={make_puzzle()}>"Teach her and make the puzzle"</button>
    </div>
  }
}

fn listed(words: [Text]) -> Text { words.map(word => "“{word}”").join(" or ") }

// Why the message would be refused, even with its words taught.
fn problem_with(message: [Text]) -> Text? {
  (if change.is_open {
    change.rehearse(message)
  } else {
    game.rehearse_own(message)
  }) catch reason {
    return match reason {
      Unspellable(it) => explain(it)
      Unteachable(it) => explain_word(it)
      Obstacle(it) => explain_obstacle(it)
      Overfull(it) => explain_overfull(it)
    }
  }

  none
}

fn explain_overfull(problem: Overfull) -> Text {
  "Your sheet has {problem.tiles} tiles, and that message allows only {problem.allowance}. "
    + "Remove some, or cancel and choose New message."
}

fn explain(problem: Unspellable) -> Text {
  match problem {
    :blank => "Type a few words first."
    :unknown_word(word) => "Robin doesn't know “{word}”."
    :too_long => "That would take more than {max_tiles} tiles. Try something shorter."
    :too_tangled => "That comes out too tangled for Robin to read. Try something shorter."
  }
}
