// The forms for typing a message of one's own, and for changing the open one.
import ../change
import ../game
import ../keys
import ../rules/board { max_tiles }
import ../rules/progress { Obstacle, Overfull }
import ../rules/puzzle { Puzzle, Unspellable, words_of }
import ../rules/reading { Words }
import ../rules/vocabulary { Unteachable }
import ./lessons { explain_obstacle, explain_word }

// This fails as making the puzzle would, but changes nothing.
type Rehearsal = fn([Text]) fails Unspellable | Unteachable | Obstacle | Overfull

pub view NewMessageForm() {
  <MessageForm rehearse={game.rehearse_own} on.make={game.open_own(value) catch _ { return }}/>
}

pub view ChangeForm(from: Puzzle) {
  <div class="change" on.keydown={keys.press_in_form(event)}>
    <MessageForm
      start={from.text()}
      takes_focus
      rehearse={change.rehearse}
      on.make={change.make(value) catch _ { return }}
    >
      <button type="button" on.click={change.cancel()}>"Cancel"</button>
    </MessageForm>
  </div>
}

// The form says why a message is refused, so `on.make` needn't. The children are more buttons.
view MessageForm(
  rehearse: Rehearsal,
  start: Str = "",
  takes_focus: Bool = false,
  children: view(),
  on.make: Words,
) {
  var typed: Text = start
  var asked: Words? = none
  live unknown = game.own_vocabulary.unknown_in(@asked else [])
  live problem = if @asked is some(message) { problem_with(message, rehearse) } else { none }

  fn submit() {
    @asked = words_of(@typed)
    if @unknown.is_empty() { on.make(words_of(@typed)) }
  }

  <form on.submit={submit()}>
    <input
      aria-label="A message of your own"
      placeholder="be my one and only"
      maxlength="120"
      autocomplete="off"
      autofocus={takes_focus}
      value={edit @typed}
      on.input={@asked = none}
    />
    <button class="primary">"Make a puzzle"</button>
    children()
  </form>
  <p class="problem" role="alert">
    if not @unknown.is_empty() { <span>"Robin doesn't know {listed(@unknown)}. "</span> }
    if @problem is some(problem) { {problem} }
  </p>
  if not @unknown.is_empty() and @problem is none {
    <div class="offer">
      <span>"Mend any typo, or"</span>
      <button on.click={on.make(words_of(@typed))}>"Teach her and make the puzzle"</button>
    </div>
  }
}

fn listed(words: [Text]) -> Text { words.map(word => "“{word}”").join(" or ") }

// Why the message would be refused, even with its words taught.
fn problem_with(message: [Text], rehearse: Rehearsal) -> Text? {
  rehearse(message) catch reason {
    return match reason {
      Unspellable(it) => explain(it)
      Unteachable(it) => explain_word(it)
      Obstacle(it) => explain_obstacle(it, change.old_message)
      Overfull(it) => explain_overfull(it)
    }
  }

  none
}

fn explain_overfull(problem: Overfull) -> Text {
  "Your sheet has {problem.tiles} tiles, and that message allows only {problem.allowance}. "
    + "Remove some, or cancel and choose New message."
}

fn explain(problem: Unspellable) -> Text {
  match problem {
    :blank => "Type a few words first."
    :unknown_word(word) => "Robin doesn't know “{word}”."
    :too_long => "That would take more than {max_tiles} tiles. Try something shorter."
    :too_tangled => "That comes out too tangled for Robin to read. Try something shorter."
  }
}
