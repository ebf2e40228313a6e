// The list of words that the player has taught Robin.
import icons { Icon }
import ../change
import ../game
import ../rules/progress { Obstacle }
import ../rules/puzzle { word_of }
import ../rules/vocabulary { Unteachable, max_letters, max_taught }
import ./panel { Panel }

pub view TaughtWords() {
  var is_open = false

  <button class="small" on.click={@is_open = true}>"Taught words"</button>
  if @is_open {
    <Panel title="Teach Robin a word" on.close={@is_open = false}><Lessons/></Panel>
  }
}

view Lessons() {
  var typed = ""
  var problem = ""
  live words = game.own_vocabulary.taught.sorted()

  fn teach() {
    game.teach(word_of(@typed)) catch reason {
      @problem = match reason {
        Unteachable(it) => explain_word(it)
        Obstacle(it) => explain_obstacle(it, change.old_message)
      }

      return
    }

    @typed = ""
    @problem = ""
  }

  fn forget(word: Str) {
    @problem = ""
    game.forget(word) catch obstacle { @problem = explain_obstacle(obstacle, change.old_message) }
  }

  <form on.submit={teach()}>
    <input
      aria-label="A word to teach"
      placeholder="a name, or any word"
      autocomplete="off"
      autofocus
      value={edit @typed}
      on.input={@problem = ""}
    />
    <button class="primary">"Teach"</button>
  </form>
  <p class="problem" role="alert">{@problem}</p>
  <p class="count" role="status">
    "{@words.size} of {max_taught} words taught. She reads them in Own words, but not in the story."
  </p>
  <ul class="taught" tabindex="-1" aria-label="Words that Robin has been taught">
    for word in @words {
      <li>
        <span>{word}</span>
        <button class="ghost icon small" aria-label="Forget {word}" on.click={forget(word)}>
          <Icon name={icons.x}/>
        </button>
      </li>
    }
  </ul>
}

pub fn explain_word(problem: Unteachable) -> Text {
  word = "“{problem.word}”"
  match problem.flaw {
    :not_letters =>
      "{word} can't be taught. A word has only the letters A to Z, and apostrophes between them."
    :too_short if problem.word.is_empty() => "Type a word first."
    :too_short => "{word} is too short. A word has at least 2 letters."
    :too_long => "{word} is too long. A word has at most {max_letters} letters."
    :known => "Robin already knows {word}."
    :list_full =>
      "There's no room for {word}. Robin can be taught {max_taught} words, so forget one first."
  }
}

// `changing` is the old message, if a change is open. Its sheet can't be mended until that's over.
pub fn explain_obstacle(obstacle: Obstacle, changing: Text?) -> Text {
  match obstacle {
    :sheet(message) => {
      which = if message.is_empty() { "with no message" } else { "for “{message}”" }
      remedy = if changing == message { "Cancel and change" } else { "Change" }
      too_many_readings("Your sheet {which}", "{remedy} that sheet")
    }
    :moved_tiles => too_many_readings("The tiles that you've moved", "Change them")
    :tangles_message(message) =>
      "Your open message, “{message}”, would then be too tangled for Robin to read."
    :in_message(word) => "“{word}” is in your open message. Choose New message first."
  }
}

fn too_many_readings(tiles: Str, remedy: Str) -> Text {
  "{tiles} would then have too many readings. {remedy}, or forget another word, first."
}
