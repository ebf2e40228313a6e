// Sending the arrangement to a friend, and opening one that a friend has sent.
import browser
import router
import ../art/characters { Robin }
import ../art/picture { Strip }
import ../bench
import ../game
import ../rules/puzzle { words_of }
import ../rules/reading { readings }
import ../rules/riddle { Riddle }
import ../rules/speech { speech }
import ./bubble { Bubble }
import ./closer { LookCloser }
import ./panel { FirmPanel, Panel }

pub view SendRiddle(on.close) {
  var chosen = ""
  live found = readings(bench.line, bench.vocabulary).map(words => words.join(" "))
  live first = if game.message.is_empty() { words_of(@chosen) } else { game.message }

  <Panel title="Send it as a riddle" on.close={on.close()}>
    if bench.line.is_empty() or @found.is_empty() {
      <p>"Lay out something that Robin can read, and you'll get a link to send."</p>
    } else {
      <Strip line={bench.line}/>
      <p>"Whoever opens this link sees only the tiles, until they ask Robin to read them."</p>
      if game.message.is_empty() and @found.size > 1 {
        <label>
          "Robin says this first"
          // Another tab may have changed the sheet since the choice was made.
          <select
            value={if @found.has(@chosen) { @chosen } else { @found[0] }}
            on.change={@chosen = value}
          >
            for reading in @found { <option value={reading}>{reading}</option> }
          </select>
        </label>
      }
      code = Riddle(bench.line, @first, bench.vocabulary).code()
      <Link key={code} code={code}/>
    }
  </Panel>
}

view Link(code: Str) {
  var home = "{window.origin}{window.location.pathname}"
  var notice = ""
  live link = "{@home}?riddle={code}"

  action copy_link() {
    skip if running

    @notice = if await Clipboard.write(@link) {
      "Copied."
    } else {
      "This browser wouldn't copy it. Select the link instead."
    }
  }

  <div class="link-row">
    <input aria-label="Link" readonly value={@link}/>
    <button class="primary" on.click={copy_link()}>"Copy link"</button>
  </div>
  <p role="status">{@notice}</p>
}

// This draws nothing unless the page's address has a riddle in it.
pub view ReceivedRiddle() {
  code = router.query("riddle") else return
  title = "Someone is too shy to say it"

  if riddle.decode(code) is some(received) {
    <FirmPanel title={title} on.close={put_away()}>
      <Reveal key={code} received={received}/>
    </FirmPanel>
  } else {
    <Panel title={title} on.close={router.replace("?")}>
      <p>"This link has lost some of its pieces. Ask whoever sent it to try again."</p>
    </Panel>
  }
}

// The riddle stays in the history, for Back to bring it back.
fn put_away() { router.step("?") }

view Reveal(received: Riddle) {
  var is_read = false

  <p>"What does this say? Name each thing, and say where it is: a W in a G is WING."</p>
  <Strip line={received.line}/>
  <div class="look"><LookCloser line={received.line}/></div>
  if @is_read {
    said = speech(received.line, received.message, received.vocabulary)
    <div class="perch">
      <Bubble speech={said}/>
      <Robin mood={said.mood()}/>
    </div>
  }
  <button class="primary" on.click={if @is_read { put_away() } else { @is_read = true }}>
    if @is_read { "Play the game" } else { "Ask Robin" }
  </button>
}
