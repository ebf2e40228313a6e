// The end of the story: every message that was said, as the player laid it out.
import ../art/characters { Hedgehog, Robin }
import ../art/picture { Strip }
import ../game
import ../rules/story { scenes }
import ./panel { Panel }

pub view Keepsake(on.close) {
  live album = game.album()
  live golden = @album.golden_hearts()

  <Panel title="Robin said yes" on.close={on.close()}>
    <div class="couple" aria-hidden="true">
      <Hedgehog mood={:smitten}/>
      <Robin mood={:smitten}/>
    </div>
    <p class="totals">
      "You spelled {@album.letters} letters with {@album.tiles} tiles, "
      "and won {@golden} of {scenes.size} golden hearts."
    </p>
    <ol class="entries">
      for entry in @album.entries {
        <li data-prize={entry.prize.name}>
          <Strip line={entry.line}/>
          <span>{entry.message}</span>
        </li>
      }
    </ol>
  </Panel>
}
