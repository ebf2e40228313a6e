// The rules, with a picture of each position, and the words that Robin knows.
import widgets/shortcuts
import ../art/picture { Picture }
import ../keys
import ../rules/notation
import ../rules/reading { readings }
import ../rules/vocabulary { all_words }
import ./panel { Panel }

const examples: List<Text> = [
  "(W in G)",
  "(S on G)",
  "(moon over star)",
  "(ant beside hat)",
  "((S in G) in G)",
]

pub view Help(on.close) {
  <Panel title="How to play" on.close={on.close()}>
    <p>
      "Each letter or drawing costs a tile, but positions are free, and each one says its own name."
    </p>
    <div class="examples">
      for text in examples { <Example text={text}/> }
    </div>
    <ul>
      <li>
        "Drag a tile onto another, and drop it on a position. Or lay the two in a row, and press a position's button."
      </li>
      <li>"Pieces that stand apart are read from left to right, and Robin puts in the spaces."</li>
      <li>"A group can be placed like a tile. What's put in a group goes into its first tile."</li>
      <li>"Whatever is on or over a thing has that thing under it, and beside goes both ways."</li>
      <li>"Robin shows every reading. If any of them is your message, you've said it."</li>
    </ul>
    <details>
      <summary>"Keys"</summary>
      <p>"Type a letter to lay its tile."</p>
      <shortcuts.Sheet commands={keys.commands}/>
    </details>
    <details>
      <summary>"The {all_words.size.with_commas()} words that Robin knows"</summary>
      <WordList/>
    </details>
  </Panel>
}

// The captions come from the game's own reader, so they can't disagree with it.
view Example(text: Str) {
  line = notation.parse(text) else panic("{text} isn't an arrangement")

  <figure>
    <div><Picture piece={line[0]}/></div>
    <figcaption>
      for words in readings(line) key words { <span>{words.join(" ")}</span> }
    </figcaption>
  </figure>
}

view WordList() {
  var search = ""
  live wanted = @search.trim().upper_ascii()
  live found = all_words.filter(word => word.contains(@wanted))

  <label>"Words that contain" <input type="search" value={edit @search}/></label>
  <p class="words">
    if @found.is_empty() { "Robin knows none." } else { {@found.join(" ")} }
  </p>
}
