// The rules, with a picture of each position, and the words that Robin knows.
import widgets/shortcuts
import ../art/picture { Picture }
import ../keys
import ../rules/notation
import ../rules/reading { readings }
import ../rules/vocabulary { all_words, max_letters, max_taught }
import ./panel { Panel }

const examples: List<Text> = [
  "(W in G)",
  "(S on G)",
  "(moon over star)",
  "(ant beside hat)",
  "((S in G) in G)",
]

pub view Help(on.close) {
  <Panel title="How to play" on.close={on.close()}>
    <p>
      "Each letter or drawing costs a tile, but positions are free, and each one says its own name."
    </p>
    <div class="examples">
      for text in examples { <Example text={text}/> }
    </div>
    <ul>
      <li>
        "Drag a tile onto another, and drop it on a position. Or lay the two in a row, and press a position's button."
      </li>
      <li>"Pieces that stand apart are read from left to right, and Robin puts in the spaces."</li>
      <li>"A group can be placed like a tile. What's put in a group goes into its first tile."</li>
      <li>"Whatever is on or over a thing has that thing under it, and beside goes both ways."</li>
      <li>"Robin shows every reading. If any of them is your message, you've said it."</li>
      <li>
        "In Own words, Change message lets you edit your message and carry on with the same tiles, if it allows that many. Moves that you make meanwhile belong to the change, so the old message keeps its sheet as it was. A message that already has tiles opens with those."
      </li>
    </ul>
    <details>
      <summary>"Teaching Robin words, and sending them"</summary>
      <Teaching/>
    </details>
    <details>
      <summary>"Keys"</summary>
      <p>
        "Type a letter to lay its tile. Space presses a button only once you've used Tab to get there."
      </p>
      <shortcuts.Sheet commands={keys.commands}/>
    </details>
    <details>
      <summary>
        "The {all_words.size.with_commas()} words that Robin knows without being taught"
      </summary>
      <WordList/>
    </details>
  </Panel>
}

view Teaching() {
  <ul class="teaching">
    <li>
      "In Own words, type any message. Robin shows the words that she doesn't know, and offers to learn them."
    </li>
    <li>
      "Taught words, on the same card, lets you add and forget words. It holds {max_taught}, and the story uses none of them."
    </li>
    <li>
      "A word has 2 to {max_letters} letters, A to Z. An apostrophe between letters needs no tile, so I L L can say I'LL."
    </li>
    <li>
      "She won't learn a word that gives one of your sheets, or your open message, too many readings. Nor will she forget a word of that message."
    </li>
    <li>
      "Forgetting a word keeps every sheet. Type the message and teach her again to get one back."
    </li>
    <li>
      "A link from Share carries only the taught words that are in its readings. With no message typed, you can choose which reading is said first."
    </li>
    <li>
      "She goes by phrases, and not grammar. For a yes, try MARRY ME, BE MINE or BE MY VALENTINE."
    </li>
  </ul>
}

// The captions come from the game's own reader, so they can't disagree with it.
view Example(text: Str) {
  line = notation.parse(text) else panic("{text} isn't an arrangement")

  <figure>
    <div><Picture piece={line[0]}/></div>
    <figcaption>
      for words in readings(line) key words { <span>{words.join(" ")}</span> }
    </figcaption>
  </figure>
}

view WordList() {
  var search = ""
  live wanted = @search.trim().upper_ascii()
  live found = all_words.filter(word => word.contains(@wanted))

  <label>"Words that contain" <input type="search" value={edit @search}/></label>
  <p class="words">
    if @found.is_empty() { "Robin knows none." } else { {@found.join(" ")} }
  </p>
}
