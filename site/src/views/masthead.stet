// The title, and the ways to get about.
import ../game
import ../rules/story { scenes }
import ./help { Help }
import ./riddles { SendRiddle }

pub view Masthead() {
  var is_helping = false
  var is_sharing = false

  <header class="masthead">
    <h1>"A Proposal in Pieces"</h1>
    <nav aria-label="Messages">
      for index, prize in game.prizes key index {
        <button
          class="chapter plain"
          data-prize={prize.name}
          aria-label="Message {index + 1}"
          aria-description="{scenes[index].message}, {prize.label}"
          aria-current={if index == game.scene_index { "step" }}
          on.click={game.open(index)}
        >
          <svg viewBox="0 0 32 30" aria-hidden="true">
            <path d="M16 28C-6 14 1 1 9 2c3 0 6 2 7 4c1 -2 4 -4 7 -4c8 -1 15 12 -7 26Z"/>
            <text x="16" y="18.5">"{index + 1}"</text>
          </svg>
        </button>
      }
    </nav>
    <div class="extras">
      <button
        class="ghost small"
        aria-pressed={game.scene_index is none}
        on.click={game.open(none)}
      >
        "Own words"
      </button>
      <button class="ghost small" on.click={@is_sharing = true}>"Share"</button>
      <button class="ghost small" on.click={@is_helping = true}>"Help"</button>
    </div>
  </header>
  if @is_sharing { <SendRiddle on.close={@is_sharing = false}/> }
  if @is_helping { <Help on.close={@is_helping = false}/> }
}
