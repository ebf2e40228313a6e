// The sheet that the pieces lie on.
import ../art/layout { lay_out, spacing, tile_size }
import ../art/picture { Picture, Place, Rows }
import ../bench
import ../hand
import ../rules/board { Refusal, max_nesting }
import ../rules/notation
import ../rules/pieces { Piece }
import ./closer { LookCloser }

pub view Sheet() {
  live plans = bench.line.map(piece => lay_out(piece))
  live tiles_wide = @plans.sum(plan => plan.width / tile_size + spacing)
  live tiles_high = (@plans.map(plan => plan.height).max() else tile_size) / tile_size

  <section
    class="sheet"
    class.receiving={hand.held is not none}
    id="sheet"
    aria-label="Your arrangement"
  >
    <header>
      <LookCloser line={bench.line}/>
      <Purse/>
    </header>
    <div
      class="line"
      tabindex="-1"
      style.--span={max(@tiles_wide, 1.0)}
      style.--rise={@tiles_high}
      style.--spacing-tiles={spacing}
    >
      if bench.line.is_empty() {
        <p class="invitation">"Click or drag a tile from below to lay it here."</p>
      } else {
        <Rows>
          for index, piece in bench.line key index {
            <Place><PieceButton index={index} piece={piece}/></Place>
          }
        </Rows>
      }
    </div>
    <p class="refusal" role="alert">
      match bench.notice {
        some(:refused(refusal)) => { {explain(refusal)} }
        some(:saved_sheet) => <span>
          "This message already had tiles, so here is its saved sheet."
        </span>
        none => {}
      }
    </p>
  </section>
}

view PieceButton(index: Int, piece: Piece) {
  live is_paired = bench.pair_start is some(start) and start <= index <= start + 1

  <button
    class="piece plain"
    class.paired={@is_paired}
    class.lifted={index == hand.held_index}
    id="piece-{index}"
    aria-label={notation.describe(piece)}
    aria-pressed={index == bench.selected}
    on.click={bench.select(index)}
    on.pointerdown={hand.press(:line(index), event)}
  >
    <Picture piece={piece}/>
  </button>
}

view Purse() {
  live left = bench.allowance - bench.tiles_used

  <div class="purse">
    <span class="coins" aria-hidden="true">
      for at in 0..bench.allowance { <i class.spent={at >= @left}></i> }
    </span>
    <span id="tiles-left">"{@left} of {bench.allowance.with_noun("tile", "tiles")} left"</span>
  </div>
}

fn explain(refusal: Refusal) -> Text {
  match refusal {
    :out_of_tiles => "You can't afford another tile. Remove one, and let a position do its work."
    :too_many_readings => "That could be read in too many ways for Robin to list them all. Laying or grouping the pieces in another order may work."
    :too_deep => "A tile inside more than {max_nesting} others would be too small to read."
    :outgrown => "With the words that Robin has learned since, that could be read in too many ways."
    :impossible => ""
  }
}
