// The tiles for sale: every letter, and the drawings with their names.
import ../art/picture { Picture }
import ../bench
import ../hand
import ../rules/tiles { Tile, drawing_tiles, letter_tiles }

pub view Tray() {
  <section class="tray" class.unaffordable={bench.tiles_used == bench.allowance} aria-label="Tiles">
    <div class="letters">
      for i, tile in letter_tiles key i { <TrayTile tile={tile}/> }
    </div>
    <div class="drawings">
      for i, tile in drawing_tiles key i { <TrayTile tile={tile}/> }
    </div>
  </section>
}

view TrayTile(tile: Tile) {
  live names = if tile is :drawing(_) { tile.names().join(", ") } else { none }

  <button
    class="stock plain"
    aria-label="Add {tile.label()}"
    aria-description={@names}
    on.click={bench.add(tile)}
    on.pointerdown={hand.press(:supply(tile), event)}
  >
    <Picture piece={:single(tile)}/>
    if tile is :drawing(_) {
      <span class="names">
        for name in tile.names() { <span>{name}</span> }
      </span>
    }
  </button>
}
