// Draws a piece. The size comes from the CSS variable --unit, which is one tile's width.
import ../rules/notation
import ../rules/pieces { Piece }
import ../rules/tiles { Tile }
import ./drawings { Doodle }
import ./layout { Layout, Shape, host_margin, lay_out, tile_size }
import ./letters { glyph }

pub view Picture(piece: Piece) {
  live plan = lay_out(piece)

  <svg
    class="picture"
    viewBox="0 0 {@plan.width} {@plan.height}"
    style.--tiles-wide={@plan.width / tile_size}
    role="img"
    aria-label={notation.describe(piece)}
  >
    <Shapes plan={@plan}/>
  </svg>
}

pub view Shapes(plan: Layout) {
  for i, shape in plan.shapes key i { <ShapeView shape={shape}/> }
}

// A whole arrangement, to look at.
pub view Strip(line: [Piece]) {
  <Rows>
    for i, piece in line key i {
      <Place><Picture piece={piece}/></Place>
    }
  </Rows>
}

// A line of Places, which wraps as writing does.
pub view Rows(children: view()) { <div class="rows">children()</div> }

// Only the browser knows where a row will break, so every place draws the arrow that leads into its
// row. Those of one row lie on one another, and the top row's are cut off.
pub view Place(children: view()) {
  <div class="place">
    <svg class="turn" aria-hidden="true">
      <svg x="100%"><path d="M-2 1Q-2 6 -10 6"/></svg>
      <line x1="24" y1="6" x2="100%" y2="6" transform="translate(-10 0)"/>
      <path d="M14 6Q7 6 7 16M2 11L7 16L12 11"/>
    </svg>
    children()
  </div>
}

view ShapeView(shape: Shape) {
  <g transform="translate({shape.x} {shape.y})">
    match shape.kind {
      :tile(tile) => <TileFace tile={tile} size={shape.width} is_host={false}/>
      :host(tile) => <TileFace tile={tile} size={shape.width} is_host={true}/>
      :outline => <rect
        class="outline"
        transform="scale({shape.scale})"
        x="2"
        y="2"
        width={shape.width / shape.scale - 4.0}
        height={shape.height / shape.scale - 4.0}
        rx="16"
      />
      :air => <path
        class="air"
        transform="scale({shape.width / tile_size})"
        d="M30 12v14M50 14v20M70 12v14"
      />
      :bench => <path
        class="bench"
        transform="scale({shape.width / 100.0} {shape.height / 100.0})"
        d="M0 0H100V48H92V100H86V48H14V100H8V48H0Z"
      />
    }
  </g>
}

view TileFace(tile: Tile, size: F64, is_host: Bool) {
  <g
    class="tile"
    class.host={is_host}
    class.drawn={tile is :drawing(_)}
    data-tile={tile.label()}
    transform="scale({size / tile_size})"
  >
    <rect class="edge" x="1" y="4" width="98" height="96" rx="13"/>
    <rect class="face" x="1" y="1" width="98" height="93" rx="13"/>
    match tile {
      :letter(letter) => <path
        class="letter"
        transform={letter_placement(is_host)}
        d={glyph(letter).strokes}
      />
      :drawing(drawing) => <g class="doodle" transform="translate(3 1) scale(0.94)">
        <Doodle drawing={drawing}/>
      </g>
    }
  </g>
}

fn letter_placement(is_host: Bool) -> Text {
  if not is_host { return "translate(29 24) scale(0.42 0.47)" }

  "translate({host_margin * tile_size} {host_margin * tile_size - 2.0}) scale({1.0 - 2.0 * host_margin})"
}
