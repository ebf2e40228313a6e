// A closer look at an arrangement. It's given only the pieces, so it can't change or read them.
import icons { Icon }
import extra/zoomable { Zoom, Zoomable }
import ../art/layout { Layout, lay_out_line, tile_size }
import ../art/picture { Shapes }
import ../rules/notation
import ../rules/pieces { Piece }
import ./panel { Panel }

// These are shares of the frame's shorter side, which is over 300 pixels on a phone. The first two
// are for the smallest tile and a plain one when the look begins.
const smallest_share = 0.1
const plain_share = 0.2
const closest_share = 0.5

pub view LookCloser(line: [Piece]) {
  var is_open = false

  <button class="small" disabled={line.is_empty()} on.click={@is_open = true}>
    <Icon name={icons.zoom_in}/> "Look closer"
  </button>
  if @is_open {
    <Panel title="A closer look" on.close={@is_open = false}>
      if line.is_empty() {
        <p>"The sheet is empty now."</p>
      } else {
        <Lens key={notation.write(line)} line={line}/>
      }
    </Panel>
  }
}

view Lens(line: [Piece]) {
  live plan = lay_out_line(line)
  var zoom = first_zoom(@plan)

  task take_keys { Window.focus_match(".lens .zoomable-frame", 0) }

  <div class="lens">
    <Zoomable
      label="The arrangement, enlarged"
      zoom={edit @zoom}
      most={scale_for(@plan, @plan.smallest_tile().width, closest_share)}
      fills
      wheel_zooms
    >
      <svg viewBox="0 0 {@plan.width} {@plan.height}" role="img" aria-label={notation.write(line)}>
        <Shapes plan={@plan}/>
      </svg>
    </Zoomable>
  </div>
  <p>"Drag the picture, or use the arrow keys, to see the rest. Press + or − to zoom."</p>
}

// The look begins on the tile that was hardest to see, but doesn't go past the picture's edges.
fn first_zoom(plan: Layout) -> Zoom {
  tile = plan.smallest_tile()
  scale = max(scale_for(plan, tile.width, smallest_share), scale_for(plan, tile_size, plain_share))
  edge = 0.5 / scale
  Zoom(
    scale: scale,
    x: ((tile.x + tile.width / 2.0) / plan.width).clamp(edge, 1.0 - edge),
    y: ((tile.y + tile.height / 2.0) / plan.height).clamp(edge, 1.0 - edge),
  )
}

// The scale at which this width of the picture takes up at least this share of the frame.
fn scale_for(plan: Layout, width: F64, share: F64) -> F64 {
  max(share * max(plan.width, plan.height) / width, 1.0)
}
