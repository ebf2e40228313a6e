// Where each tile of a piece is drawn. A lone tile is a square of 100.
import ../rules/pieces { Piece, Pose }
import ../rules/tiles { Tile }
import ./letters { glyph }

pub const tile_size = 100.0

// The space between two pieces, in tiles.
pub const spacing = 0.34

const hover_gap = 46.0
const bench_height = 26.0
const outline_margin = 12.0

// The share of a host's width that its guest takes up.
const hollow_share = 0.4

// A host is a tile with something in it. An outline goes round a pair that's part of another pair.
// Air is the gap that tells "over" from "on", and a bench tells "beside" from the next in line.
pub type Kind = tile(Tile) | host(Tile) | outline | air | bench

// The scale is how much a shape has shrunk by being inside other tiles.
pub data Shape { kind: Kind, x: F64 = 0.0, y: F64 = 0.0, width: F64, height: F64, scale: F64 = 1.0 }

// The shapes are in order from back to front.
pub data Layout { width: F64, height: F64, shapes: List<Shape> }

pub fn lay_out(piece: Piece) -> Layout {
  match piece {
    :single(tile) => only(:tile(tile), tile_size, tile_size)
    :inside(guest, host) => nested(lay_out(guest), host)
    :pair(first, pose, second) => paired(member(first), pose, member(second))
  }
}

// A whole arrangement in one row, with space round each piece.
pub fn lay_out_line(line: [Piece]) -> Layout {
  plans = line.map(lay_out)
  gap = spacing * tile_size
  tallest = plans.map(plan => plan.height).max() else 0.0
  var whole = Layout { width: gap, height: tallest + 2.0 * gap, shapes: [] }
  for plan in plans {
    whole.add(plan, whole.width, (whole.height - plan.height) / 2.0)
    whole.width += plan.width + gap
  }

  whole
}

// A host is never the smallest, since its guest is smaller.
pub fn Layout.smallest_tile(self) -> Shape {
  tiles = @shapes.filter(shape => shape.kind is :tile(_))
  tiles.min_by(shape => shape.width) else panic("there are no tiles")
}

fn only(kind: Kind, width: F64, height: F64) -> Layout {
  Layout { width, height, shapes: [Shape { kind, width, height }] }
}

// Without the outline, (A on B) on C would look just like A on (B on C), which reads differently.
fn member(piece: Piece) -> Layout {
  inner = lay_out(piece)
  if piece is not :pair(_, _, _) { return inner }

  var outlined =
    only(:outline, inner.width + 2.0 * outline_margin, inner.height + 2.0 * outline_margin)
  outlined.add(inner, outline_margin, outline_margin)
  outlined
}

fn nested(guest: Layout, host: Tile) -> Layout {
  extent = max(guest.width, guest.height)
  side = tile_size + extent
  scale = side * hollow_share / extent
  (x, y) = hollow(host)

  var whole = only(:host(host), side, side)
  whole.add(
    guest,
    side * x - guest.width * scale / 2.0,
    side * y - guest.height * scale / 2.0,
    scale: scale,
  )
  whole
}

// A host's letter is drawn this far in from each edge of its tile, as a share of the tile.
pub const host_margin = 0.12

// The middle of a tile's hollow, as shares of its width and height.
fn hollow(host: Tile) -> (F64, F64) {
  :letter(letter) = host else return (0.5, 0.56)
  found = glyph(letter)
  span = (1.0 - 2.0 * host_margin) / 100.0
  (host_margin + found.x * span, host_margin + found.y * span)
}

fn paired(first: Layout, pose: Pose, second: Layout) -> Layout {
  air = only(:air, tile_size, hover_gap)
  match pose {
    :on => column([first, second])
    :over => column([first, air, second])
    :under => column([second, air, first])
    :beside =>
      column([row(first, second), only(:bench, first.width + second.width + 16.0, bench_height)])
  }
}

fn column(layers: [Layout]) -> Layout {
  var whole = Layout {
    width: layers.map(layer => layer.width).max() else 0.0,
    height: 0.0,
    shapes: [],
  }

  for layer in layers {
    whole.add(layer, (whole.width - layer.width) / 2.0, whole.height)
    whole.height += layer.height
  }

  whole
}

fn row(left: Layout, right: Layout) -> Layout {
  height = max(left.height, right.height)
  var whole = Layout { width: left.width + right.width, height, shapes: [] }
  whole.add(left, 0.0, height - left.height)
  whole.add(right, left.width, height - right.height)
  whole
}

fn Layout.add(edit self, part: Layout, x: F64, y: F64, scale: F64 = 1.0) {
  for shape in part.shapes {
    @shapes.push(Shape {
      kind: shape.kind,
      x: x + shape.x * scale,
      y: y + shape.y * scale,
      width: shape.width * scale,
      height: shape.height * scale,
      scale: shape.scale * scale,
    })
  }
}
