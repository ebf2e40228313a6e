import ../rules/helpers { line, piece }
import ../rules/pieces
import ../rules/tiles { all_tiles }

fn find(layout: Layout, letter: u8) -> Shape {
  tile = Tile.letter(letter)
  layout.shapes.first_where(shape => shape.kind == :tile(tile) or shape.kind == :host(tile))
    else panic("no such tile")
}

fn is_within(inner: Shape, outer: Shape) -> Bool {
  slack = 0.001
  inner.x >= outer.x - slack
    and inner.x + inner.width <= outer.x + outer.width + slack
    and inner.y >= outer.y - slack
    and inner.y + inner.height <= outer.y + outer.height + slack
}

test "on touches, over hovers, and under is over the other way up" {
  on = lay_out(piece("A on B"))
  expect (find(on, 'A').y, find(on, 'B').y) == (0.0, 100.0)
  over = lay_out(piece("A over B"))
  expect (find(over, 'A').y, find(over, 'B').y) == (0.0, 146.0)
  expect lay_out(piece("B under A")) == over
}

test "things that are beside each other touch, and stand on one bench" {
  layout = lay_out(piece("A beside (C in B)"))
  (a, b) = (find(layout, 'A'), find(layout, 'B'))
  expect a.x + a.width == b.x and a.y + a.height == b.y + b.height
  expect layout.shapes.count(shape => shape.kind is :bench) == 1
}

test "a guest is within its host, and drawn in front of it" {
  for host in all_tiles {
    shapes = lay_out(:inside(:single(:letter('W')), host)).shapes
    expect shapes.size == 2 and shapes[0].kind == :host(host) and is_within(shapes[1], shapes[0])
  }
}

test "the grouping of a stack can be seen" {
  expect lay_out(piece("(A on B) on C")) != lay_out(piece("A on (B on C)"))
}

test "every tile is drawn once, within the picture" (given: Piece) {
  layout = lay_out(given)
  frame = Shape { kind: :outline, width: layout.width, height: layout.height }
  expect layout.shapes.all(shape => is_within(shape, frame))
  expect layout.shapes.count(shape => shape.kind is :tile(_) | :host(_))
    == pieces.tile_count([given])
}

test "a line's pieces are in one row, in order and apart" {
  layout = lay_out_line(line("(A on B) (C in D) E"))
  (a, d, e) = (find(layout, 'A'), find(layout, 'D'), find(layout, 'E'))
  expect (a.x, d.x, e.x, layout.width) == (34.0, 168.0, 402.0, 536.0)
  expect (a.y, d.y, e.y, layout.height) == (34.0, 34.0, 84.0, 268.0)
  expect layout.smallest_tile() == find(layout, 'C')
}
