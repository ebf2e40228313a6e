fn square(left: F64, top: F64) -> Area { Area { left, top, width: 80.0, height: 80.0 } }

// Two pieces are on the first row, and one has wrapped onto a second.
fn field(held: Int?) -> Field {
  Field {
    sheet: Area { left: 0.0, top: 0.0, width: 600.0, height: 500.0 },
    pieces: [square(100.0, 100.0), square(210.0, 100.0), square(150.0, 350.0)],
    held,
  }
}

test "each position is where its name says" {
  for (y, position) in [(40.0, Position.over), (80.0, :on), (140.0, :inside), (200.0, :under)] {
    expect field(none).aim(250.0, y, none) == Spot.grouped(position, 1)
  }
}

test "beside is offered only once its piece has been aimed at" {
  expect field(none).aim(195.0, 140.0, none) == Spot.gap(1)
  expect field(none).aim(195.0, 140.0, Spot.grouped(:inside, 1)) == Spot.grouped(:beside, 1)
  expect field(none).aim(120.0, 140.0, Spot.grouped(:beside, 1)) == Spot.grouped(:inside, 0)
}

test "elsewhere on the sheet is the nearest gap in the nearest row" {
  expect field(none).aim(10.0, 140.0, none) == Spot.gap(0)
  expect field(none).aim(590.0, 140.0, none) == Spot.gap(2)
  expect field(none).aim(590.0, 390.0, none) == Spot.gap(3)
  expect field(none).aim(610.0, 140.0, none) is none
  expect Field { ..field(none), pieces: [] }.aim(300.0, 140.0, none) == Spot.gap(0)
}

test "a piece can't be aimed at itself" { expect field(0).aim(120.0, 140.0, none) == Spot.gap(0) }

// Lays pieces of these sizes out as the sheet does, in rows of three that are centered vertically.
fn wrapped(sizes: [(u8, u8)]) -> List<Area> {
  var areas = List<Area>(), top = 100.0
  for row in sizes.chunks(3) {
    row_height = 34.0 + F64(row.map(size => size.1).max() else 0)
    var left = 20.0
    for (extra_width, extra_height) in row {
      (width, height) = (34.0 + F64(extra_width), 34.0 + F64(extra_height))
      areas.push(Area { left, top: top + (row_height - height) / 2.0, width, height })
      left += width + 11.0
    }

    top += row_height + 16.0
  }

  areas
}

test "a piece stays where it is until the pointer has left it" (
  sizes: [(u8, u8); 8],
  pick: u8,
  path: [(u8, u8); 3],
) {
  held = Int(pick) % sizes.size
  sheet = Area { left: 0.0, top: 0.0, width: 1000.0, height: 1200.0 }
  crowded = Field { sheet, pieces: wrapped(sizes), held }
  home = crowded.pieces[held]
  var spot: Spot? = none
  for (across, down) in path {
    (x, y) = (home.width * F64(across) / 256.0, home.height * F64(down) / 256.0)
    spot = crowded.aim(home.left + x, home.top + y, spot)

    // The gaps on both sides of a piece leave it in its place.
    expect spot == Spot.gap(held) or spot == Spot.gap(held + 1)
  }
}
