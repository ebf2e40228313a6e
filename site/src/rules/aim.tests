fn square(left: F64, top: F64) -> Area { Area { left, top, width: 80.0, height: 80.0 } }

// Two pieces are on the first row, and one has wrapped onto a second.
fn field(held: Int?) -> Field {
  Field {
    sheet: Area { left: 0.0, top: 0.0, width: 600.0, height: 500.0 },
    pieces: [square(100.0, 100.0), square(210.0, 100.0), square(150.0, 350.0)],
    held,
  }
}

test "each position is where its name says" {
  for (y, position) in [(40.0, Position.over), (80.0, :on), (140.0, :inside), (200.0, :under)] {
    expect field(none).aim(250.0, y, none) == Spot.grouped(position, 1)
  }
}

test "beside is offered only once its piece has been aimed at" {
  expect field(none).aim(195.0, 140.0, none) == Spot.gap(1)
  expect field(none).aim(195.0, 140.0, Spot.grouped(:inside, 1)) == Spot.grouped(:beside, 1)
  expect field(none).aim(120.0, 140.0, Spot.grouped(:beside, 1)) == Spot.grouped(:inside, 0)
}

test "elsewhere on the sheet is the nearest gap in the nearest row" {
  expect field(none).aim(10.0, 140.0, none) == Spot.gap(0)
  expect field(none).aim(590.0, 140.0, none) == Spot.gap(2)
  expect field(none).aim(590.0, 390.0, none) == Spot.gap(3)
  expect field(none).aim(610.0, 140.0, none) is none
  expect Field { ..field(none), pieces: [] }.aim(300.0, 140.0, none) == Spot.gap(0)
}

test "a piece can't be aimed at itself" { expect field(0).aim(120.0, 140.0, none) == Spot.gap(0) }
