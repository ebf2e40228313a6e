// Where a dragged piece would land. All lengths are in screen pixels.
import ./moves { Spot }
import ./pieces { Position }

pub data Area { left: F64, top: F64, width: F64, height: F64 }

const band_height = 36.0
const band_width = 66.0

// The part of the screen that stands for a position. The page draws each of these as a label.
pub fn zone(piece: Area, position: Position) -> Area {
  width = max(piece.width, band_width)
  band = Area { left: piece.middle_x() - width / 2.0, top: 0.0, width, height: band_height }
  match position {
    :inside => piece
    :on => Area { ..band, top: piece.top - band_height }
    :over => Area { ..band, top: piece.top - 2.0 * band_height }
    :under => Area { ..band, top: piece.top + piece.height }
    :beside => Area { ..piece, left: piece.left - band_width, width: band_width }
  }
}

// What's on the screen during a drag. `held` is the dragged piece, if it came from the line.
pub data Field { sheet: Area, pieces: List<Area>, held: Int? }

// Returns none if the point is off the sheet. The zones round the piece that was aimed at last are
// on show, so they come before its neighbors. Beside is only offered among those, since its zone
// would otherwise cover every gap.
pub fn Field.aim(self, x: F64, y: F64, previous: Spot?) -> Spot? {
  if previous is some(:grouped(_, index)) and @pieces.get(index) is some(piece) {
    if Position.all.first_where(position => zone(piece, position).has(x, y)) is some(position) {
      return Spot.grouped(position, index)
    }
  }

  // In a wrapped line, a piece's own place is in the zones of the rows above and below it.
  if @held is some(index) and @pieces.get(index) is some(home) and home.has(x, y) {
    return Spot.gap(index)
  }

  for position in Position.all {
    if position is :beside { continue }
    for index, piece in @pieces {
      if index != @held and zone(piece, position).has(x, y) { return Spot.grouped(position, index) }
    }
  }

  if @sheet.has(x, y) { Spot.gap(@nearest_gap(x, y)) } else { none }
}

// The line may have wrapped onto several rows, so this finds the nearest row first.
fn Field.nearest_gap(self, x: F64, y: F64) -> Int {
  var gap = 0, nearest: F64? = none
  for index, piece in @pieces {
    distance = 100.0 * (piece.middle_y() - y).abs() + (piece.middle_x() - x).abs()
    if nearest is some(best) and best <= distance { continue }
    nearest = distance
    gap = if x < piece.middle_x() { index } else { index + 1 }
  }

  gap
}

fn Area.middle_x(self) -> F64 { @left + @width / 2.0 }
fn Area.middle_y(self) -> F64 { @top + @height / 2.0 }

fn Area.has(self, x: F64, y: F64) -> Bool {
  @left <= x <= @left + @width and @top <= y <= @top + @height
}
