// What the player is dragging, and where it would land.
import browser
import page
import extra/sortable/dragging
import ./bench
import ./rules/aim { Area, Field }
import ./rules/moves { Source, Spot }
import ./rules/pieces { Piece }

pub var held: Source? = none
pub var spot: Spot? = none

// Where the pieces were on the screen when the pointer last moved.
pub var areas: List<Area> = []

live drag = dragging.drag<Source>(
  on.lift: lift(value),
  on.follow: follow(),
  on.drop: drop(),
  on.cancel: let_go(),
)

pub live pointer = @drag.pointer
pub live held_index: Int? = if @held is some(:line(index)) { index } else { none }

pub live held_piece: Piece? = match @held {
  some(:supply(tile)) => Piece.single(tile)
  some(:line(index)) => bench.line.get(index)
  none => none
}

// A finger has to rest on a tile in the tray before it lifts, so that the page can still scroll.
pub fn press(source: Source, event: PointerEvent) {
  @drag.begin(source, event.handle, on_handle: source is :line(_))
}

// A key or a second finger can change the line during a drag, which then means something else.
task give_up_on_change {
  restart on bench.line

  give_up()
}

pub fn give_up() {
  @drag.stop()
  let_go()
}

fn lift(source: Source) {
  // Otherwise a tile that's carried back to where it came from would be clicked.
  @drag.capture_in(document.element("section#sheet"))
  @held = source
  follow()
}

fn follow() {
  @areas = List.filled_by(bench.line.size, index => area_of("#piece-{index}"))
  field = Field { sheet: area_of("#sheet"), pieces: @areas, held: @held_index }
  @spot = field.aim(@pointer.x, @pointer.y, @spot)
}

fn area_of(selector: Str) -> Area {
  rect = page.rect(selector) else panic("{selector} isn't on the page")
  Area { left: rect.x, top: rect.y, width: rect.width, height: rect.height }
}

// A piece that's dropped off the sheet goes back to the shop.
fn drop() {
  (source, landing) = (@held, @spot)
  let_go()
  match (source, landing) {
    (some(dragged), some(at)) => bench.make(:place(dragged, at))
    (some(:line(index)), none) => bench.make(:remove(index))
    else => {}
  }
}

fn let_go() {
  @held = none
  @spot = none
}
