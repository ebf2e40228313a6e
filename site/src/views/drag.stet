// What's drawn over the page during a drag: the places to drop, and the piece in the hand.
import ../art/picture { Picture }
import ../hand
import ../rules/aim { Area, zone }
import ../rules/pieces { Position }

pub view DragLayer() {
  piece = hand.held_piece else return

  <div class="drag-layer" aria-hidden="true">
    match hand.spot {
      some(:grouped(position, index)) => <Zones piece={hand.areas[index]} chosen={position}/>
      some(:gap(index)) => <Caret index={index}/>
      none => {}
    }
    <div class="held" style.left="{hand.pointer.x}px" style.top="{hand.pointer.y}px">
      <Picture piece={piece}/>
      if hand.spot is none and hand.held_index is not none { <span>"Let go to remove"</span> }
    </div>
  </div>
}

view Zones(piece: Area, chosen: Position) {
  for position in Position.all {
    area = zone(piece, position)
    <div
      class="zone"
      class.chosen={position == chosen}
      data-position={position.label()}
      style.left="{area.left}px"
      style.top="{area.top}px"
      style.width="{area.width}px"
      style.height="{area.height}px"
    >
      <span>{position.label()}</span>
    </div>
  }
}

view Caret(index: Int) {
  next_to = hand.areas.get(index) else hand.areas.last() else return
  x = if index < hand.areas.size {
    next_to.left - 11.0
  } else {
    next_to.left + next_to.width + 11.0
  }

  <div
    class="caret"
    style.left="{x}px"
    style.top="{next_to.top}px"
    style.height="{next_to.height}px"
  ></div>
}
