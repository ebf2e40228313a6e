// The buttons that group and rearrange pieces, for anyone who'd rather not drag.
import icons { Icon }
import ../art/layout { lay_out, tile_size }
import ../art/picture { Picture }
import ../bench
import ../rules/notation
import ../rules/pieces { Piece, Position, join }

pub view Tools() {
  <div class="tools">
    <div class="positions" role="group" aria-label="Group two pieces">
      for position in Position.all { <GroupButton position={position}/> }
    </div>
    <EditButtons/>
  </div>
}

// The button shows the group that it would make. With nothing to group, it shows an example.
view GroupButton(position: Position) {
  live pair = match bench.pair_start {
    some(start) => (bench.line[start], bench.line[start + 1])
    none => (Piece.single(:letter('A')), Piece.single(:letter('B')))
  }

  live preview = join(@pair.0, position, @pair.1)
  live plan = lay_out(@preview)

  <button
    class="position"
    aria-label={position.label()}
    aria-description="Makes {notation.describe(@preview)}"
    disabled={bench.pair_start is none}
    on.click={bench.group(position)}
  >
    <span class="preview" style.--extent={max(@plan.width, @plan.height) / tile_size}>
      <Picture piece={@preview}/>
    </span>
    {position.label()}
  </button>
}

view EditButtons() {
  live is_group = bench.line.get(bench.selected)?.halves() is not none
  live is_last = bench.selected >= bench.line.size - 1

  <div class="edits" role="group" aria-label="Edit">
    <Tool label="Left" disabled={bench.selected == 0} on.click={bench.shift_left()}>
      <Icon name={icons.arrow_left}/>
    </Tool>
    <Tool label="Right" disabled={@is_last} on.click={bench.shift_right()}>
      <Icon name={icons.arrow_right}/>
    </Tool>
    <Tool
      label="Ungroup"
      disabled={not @is_group}
      on.click={bench.make(:take_apart(bench.selected))}
    >
      <Icon name={icons.ungroup}/>
    </Tool>
    <Tool
      label="Remove"
      disabled={bench.line.is_empty()}
      on.click={bench.make(:remove(bench.selected))}
    >
      <Icon name={icons.delete}/>
    </Tool>
    <Tool label="Clear" disabled={bench.line.is_empty()} on.click={bench.make(:clear)}>
      <Icon name={icons.trash_2}/>
    </Tool>
    <Tool label="Undo" disabled={not bench.can_undo} on.click={bench.step_back()}>
      <Icon name={icons.undo_2}/>
    </Tool>
    <Tool label="Redo" disabled={not bench.can_redo} on.click={bench.step_forward()}>
      <Icon name={icons.redo_2}/>
    </Tool>
  </div>
}

view Tool(label: Str, children: view(), ...button) {
  <button class="tool ghost" ...>children() {label}</button>
}
