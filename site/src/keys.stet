// Playing by the keyboard. A letter lays its tile, and the other keys are listed here.
import browser
import page
import widgets/shortcuts { Command }
import ./bench
import ./change
import ./hand
import ./rules/pieces { Position }
import ./rules/tiles

pub type Action =
  | group(Position)
  | ungroup
  | remove
  | select_left
  | select_right
  | shift_left
  | shift_right
  | undo
  | redo

pub const commands: List<Command<Action>> = [
  Command { id: :group(:inside), label: "In", keys: "1" },
  Command { id: :group(:on), label: "On", keys: "2" },
  Command { id: :group(:over), label: "Over", keys: "3" },
  Command { id: :group(:under), label: "Under", keys: "4" },
  Command { id: :group(:beside), label: "Beside", keys: "5" },
  Command { id: :ungroup, label: "Ungroup", keys: "0" },
  Command { id: :select_left, label: "Select the piece before", keys: "left" },
  Command { id: :select_right, label: "Select the next piece", keys: "right" },
  Command { id: :shift_left, label: "Move left", keys: "shift+left" },
  Command { id: :shift_right, label: "Move right", keys: "shift+right" },
  Command { id: :remove, label: "Remove", keys: "backspace" },
  Command { id: :undo, label: "Undo", keys: "mod+z" },
  Command { id: :redo, label: "Redo", keys: "mod+shift+z" },
]

var listener = shortcuts.Listener()

pub fn press(event: KeyEvent) {
  if event.key == "Escape" {
    escape(event)
  } else if event.in_text_field {
    return
  } else if @listener.press(event, commands) is some(action) {
    run(action)
  } else if not (event.ctrl or event.meta or event.alt or event.repeat)
      and tiles.labeled(event.key.upper_ascii()) is some(tile) {
    bench.add(tile)
  }
}

fn run(action: Action) {
  match action {
    :group(position) => bench.group(position)
    :ungroup => bench.make(:take_apart(bench.selected))
    :remove => bench.make(:remove(bench.selected))
    :select_left => bench.select(bench.selected - 1)
    :select_right => bench.select(bench.selected + 1)
    :shift_left => bench.shift_left()
    :shift_right => bench.shift_right()
    :undo => bench.step_back()
    :redo => bench.step_forward()
  }
}

// Escape backs out of the first of these that's there, and leaves the rest alone:
//
// 1. The innermost dialog, whose keys never get this far. The browser closes it, unless it's a firm
//    panel, which goes by `take_escape`.
// 2. A drag. If the focus is in a text field meanwhile, Escape is left to that.
// 3. A change of message, wherever the focus is.
fn escape(event: KeyEvent) {
  is_dragging = hand.held is not none
  if not event.in_text_field { hand.give_up() }
  if change.is_open and not is_dragging { change.cancel() }
}

// A firm panel hears every key before the page does. Returns true if this one should close it, and
// then nothing else hears the key.
pub fn take_escape(event: KeyboardEvent) -> Bool {
  if event.key != "Escape" or page.exists("dialog dialog") { return false }

  event.prevent_default()
  event.stop_propagation()
  true
}

// A key that's meant for the changed message mustn't move a tile, even from one of the form's
// buttons. Only Escape goes on to the page.
pub fn press_in_form(event: KeyEvent) {
  if event.key != "Escape" { event.stop_propagation() }
}

// Whether Tab has been used since the last click, tap or letter. If it hasn't, a button has the
// focus only by chance, and a space is just the gap between two words.
var is_tabbing = false

// This listens at the window, since dialogs and the form keep their keys from the page.
pub fn guard_space() {
  window.on_pointerdown(_ => @is_tabbing = false, capture: true)
  window.on_keydown(event => {
    is_plain = not (event.in_text_field or event.ctrl_key or event.meta_key or event.alt_key)
    if event.key == "Tab" { @is_tabbing = true }
    if is_plain and tiles.labeled(event.key.upper_ascii()) is not none { @is_tabbing = false }
    stop_stray_space(event)
  }, capture: true)

  // Some browsers press the button as the key comes up, whatever became of its going down.
  window.on_keyup(event => stop_stray_space(event), capture: true)
}

fn stop_stray_space(event: KeyboardEvent) {
  if event.key == " " and not @is_tabbing and page.exists("button:focus, summary:focus") {
    event.prevent_default()
  }
}
