// A dialog on writing paper, with a title and a way out.
import browser
import icons { Icon }
import widgets/dialog
import ../keys

pub view Panel(title: Str, children: view(), on.close) {
  <dialog.Dialog class="panel" aria-label={title} on.close={on.close()}>
    <Contents title={title} on.close={on.close()}>children()</Contents>
  </dialog.Dialog>
}

// A tap outside doesn't close this one. Nor does a phone's Back button, which goes through the
// history as the browser's own does.
pub view FirmPanel(title: Str, children: view(), on.close) {
  // `closedby` turns Escape off along with that button, and the focus may be outside the dialog.
  fn hear_escape() {
    window.on_keydown(event => if keys.take_escape(event) { on.close() }, capture: true)
  }

  <dialog.AlertDialog
    class="panel"
    role="dialog"
    aria-label={title}
    closedby="none"
    on.mount={hear_escape()}
    on.close={on.close()}
  >
    <Contents title={title} on.close={on.close()}>children()</Contents>
  </dialog.AlertDialog>
}

view Contents(title: Str, children: view(), on.close) {
  <div class="contents">
    <header>
      <h2>{title}</h2>
      <button class="ghost icon" aria-label="Close" on.click={on.close()}>
        <Icon name={icons.x}/>
      </button>
    </header>
    children()
  </div>
}
