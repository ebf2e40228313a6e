// Keeps the tools and the tray under the player's finger, while the stage above them changes
// height.
import browser
import page
import ./game

// The page can't scroll up past its top, so the stage mustn't shrink any further than this.
pub var least_stage_height = 0.0

// This has to be called before a move is drawn.
pub action hold_workbench() {
  overlap if running

  before = stage()
  @least_stage_height = max(before.height - window.scroll_y, 0.0)
  await next_draw()

  after = stage()
  window.scroll_by(top: after.y + after.height - before.y - before.height, behavior: :instant)
}

fn stage() -> page.Rect {
  page.rect(".stage") else panic("the stage isn't on the page")
}

// Another sheet, or another size of window, is laid out afresh.
task release_stage {
  restart on game.sheet_name

  loop {
    @least_stage_height = 0.0
    await Window.wait_for(["resize"])
  }
}
