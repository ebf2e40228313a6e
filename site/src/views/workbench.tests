// The tools and the tray stay under the player's finger.
import test_tabs { BoundingBox, BrowserTab, css, wait }
import ../playing { button_for, laid, open_phone, text_of }

with test_tabs

// Taps the middle of a box on the screen, whatever is there now.
fn tap_at(tab: BrowserTab, spot: BoundingBox) {
  page = tab.bounding_box(css(".page"))
  tab.finger_down(
    css(".page"),
    spot.x + spot.width / 2.0 - page.x,
    spot.y + spot.height / 2.0 - page.y,
  )
  tab.finger_up()
}

fn scroll_by(tab: BrowserTab, distance: F64) {
  tab.scroll_by(css(".masthead"), 0, distance)
  wait(1s)
}

fn is_message_in_sight(tab: BrowserTab, height: Int) -> Bool {
  message = tab.bounding_box(css(".message"))
  message.y >= 0.0 and message.y + message.height <= F64(height)
}

test "the last message is won by tapping where each button was at the start" {
  set_time_limit(120s)
  tab = open_phone("/")
  tab.tap("Message 12")
  scroll_by(tab, 1000)
  steps = "M A R R Y M E star under S S in P ring".words().list()
  for spot in steps.map(step => tab.bounding_box(button_for(step))) {
    tap_at(tab, spot)
    expect is_message_in_sight(tab, 800)
  }

  expect laid(tab).join(", ") == "M, A, R, R, Y, M, E under star, S in S, P, ring"
  expect text_of(tab, ".verdict") == "Said with 12 tiles. That's a golden heart!"
}
