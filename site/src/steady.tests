import test_tabs { BoundingBox, BrowserTab, css, wait }
import ./playing { button_for, laid, open_phone, text_of }

with test_tabs

// Taps the middle of a box on the screen, whatever is there now.
fn tap_at(tab: BrowserTab, spot: BoundingBox) {
  page = tab.bounding_box(css(".page"))
  tab.finger_down(
    css(".page"),
    spot.x + spot.width / 2.0 - page.x,
    spot.y + spot.height / 2.0 - page.y,
  )
  tab.finger_up()
}

fn scroll_by(tab: BrowserTab, distance: F64) {
  tab.scroll_by(css("#sheet"), 0, distance)
  wait(1s)
}

fn is_message_in_sight(tab: BrowserTab, height: Int) -> Bool {
  message = tab.bounding_box(css(".message"))
  message.y >= 0.0 and message.y + message.height <= F64(height)
}

test "the last message is won by tapping where each button was at the start" {
  set_time_limit(120s)
  tab = open_phone("/")
  tab.tap("Message 12")
  scroll_by(tab, 1000)
  steps = "M A R R Y M E star under S S in P ring".words().list()
  for spot in steps.map(step => tab.bounding_box(button_for(step))) {
    tap_at(tab, spot)
    expect is_message_in_sight(tab, 800)
  }

  expect laid(tab).join(", ") == "M, A, R, R, Y, M, E under star, S in S, P, ring"
  expect text_of(tab, ".verdict") == "Said with 12 tiles. That's a golden heart!"
}

// These wrap the line, bring a notice, build a stack that's taller than the window, and take it all
// away again.
const growing_and_shrinking =
  "M A R R Y M E S under S S in P R A A A {"over ".repeat(11)} Ungroup Undo Redo Remove Clear"

test "no tap on a tile or a tool moves them, or takes the message out of sight" {
  set_time_limit(180s)
  (width, height, distance) = each(
    (390, 800, 1000.0),
    (390, 800, 0.0),
    (320, 640, 1000.0),
    (768, 900, 1000.0),
    (1280, 800, 0.0),
  )
  tab = open_phone("/", width: width, height: height)
  tab.tap("Message 12")
  scroll_by(tab, distance)
  for step in growing_and_shrinking.words() {
    button = if step.size > 1 and step[0] is 'A'..='Z' { step } else { button_for(step) }
    spot = tab.bounding_box(button)

    // Near the top of the page, a tile that's below the window is typed, and a tool is scrolled to.
    overhang = spot.y + spot.height - F64(height)
    if overhang > 0.0 and step.size == 1 {
      tab.press(step.lower_ascii())
      continue
    }

    if overhang > 0.0 { scroll_by(tab, overhang) }
    before = tab.bounding_boxes(css(".position, .stock:first-child"))
    tap_at(tab, tab.bounding_box(button))
    wait(50ms)
    for at, box in tab.bounding_boxes(css(".position, .stock:first-child")) {
      expect (box.y - before[at].y).abs() <= 5.0 and (box.x - before[at].x).abs() <= 5.0
    }

    expect is_message_in_sight(tab, height)
  }

  expect laid(tab).is_empty()
}
