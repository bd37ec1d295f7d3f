// What a finger does on the yard by day: it scrolls the page, unless it has hold of a fixture.
import test_tabs { BrowserTab, css, open_blank_tab }
import ./driving { saved_game }
import ./rules/geometry { Point }

with test_tabs

fn open_phone(width: Int, height: Int) -> BrowserTab {
  tab = open_blank_tab()
  tab.add_touch_screen()
  tab.resize(width, height)
  tab.visit("/")
  tab
}

fn top_of_yard(tab: BrowserTab) -> F64 { tab.bounding_box(css("#yard")).y }

// Returns how far the page scrolled down. That's measured once the finger has landed, since the
// test's browser first brings the yard into view.
fn swipe(tab: BrowserTab, from: Point, to: Point) -> F64 {
  tab.finger_down(css("#yard"), from.x, from.y)
  top = top_of_yard(tab)
  tab.finger_move(css("#yard"), to.x, to.y)
  tab.finger_up()
  top - top_of_yard(tab)
}

// Swipes up or down the grass at the left of the yard, over as much of it as shows.
fn swipe_grass(tab: BrowserTab, height: Int, is_upward: Bool) -> F64 {
  frame = tab.bounding_box(css("#yard"))
  units_a_pixel = 1000.0 / frame.width
  high = Point(40, max(210.0, (10.0 - frame.y) * units_a_pixel))
  low = Point(40, min(630.0, (F64(height) - 10.0 - frame.y) * units_a_pixel))
  if is_upward { swipe(tab, low, high) } else { swipe(tab, high, low) }
}

fn is_on_screen(tab: BrowserTab, label: Str, height: Int) -> Bool {
  button = tab.bounding_box(label)
  button.y >= 0.0 and button.y + button.height <= F64(height)
}

test "swipes on the grass go down to the gate and back, and move nothing in the yard" {
  set_time_limit(120s)
  (width, height) = each((844, 390), (667, 375), (390, 800))
  tab = open_phone(width, height)
  for label in ["To night", "Next morning"] { tab.tap(label) }
  game = saved_game(tab)
  expect swipe_grass(tab, height, true) > 0.0
  for _ in 0..3 { _ = swipe_grass(tab, height, true) }
  expect is_on_screen(tab, "Open the gate", height)
  for _ in 0..4 { _ = swipe_grass(tab, height, false) }
  expect is_on_screen(tab, "Let them out", height) and saved_game(tab) == game
}

test "a swipe up that starts on a dish moves the dish, and the page stays still" {
  set_time_limit(120s)
  (width, height) = each((844, 390), (667, 375), (390, 800))
  tab = open_phone(width, height)
  for label in ["To night", "Next morning"] { tab.tap(label) }
  expect swipe(tab, Point(400, 280), Point(400, 200)) == 0.0
  expect saved_game(tab).yard.get(1)?.at == Point(400, 235)
}
