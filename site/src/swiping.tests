// What a finger does on the yard by day: it scrolls the page, unless it has hold of a fixture.
import test_tabs { BrowserTab, css, open_blank_tab }
import ./helpers/birds { standing }
import ./helpers/saves { Save }
import ./helpers/tabs { saved_game, show_game }
import ./rules/game { Game }
import ./rules/geometry { Point }
import ./rules/yard { Kind, Yard }

with test_tabs

fn open_phone(width: Int, height: Int) -> BrowserTab {
  tab = open_blank_tab()
  tab.add_touch_screen()
  tab.resize(width, height)
  tab.visit("/")
  tab
}

fn top_of_yard(tab: BrowserTab) -> F64 { tab.bounding_box(css("#yard")).y }

// Returns how far the page scrolled down. That's measured once the finger has landed, since the
// test's browser first brings the yard into view.
fn swipe(tab: BrowserTab, from: Point, to: Point) -> F64 {
  tab.finger_down(css("#yard"), from.x, from.y)
  top = top_of_yard(tab)
  tab.finger_move(css("#yard"), to.x, to.y)
  tab.finger_up()
  top - top_of_yard(tab)
}

// Swipes up or down the grass at the left of the yard, over as much of it as shows.
fn swipe_grass(tab: BrowserTab, height: Int, is_upward: Bool) -> F64 {
  frame = tab.bounding_box(css("#yard"))
  units_a_pixel = 1000.0 / frame.width
  high = Point(40, max(210.0, (10.0 - frame.y) * units_a_pixel))
  low = Point(40, min(630.0, (F64(height) - 10.0 - frame.y) * units_a_pixel))
  if is_upward { swipe(tab, low, high) } else { swipe(tab, high, low) }
}

fn is_on_screen(tab: BrowserTab, label: Str, height: Int) -> Bool {
  button = tab.bounding_box(label)
  button.y >= 0.0 and button.y + button.height <= F64(height)
}

test "swipes on the grass go down to the gate and back, and move nothing in the yard" {
  set_time_limit(120s)
  (width, height) = each((844, 390), (667, 375), (390, 800))
  tab = open_phone(width, height)
  for label in ["To night", "Next morning"] { tab.tap(label) }
  game = saved_game(tab)
  expect swipe_grass(tab, height, true) > 0.0
  for _ in 0..3 { _ = swipe_grass(tab, height, true) }
  expect is_on_screen(tab, "Open the gate", height)
  for _ in 0..4 { _ = swipe_grass(tab, height, false) }
  expect is_on_screen(tab, "Let them out", height) and saved_game(tab) == game
}

test "a swipe up that starts on a dish moves the dish, and the page stays still" {
  set_time_limit(120s)
  (width, height) = each((844, 390), (667, 375), (390, 800))
  tab = open_phone(width, height)
  for label in ["To night", "Next morning"] { tab.tap(label) }
  expect swipe(tab, Point(400, 280), Point(400, 200)) == 0.0
  expect saved_game(tab).yard.get(1)?.at == Point(400, 235)
}

// One fixture of each kind and a hen, all high enough to show on a phone that's held sideways.
fn furnished_yard() -> Game {
  var save = Save { ..Save(Game(1)), yard: Yard() }
  for (kind, x) in [(Kind.dish, 100.0), (:bath, 370.0), (:perch, 560.0), (:screen, 730.0)] {
    _ = save.yard.place(kind, Point(x, 330))
  }

  save.put(standing(:duchess, Point(230, 440), is_content: true))
  save.game()
}

// A spot on each part of that picture, and the fixture that it belongs to.
table Part | x: F64 | y: F64 | fixture: Kind? {
  sky      | 600    | 70     | none
  coop     | 160    | 150    | none
  hutch    | 915    | 150    | none
  grass    | 470    | 430    | none
  gate     | 832    | 400    | none
  pen      | 920    | 400    | none
  red_line | 235    | 330    | none
  hen      | 230    | 410    | none
  dish     | 100    | 330    | :dish
  margin   | 100    | 358    | :dish
  bath     | 370    | 330    | :bath
  perch    | 560    | 302    | :perch
  screen   | 730    | 300    | :screen
}

// Lays the yard out afresh, with the page at its top and nothing chosen.
fn start_afresh(tab: BrowserTab) {
  show_game(tab, furnished_yard())
  tab.press_in("Help", "escape")
  tab.scroll_by(css("#yard"), 0, -1000)
}

fn kinds_moved(tab: BrowserTab) -> List<Kind> {
  before = furnished_yard().yard
  saved_game(tab).yard.fixtures.filter(it => before.get(it.id) != it).map(it => it.kind)
}

test "wherever a swipe starts, it drags the fixture that's there or else scrolls, and never both" {
  set_time_limit(120s)
  (width, height) = each((844, 390), (390, 800))
  tab = open_phone(width, height)
  var misses = List<Part>()
  for part in Part.all {
    start_afresh(tab)
    has_scrolled = swipe(tab, Point(part.x, part.y), Point(part.x, part.y - 65.0)) != 0.0
    due: List<Kind> = if part.fixture is some(kind) { [kind] } else { [] }
    if kinds_moved(tab) != due or has_scrolled != due.is_empty() { misses.push(part) }
  }

  expect misses == []
}

test "the page stays still when a fixture is dropped at the edge of the screen" {
  set_time_limit(120s)
  tab = open_phone(844, 390)
  for part in Part.all.filter(it => it.fixture is not none) {
    start_afresh(tab)
    expect swipe(tab, Point(part.x, part.y), Point(part.x, 470)) == 0.0
    expect kinds_moved(tab).first() == part.fixture
  }
}
