import test_tabs { BrowserTab, css, open_blank_tab, open_tab, wait }
import ./helpers/birds { standing }
import ./helpers/games { olive_meets_duchess }
import ./helpers/saves { Save, flock_of }
import ./helpers/tabs { open_game, saved_game, show_game, text_of }
import ./rules/bird { Purpose }
import ./rules/game { Game }
import ./rules/yard { Yard }

with test_tabs

fn point(tab: BrowserTab, x: F64, y: F64) { tab.point_at(css("#yard"), x, y) }

// Picks up the dust bath, which starts at (520, 520), and holds it close to both dishes.
fn hold_bath_by_dishes(tab: BrowserTab) {
  point(tab, 530, 520)
  tab.pointer_down()
  point(tab, 360, 450)
}

fn is_bath_at(tab: BrowserTab, place: Point) -> Bool {
  saved_game(tab).yard.all_of(:bath)[0].at.distance_to(place) < 3.0
}

test "dragging the bath near the dishes draws a line to each, and a screen cuts one" {
  tab = open_tab("/")
  hold_bath_by_dishes(tab)
  tab.pointer_up()
  point(tab, 700, 500)
  expect is_bath_at(tab, Point(350, 450)) and tab.count(css(".rivalry")) == 2
  tab.click("Add screen")
  start = saved_game(tab).yard.all_of(:screen)[0].at
  point(tab, start.x, start.y - 30.0)
  tab.pointer_down()
  point(tab, 260, 450)
  tab.pointer_up()
  expect tab.count(css(".rivalry")) == 1
}

test "Escape puts a dragged fixture back" {
  tab = open_tab("/")
  hold_bath_by_dishes(tab)
  tab.press("escape")
  point(tab, 300, 400)
  tab.pointer_up()
  expect is_bath_at(tab, Point(520, 520))
}

test "a touch that's interrupted puts it back too" {
  tab = open_blank_tab()
  tab.add_touch_screen()
  tab.visit("/")
  tab.finger_down(css("#yard"), 520, 520)
  tab.finger_move(css("#yard"), 350, 450)
  expect tab.count(css(".rivalry")) == 2
  tab.cancel_touch()
  expect is_bath_at(tab, Point(520, 520))
}

test "a drag that night falls on is over by morning" {
  tab = open_game(Save { ..Save(Game(1)), minute: 820 }.game())
  tab.click("Play")
  hold_bath_by_dishes(tab)
  wait(2s)
  tab.pointer_up()
  tab.click("Next morning")
  point(tab, 700, 500)
  tab.click("To night")
  expect is_bath_at(tab, Point(350, 450))
}

test "a screen can be placed, moved, turned and put away by the keyboard" {
  tab = open_tab("/")
  tab.click("Add screen")
  expect tab.is_disabled("Add screen") and text_of(tab, "#spare-screen") == "0 spare"
  placed = saved_game(tab).yard.all_of(:screen)[0]
  for name in ["left", "up", "up", "t"] { tab.press(name) }
  tab.click("Turn")
  expect saved_game(tab).yard.get(placed.id)
    == Fixture { ..placed, at: placed.at - Point(20, 40), turn: 4 }
  tab.press("delete")
  expect text_of(tab, "#spare-screen") == "1 spare" and not tab.is_visible("Turn")
}

test "tabbing to a fixture chooses it, and clicking the grass lets it go" {
  tab = open_tab("/")
  tab.focus(css("#fixture-1"))
  expect tab.is_visible("Put away") and tab.count(css(".reach")) == 1
  point(tab, 700, 600)
  tab.pointer_down()
  tab.pointer_up()
  expect not tab.is_visible("Put away")
}

test "Delete leaves alone a screen that Escape has let go of, until it's chosen again" {
  tab = open_tab("/")
  tab.click("Add screen")
  for name in ["escape", "delete"] { tab.press(name) }
  expect text_of(tab, "#spare-screen") == "0 spare"
  for name in [each("enter", "space"), "delete"] { tab.press(name) }
  expect text_of(tab, "#spare-screen") == "1 spare"
}

test "the keys still move the chosen screen after a click on a hen" {
  tab = open_game(olive_meets_duchess())
  tab.focus(css("#fixture-5"))
  point(tab, 60, 575)
  tab.pointer_down()
  tab.pointer_up()
  expect tab.is_visible("All hens") and tab.is_visible("Turn")
  tab.press("left")
  expect saved_game(tab).yard.get(5)?.at == Point(580, 400)
}

test "whatever was pressed in between, a key works just when a fixture is shown as chosen" {
  set_time_limit(120s)
  tab = open_tab("/")
  steps: List<Text> = ["Fast", "Diary", css("h1"), "escape", "f", "tab"]
  for pair in steps.flat_map(first => steps.map(second => [first, second])) {
    tab.click("Add screen")
    for step in pair {
      if step is "escape" | "f" | "tab" { tab.press(step) } else { tab.click(step) }
    }

    is_chosen = tab.count(css(".handle.chosen")) == 1
    for name in ["up", "t", "delete"] {
      before = saved_game(tab).yard
      tab.press(name)
      expect (saved_game(tab).yard != before) == is_chosen
    }

    if is_chosen { continue }
    for name in ["enter", "delete"] { tab.press_in("Screen, which the arrow keys move", name) }
  }
}

// Duchess is alone in the yard, and busy at this spot.
fn duchess_at(at: Point, purpose: Purpose, fixture: Int? = none) -> Game {
  var save = flock_of(6, asleep_for: 60)
  save.put(standing(:duchess, at, purpose, minutes: 30, fixture: fixture))
  save.game()
}

test "a click on a bathing hen opens her page, and her bath can still be dragged by its rim" {
  game = duchess_at(Point(520, 520), :bathe, fixture: 3)
  tab = open_game(game)
  point(tab, 520, 495)
  tab.pointer_down()
  tab.pointer_up()
  expect tab.texts(css(".profile h2")) == ["Duchess"] and not tab.is_visible("Put away")
  expect saved_game(tab) == game and tab.count(css("#yard .pose-wallowing")) == 1
  point(tab, 564, 520)
  tab.pointer_down()
  point(tab, 394, 450)
  tab.pointer_up()
  expect is_bath_at(tab, Point(350, 450)) and tab.is_visible("Put away")
}

// Duchess and a fixture. The points are measured from the fixture, and say where she stands, where
// she shows, and where it shows.
data Scene {
  kind: Kind,
  purpose: Purpose = :wait,
  stands: Point = Point(0, 0),
  hers: List<Point>,
  its: List<Point>,
}

// She uses each kind, stands in front of each, and stands behind each.
fn scenes() -> List<Scene> {
  using = [
    Scene {
      kind: :dish,
      purpose: :eat,
      hers: [Point(-36, -16), Point(-21, -38)],
      its: [Point(18, 0)],
    },
    Scene {
      kind: :bath,
      purpose: :bathe,
      hers: [Point(0, -5), Point(-30, -34)],
      its: [Point(42, 2), Point(0, 19)],
    },
    Scene { kind: :perch, purpose: :preen, hers: [Point(0, -47)], its: [Point(44, -28)] },
    Scene { kind: :screen, hers: [Point(0, -25), Point(17, -54)], its: [Point(30, 25)] },
  ]

  in_front = Kind.all.map(kind => Scene {
    kind,
    stands: Point(0, 25),
    hers: [Point(0, 0), Point(17, -29), Point(-30, -20)],
    its: [],
  })

  behind = Kind.all.map(kind => {
    hidden = if kind.is_fought_over() { Point(5, -8) } else { Point(0, -28) }
    Scene { kind, stands: Point(0, -3), hers: [Point(17, -57)], its: [hidden] }
  })

  using + in_front + behind
}

// Clicks or taps a spot, and returns the names on the open page and whether a fixture is chosen.
fn answer_to_press(tab: BrowserTab, at: Point, by_finger: Bool) -> (List<Text>, Bool) {
  if by_finger {
    tab.finger_down(css("#yard"), at.x, at.y)
    tab.finger_up()
  } else {
    point(tab, at.x, at.y)
    tab.pointer_down()
    tab.pointer_up()
  }

  answer = (tab.texts(css(".profile h2")), tab.is_visible("Put away"))
  tab.press_in("Ranking", "enter")
  answer
}

test "a click or a tap goes to the hen or the fixture that shows at that spot" {
  set_time_limit(120s)
  is_phone = each(false, true)
  tab = open_blank_tab()
  if is_phone {
    tab.add_touch_screen()
    tab.resize(390, 800)
  }

  tab.set_reduced_motion(true)  // So that she holds still.
  tab.visit("/")
  middle = Point(400, 400)
  var misses = List<(Kind, Point, Point)>()
  for scene in scenes() {
    var game = duchess_at(middle + scene.stands, scene.purpose, fixture: 1)
    game.yard = Yard()
    _ = game.yard.place(scene.kind, middle)
    show_game(tab, game)
    for spot in scene.hers + scene.its {
      due: (List<Text>, Bool) = if scene.hers.has(spot) { (["Duchess"], false) } else { ([], true) }
      if answer_to_press(tab, middle + spot, is_phone) != due {
        misses.push((scene.kind, scene.stands, spot))
      }
    }
  }

  expect misses == []
}

test "a hen can be clicked through the shadow of a hen or a fixture in front of her" {
  var save = Save(duchess_at(Point(300, 400), :wait))
  if each(false, true) {
    // Ruby is on a perch, and her shadow is up there with her.
    save.put(standing(:ruby, Point(330, 412), :preen))
  } else {
    _ = save.yard.place(:screen, Point(320, 401))
  }

  expect answer_to_press(open_game(save.game()), Point(309, 380), false) == (["Duchess"], false)
}

test "a fixture lights up under the pointer, and follows a drag past hens and out of the yard" {
  tab = open_game(duchess_at(Point(300, 400), :wait))
  point(tab, each(520.0, 576.0), 520)  // That's the bath itself, or the margin around it.
  expect tab.count(css("#fixture-3.pointed-at")) == 1
  tab.pointer_down()
  for y in [380.0, 250.0, -20.0] { point(tab, 520, y) }
  tab.pointer_up()
  expect saved_game(tab).yard.get(3)?.at.y == 235.0 and tab.is_focused(css("#fixture-3"))
  point(tab, 700, 600)
  expect tab.count(css(".pointed-at, .dragging")) == 0
}

test "a finger keeps hold of a fixture that passes behind a hen" {
  tab = open_game(duchess_at(Point(300, 400), :wait))
  tab.finger_down(css("#yard"), 520, 520)
  for y in [380.0, 250.0] { tab.finger_move(css("#yard"), 520, y) }
  tab.finger_up()
  expect is_bath_at(tab, Point(520, 250))
}
