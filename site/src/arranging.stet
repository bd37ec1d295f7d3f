// The state of the keeper's hands: which fixture is chosen, and whether it's being dragged.
import ./play
import ./rules/geometry { Point }
import ./rules/yard { Fixture, Kind }

// `pressed_at` is in pixels of the window, and `origin` is where the fixture stood.
type Grip { fixture: Int, pointer: Int, pressed_at: Point, origin: Point, has_moved: Bool = false }

// A click often slips by a few pixels, and that shouldn't chase a hen from her dish.
const slip = 4.0

var chosen_id: Int? = none
var grip: Grip? = none
pub var pointed_at: Int? = none

pub live is_dragging = @grip is not none
pub live chosen = if @chosen_id is some(id) { play.current.yard.get(id) } else { none }

// The yard isn't drawn at night, so it wouldn't hear the end of a drag.
task let_go_at_night {
  run while play.current.is_night()

  (@grip, @pointed_at) = (none, none)
  choose(none)
}

pub fn point_at(id: Int?) { @pointed_at = id }

pub fn choose(id: Int?) { @chosen_id = id }

pub fn take_from_shed(kind: Kind) {
  id = play.place(kind) else return
  choose(id)
  Window.focus("fixture-{id}")
}

pub fn grab(fixture: Fixture, event: PointerEvent) {
  if event.button != 0 or (@grip is some(held) and held.pointer != event.id) { return }
  pressed_at = Point(event.client_x, event.client_y)
  @grip = Grip { fixture: fixture.id, pointer: event.id, pressed_at, origin: fixture.at }
  choose(fixture.id)
}

pub fn drag(event: PointerEvent, units_a_pixel: F64) {
  held = @grip else return
  travel = Point(event.client_x, event.client_y) - held.pressed_at
  if event.id != held.pointer or (not held.has_moved and travel.x.hypot(travel.y) < slip) { return }
  play.move(held.fixture, held.origin + travel * units_a_pixel)
  @grip = Grip { ..held, has_moved: true }
}

pub fn drop(event: PointerEvent) {
  held = @grip else return
  if held.pointer != event.id { return }
  @grip = none

  // The focus would scroll to a fixture at the edge of the screen, and a finger's drag mustn't.
  if not (event.touch and held.has_moved) { Window.focus("fixture-{held.fixture}") }
  play.save()
}

pub fn cancel_drag() {
  held = replace(edit @grip, none) else return
  if held.has_moved { play.move(held.fixture, held.origin) }
  play.save()
}

pub fn press_key(event: KeyEvent) {
  fixture = @chosen else return
  if event.ctrl or event.meta or event.alt { return }
  match event.key {
    "ArrowLeft" => nudge(fixture, Point(-20, 0))
    "ArrowRight" => nudge(fixture, Point(20, 0))
    "ArrowUp" => nudge(fixture, Point(0, -20))
    "ArrowDown" => nudge(fixture, Point(0, 20))
    "t" | "T" => play.turn(fixture.id)
    "Delete" | "Backspace" => play.put_away(fixture.id)
    "Escape" => if @grip is none { choose(none) } else { cancel_drag() }
    else => return
  }

  event.prevent_default()
}

fn nudge(fixture: Fixture, step: Point) {
  play.move(fixture.id, fixture.at + step)
  play.save()
}
