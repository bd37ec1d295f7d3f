import random

fn two_dishes(gap: F64) -> Yard {
  var yard = Yard()
  _ = yard.place(:dish, Point(200, 400))
  _ = yard.place(:dish, Point(200.0 + gap, 400))
  yard
}

test "dishes are rivals only within range" {
  expect two_dishes(319).rivalries() == [Segment { from: Point(200, 400), to: Point(519, 400) }]
  expect two_dishes(320).rivalries().is_empty()
}

test "a screen ends a rivalry only while it stands across the line of sight" {
  var yard = two_dishes(200)
  screen = yard.place(:screen, Point(300, 410))
  expect yard.rivalries().is_empty()
  for _ in 0..3 { yard.turn(screen) }
  expect yard.rivalries().size == 1
  yard.turn(screen)
  expect yard.rivalries().is_empty()
  yard.move(screen, Point(300, 550))
  expect yard.rivalries().size == 1
}

test "a bath is a dish's rival, but a perch is nobody's" {
  var yard = two_dishes(500)
  _ = yard.place(:perch, Point(250, 400))
  bath = yard.place(:bath, Point(200, 500))
  expect yard.rivalries().size == 1
  yard.remove(bath)
  expect yard.rivalries().is_empty()
}

test "nothing can be put outside the run" (x: i16, y: i16) {
  var yard = two_dishes(F64(x))
  yard.move(1, Point(F64(x), F64(y)))
  expect yard.fixtures.all(fixture => run.has(fixture.at))
}

expect Kind.all.map(kind => kind.allowance(0)) == [2, 1, 1, 1]
expect Kind.all.map(kind => kind.allowance(6)) == [4, 3, 3, 4]

// The claims about witnesses take `is_in_sight` on trust, so this works it out another way.
test "a view is blocked just where it meets any of the screens between its ends" (seed: u16) {
  var rng = random.new(seed), yard = Yard()
  for kind in [Kind.screen, :dish, :screen, :bath, :screen, :perch, :screen] {
    id = yard.place(kind, anywhere(edit rng))
    for _ in 0..rng.below(5) { yard.turn(id) }
  }

  (from, to) = (anywhere(edit rng), anywhere(edit rng))
  is_blocked = yard.all_of(:screen).any(screen => {
    angle = screen_angles[screen.turn].to_radians()
    (gaze, gap, slant) = (to - from, screen.at - from, Point(angle.cos(), angle.sin()))
    share = (gap.x * slant.y - gap.y * slant.x) / (gaze.x * slant.y - gaze.y * slant.x)
    0.0 < share < 1.0 and (from + gaze * share).distance_to(screen.at) < 90.0
  })

  expect yard.is_in_sight(from, to) == not is_blocked
  expect yard.is_in_sight(to, from) == not is_blocked
}

fn anywhere(edit rng: random.Rng) -> Point {
  Point(50.0 + rng.float() * 900.0, 235.0 + rng.float() * 370.0)
}
