// The ground, the things that the keeper puts on it, and who can see what.
import json { Json }
import ./geometry { Area, Point, Segment }

// The flock lives in the run, and a newcomer waits, or a hen rests, in the pen beside it.
pub const run = Area { left: 50, top: 235, right: 780, bottom: 605 }
pub const pen = Area { left: 862, top: 270, right: 950, bottom: 590 }
pub const coop_door = Point(160, 205)
pub const hutch_door = Point(915, 215)
pub const gateway = Point(760, 430)

// A hen who's feeding or bathing won't have another do either within this distance, if she can see
// her.
pub const jealousy_range = 320.0

pub const screen_length = 180.0

// The shed starts with `at_first` of each kind, and gains one for every so many newcomers.
pub table Kind | label: Str  | at_first: Int | newcomers_for_each: Int {
  dish         | "Dish"      | 2             | 3
  bath         | "Dust bath" | 1             | 4
  perch        | "Perch"     | 1             | 3
  screen       | "Screen"    | 1             | 2
}

pub fn Kind.allowance(self, newcomers: Int) -> Int {
  @at_first + newcomers.ceil_div(@newcomers_for_each)
}

pub fn Kind.is_fought_over(self) -> Bool { self is :dish | :bath }

// None is 90, since a screen can't be seen edge on.
const screen_angles = [0.0, 32.0, 64.0, 116.0, 148.0]

pub type Turn = Int where 0 <= it < screen_angles.size

pub data Fixture { key id: Int, kind: Kind, at: Point, turn: Turn = 2 }

// The line along which a screen stands.
pub fn Fixture.base(self) -> Segment {
  angle = screen_angles[@turn].to_radians()
  half = Point(angle.cos(), angle.sin()) * (screen_length / 2.0)
  Segment { from: @at - half, to: @at + half }
}

pub type Yard { pub readonly fixtures: List<Fixture>, next_id: Int }
  // Each fixture has an id of its own, so moving or removing one leaves the others alone.
  // allow(slow-guard): The shed never has more than 14.
  claim every later in 0..@fixtures.size {
    every earlier in 0..later { @fixtures[earlier].id != @fixtures[later].id }
  }

  claim every fixture in @fixtures { fixture.id < @next_id }

pub Yard is Json

pub fn Yard.new() -> Yard { Yard { fixtures: [], next_id: 1 } }

// The yard of a new game, which is just enough for six hens.
pub fn Yard.as_found() -> Yard {
  var yard = Yard()
  _ = yard.place(:dish, Point(400, 280))
  _ = yard.place(:dish, Point(160, 520))
  _ = yard.place(:bath, Point(520, 520))
  _ = yard.place(:perch, Point(650, 300))
  yard
}

pub fn Yard.get(self, id: Int) -> Fixture? { @fixtures.first_where(fixture => fixture.id == id) }

pub fn Yard.all_of(self, kind: Kind) -> List<Fixture> {
  @fixtures.filter(fixture => fixture.kind == kind)
}

// Somewhere near the middle of the run where a new fixture won't hide another.
pub fn Yard.empty_spot(self) -> Point {
  spots = [0.0, 130.0, -130.0, 260.0, -260.0].map(shift => run.center() + Point(shift, 0))
  free = spots.first_where(spot => @fixtures.all(fixture => fixture.at.distance_to(spot) > 90.0))
  free else (run.center() + Point(0, F64(@next_id % 5 * 30 - 60)))
}

// Returns the new fixture's id.
pub fn Yard.place(edit self, kind: Kind, at: Point) -> Int {
  @fixtures.push(Fixture { id: @next_id, kind, at: run.nearest_to(at) })
  @next_id += 1
  @next_id - 1
}

pub fn Yard.move(edit self, id: Int, to: Point) {
  for edit fixture in @fixtures {
    if fixture.id == id { fixture.at = run.nearest_to(to) }
  }
}

pub fn Yard.turn(edit self, id: Int) {
  for edit fixture in @fixtures {
    if fixture.id == id { fixture.turn = (fixture.turn + 1) % screen_angles.size }
  }
}

pub fn Yard.remove(edit self, id: Int) { @fixtures.retain(fixture => fixture.id != id) }

// A hen can duck under a screen, but can't see through it.
pub fn Yard.is_in_sight(self, from: Point, to: Point) -> Bool {
  not @fixtures.any(
    fixture => fixture.kind == :screen and fixture.base().crosses(Segment { from, to })
  )
}

// So a red line, a clash and a hen's caution agree, whichever end each of them looks from.
pub proof fn sight_is_mutual(yard: Yard, here: Point, there: Point) {
  claim yard.is_in_sight(here, there) == yard.is_in_sight(there, here)
}

// Whether hens who use these two at once will clash. That's always so if they're the same dish or
// bath.
pub fn Yard.are_rivals(self, one: Fixture, other: Fixture) -> Bool {
  one.kind.is_fought_over()
    and other.kind.is_fought_over()
    and one.at.distance_to(other.at) < jealousy_range
    and @is_in_sight(one.at, other.at)
}

// A line between each two dishes or baths that can't be used at once.
pub fn Yard.rivalries(self) -> List<Segment> {
  var lines = List<Segment>()
  for count, one in @fixtures {
    for other in @fixtures[..count] {
      if @are_rivals(one, other) { lines.push(Segment { from: other.at, to: one.at }) }
    }
  }

  lines
}
