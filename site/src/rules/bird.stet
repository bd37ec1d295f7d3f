// A hen as she is today: where she stands, what she's doing and what she still needs.
import json { Json }
import ./geometry { Area, Point }
import ./hens { Hen }
import ./yard

// How many minutes a hen needs each day at a dish, and in a dust bath.
pub const full_meal = 100
pub const full_bath = 50

const most_patches = 4
const sore_patches = 2

// The bare patches that lost squabbles have left on her.
pub type Patches = Int where 0 <= it <= most_patches

// `stride` is how far she goes in a minute. A hen who's `exposed` can be confronted by another.
pub table Purpose | stride: F64 | is_exposed: Bool {
  scratch         | 3.5         | true
  wait            | 6.0         | true
  eat             | 9.0         | true
  bathe           | 9.0         | true
  preen           | 9.0         | false
  lay             | 11.0        | false
  sleep           | 10.0        | false
  flee            | 11.0        | false
  leave_pen       | 6.0         | false
  squabble        | 24.0        | false
  stare           | 14.0        | false
}

pub Purpose is Json { leave_pen as "move_in" }

// She walks to a place, and then spends some minutes there.
pub data Errand { purpose: Purpose, to: Point, minutes: Int = 0, fixture: Int? = none }

// A newcomer waits in the pen, and isn't of the flock until the gate has been opened for her. A hen
// who's resting there is one of the flock.
pub type Status = in_run | newcomer | resting

// `ruffle` is how many minutes of preening her feathers need.
pub data Bird {
  key hen: Hen,
  at: Point,
  errand: Errand,
  status: Status = :in_run,
  faces_left: Bool = false,
  eaten: Int = 0,
  bathed: Int = 0,
  ruffle: Int = 0,
  patches: Patches = 0,
}

pub fn Bird.asleep(hen: Hen, minutes: Int) -> Bird {
  Bird { hen, at: yard.coop_door, errand: Errand { purpose: :sleep, to: yard.coop_door, minutes } }
}

pub fn Bird.leaving_hutch(hen: Hen, status: Status) -> Bird {
  Bird {
    hen,
    at: yard.hutch_door,
    errand: Errand { purpose: :scratch, to: yard.pen.center() },
    status,
  }
}

pub fn Bird.newcomer(hen: Hen) -> Bird { Bird.leaving_hutch(hen, :newcomer) }

pub fn Bird.is_in_pen(self) -> Bool { @status != :in_run }

pub table Need | met_by: yard.Kind {
  food         | :dish
  bath         | :bath
  calm         | :perch
}

// A hen lays only when she has none.
pub fn Bird.needs(self) -> List<Need> { Need.all.filter(need => @has_need(need)) }

pub fn Bird.has_need(self, need: Need) -> Bool {
  match need {
    :food => @eaten < full_meal
    :bath => @bathed < full_bath
    :calm => @ruffle > 0
  }
}

// A sore hen doesn't lay, however well she's kept.
pub fn Bird.is_sore(self) -> Bool { @patches >= sore_patches }

pub fn Bird.gain_patch(edit self) {
  if @patches < most_patches { @patches += 1 }
}

pub fn Bird.bounds(self) -> Area {
  if @is_in_pen() { yard.pen } else { yard.run }
}

pub fn Bird.door(self) -> Point {
  if @is_in_pen() { yard.hutch_door } else { yard.coop_door }
}

pub fn Bird.has_arrived(self) -> Bool { @at == @errand.to }

pub fn Bird.has_finished(self) -> Bool { @has_arrived() and @errand.minutes <= 0 }

pub fn Bird.is_indoors(self) -> Bool { @has_arrived() and @errand.purpose is :lay | :sleep }

pub fn Bird.face(edit self, point: Point) {
  if point.x != @at.x { @faces_left = point.x < @at.x }
}

pub fn Bird.drop_errand(edit self) { @errand = Errand { purpose: :wait, to: @at } }

pub fn Bird.pass_minute(edit self) {
  if not @has_arrived() {
    target = @errand.to
    @face(target)
    @at = @at.step_toward(target, @errand.purpose.stride)
    return
  }

  @errand.minutes -= 1
  match @errand.purpose {
    :eat => @eaten += 1
    :bathe => @bathed += 1
    :preen => @ruffle -= 1
    else => {}
  }
}

// A Bird as saves have always had her, with two flags in place of her status.
type SavedBird {
  hen: Hen,
  at: Point,
  errand: Errand,
  is_guest: Bool = false,
  is_resting: Bool = false,
  faces_left: Bool = false,
  eaten: Int = 0,
  bathed: Int = 0,
  ruffle: Int = 0,
  patches: Patches = 0,
}
  claim not (@is_guest and @is_resting)  // A save with both is refused.

pub SavedBird is Json

pub Bird is StandIn {
  fn stand_in(self) -> SavedBird {
    Bird { hen, at, errand, status, faces_left, eaten, bathed, ruffle, patches } = self
    (is_guest, is_resting) = (status == :newcomer, status == :resting)
    SavedBird { hen, at, errand, is_guest, is_resting, faces_left, eaten, bathed, ruffle, patches }
  }

  fn from_stand_in(take saved: SavedBird) -> Bird? {
    status: Status = if saved.is_guest {
      :newcomer
    } else if saved.is_resting {
      :resting
    } else {
      :in_run
    }

    SavedBird { hen, at, errand, faces_left, eaten, bathed, ruffle, patches, .. } = saved
    Bird { hen, at, errand, status, faces_left, eaten, bathed, ruffle, patches }
  }
}

// Whatever a Bird holds is saved, and reads back.
pub proof fn reads_back(bird: Bird) {
  claim identical(Bird.from_stand_in(bird.stand_in()), some(bird))
}

test "a hen eats only once she has reached the dish" {
  errand = Errand { purpose: :eat, to: Point(86, 0), minutes: 3 }
  var bird = Bird { hen: :ruby, at: Point(100, 0), errand }
  for _ in 0..4 { bird.pass_minute() }
  expect bird.eaten == 2 and bird.faces_left and not bird.has_finished()
  bird.pass_minute()
  expect bird.has_finished() and bird.needs() == [:food, :bath]
}
