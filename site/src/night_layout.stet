// Works out where each hen, word and arrow goes in the night's picture.
import ./art/coop
import ./rules/geometry { Point }
import ./rules/roost { Arrow }

// The headline and its caption are centered between the lantern and the window.
pub const headline_at = Point(480, 80)
pub const caption_at = Point(480, 114)

// The seats start this far from the wall, and take less room when the picture has the hutch too.
const warm_end = 35.0
const full_length = 920.0
const length_beside_hutch = 760.0

// Hens are drawn as large as their seats allow, up to a limit. At a scale of 1 a hen is nearly 80
// wide, so with this much room each beak just reaches the next tail.
const room_for_a_hen = 73.0
const largest_on_roost = 1.8
const largest_in_hutch = 1.5

// These two are measured up from her feet, at a scale of 1. A hen who sleeps in a crown is 65 high,
// and an arrow ends just above that. A "Hmph!" clears the crown of one who's sitting up.
const arrow_height = 72.0
const grudge_height = 88.0

// "Hmph!" is 16 high at any scale (night.css), and this leaves a gap above it.
const room_for_a_grudge = 22.0

// At a scale of 1, the longest name fits in `room_for_a_hen` at this size, with a gap either side.
const size_that_fits = 15.6

// With less room than this for each hen, a phone puts every other name on a second line.
const room_for_a_large_name = 140.0

// The nests stand in a level row on the straw.
const nest_height = 518.0

// The roost slopes down from the warm end.
pub fn roost_height(x: F64) -> F64 { 355.0 + x * 0.06 }

// Where one hen sleeps. `at` is her feet.
pub data Seat { at: Point, scale: F64, is_named_low: Bool = false }

// Her name is under the pole.
pub fn Seat.name_at(self) -> Point { @at + Point(0, 42) }

// A name grows more slowly than its hen, but shrinks as fast once the roost is crowded.
pub fn Seat.name_size(self) -> F64 { min(10.0 + @scale * 6.0, @scale * size_that_fits) }

// It's over her head, and she faces the warm end.
pub fn Seat.grudge_at(self) -> Point { @at - Point(20, grudge_height) * @scale }

pub fn Seat.nest_at(self) -> Point { Point(@at.x, nest_height) }

// The roost is shared out evenly. `spacing` is each hen's share.
pub type Seating { spacing: F64, scale: F64 }

pub fn Seating.new(hens_on_roost: Int, has_hutch: Bool) -> Seating {
  spacing = (if has_hutch { length_beside_hutch } else { full_length }) / F64(hens_on_roost)
  Seating { spacing, scale: min(largest_on_roost, spacing / room_for_a_hen) }
}

pub fn Seating.on_roost(self, place: Int) -> Seat {
  x = warm_end + (F64(place) + 0.5) * @spacing
  is_named_low = place % 2 == 1 and @spacing < room_for_a_large_name
  Seat { at: Point(x, roost_height(x)), scale: @scale, is_named_low }
}

pub fn Seating.in_hutch(self) -> Seat {
  Seat { at: coop.hutch_perch, scale: min(largest_in_hutch, @scale) }
}

// An arrow rises from `from` and comes down at `to`. Its two control points are level with `top`.
pub data Arch { from: Point, to: Point, top: F64 }

// An arrow arches up from its two ends, so if those are above the grudges, all of it is.
pub fn Seating.arch_for(self, arrow: Arrow, has_grudges: Bool) -> Arch {
  lift = if has_grudges {
    grudge_height * @scale + room_for_a_grudge
  } else {
    arrow_height * @scale
  }

  from = @on_roost(arrow.from).at - Point(0, lift)
  to = @on_roost(arrow.to).at - Point(0, lift)

  // A longer arrow arches higher, but stays under the caption.
  top = max(100.0, to.y - min(130.0, 30.0 + (from.x - to.x) * 0.2))

  // It starts over her head, apart from any arrow that ends over her back.
  Arch { from: from - Point(18, 0), to, top }
}
