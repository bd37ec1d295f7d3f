// Points and lines on the ground, in the units of the yard's picture.

pub data Point { x: F64, y: F64 }
pub Point is vector

pub fn Point.new(x: F64, y: F64) -> Point { Point { x, y } }

pub fn Point.distance_to(self, other: Point) -> F64 {
  (across, down) = (other.x - @x, other.y - @y)
  (across * across + down * down).sqrt()
}

pub fn Point.halfway_to(self, other: Point) -> Point { (self + other) / 2.0 }

// The point that's `distance` from here in the direction of `other`, which it may pass.
pub fn Point.along(self, other: Point, distance: F64) -> Point {
  whole = @distance_to(other)
  if whole == 0.0 { self } else { self + (other - self) * (distance / whole) }
}

pub fn Point.step_toward(self, target: Point, stride: F64) -> Point {
  if @distance_to(target) <= stride { target } else { @along(target, stride) }
}

pub data Segment { from: Point, to: Point }

fn Segment.has_on_its_left(self, point: Point) -> Bool {
  (@to.x - @from.x) * (point.y - @from.y) < (@to.y - @from.y) * (point.x - @from.x)
}

// Whether the two points are on opposite sides of its line, with neither on it.
fn Segment.parts(self, one: Point, other: Point) -> Bool {
  back = Segment { from: @to, to: @from }
  (@has_on_its_left(one) and back.has_on_its_left(other))
    or (@has_on_its_left(other) and back.has_on_its_left(one))
}

// Two segments that only touch don't cross.
pub fn Segment.crosses(self, other: Segment) -> Bool {
  @parts(other.from, other.to) and other.parts(@from, @to)
}

pub data Area { left: F64, top: F64, right: F64, bottom: F64 }

pub fn Area.nearest_to(self, point: Point) -> Point {
  Point(point.x.clamp(@left, @right), point.y.clamp(@top, @bottom))
}

pub fn Area.center(self) -> Point { Point(@left, @top).halfway_to(Point(@right, @bottom)) }

pub fn Area.has(self, point: Point) -> Bool { @nearest_to(point) == point }

expect Point(0, 0).step_toward(Point(6, 8), 5) == Point(3, 4)
expect Point(0, 0).step_toward(Point(6, 8), 11) == Point(6, 8)
expect Point(1, 1).along(Point(1, 1), 5) == Point(1, 1)
