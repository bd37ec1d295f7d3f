// Works out where each hen's name goes in the yard, so that none runs into another.
import ./art/scenery
import ./rules/geometry { Area, Point }
import ./rules/hens { Hen }

// In hundredths of the font's size. The page draws each name to this length, whatever the font.
table relative_length(hen: Hen) -> Int {
  :duchess or :marigold               => 417
  :damson                             => 395
  :juniper                            => 361
  :pepper                             => 339
  :button or :clover or :cocoa        => 313
  :hazel or :ruby or :olive or :pearl => 250
}

// `at` is the middle of the name's baseline, and `home` is where it would be with nobody about.
pub data Name { key hen: Hen, at: Point, home: Point, length: F64, height: F64 }

const below_her_feet = Point(0, 20)

// How far apart two names must be, either across or down. Two on a line mustn't read as one.
fn Name.spacing_from(self, other: Name) -> Point {
  Point((@length + other.length + @height) / 2.0, @height)
}

fn Name.is_clear_of(self, other: Name) -> Bool {
  (low, high) = (other.at - @spacing_from(other), other.at + @spacing_from(other))
  @at.x <= low.x or @at.x >= high.x or @at.y <= low.y or @at.y >= high.y
}

// Where a name can go without being cut off.
fn Name.bounds(self) -> Area {
  margin = @length / 2.0 + @height / 4.0
  Area {
    left: margin,
    top: @height,
    right: scenery.width - margin,
    bottom: scenery.height - @height / 3.0,
  }
}

// Each hen comes with the place of her feet. Her name goes under them, or if an earlier hen's name
// is in the way, at the nearest spot that's free.
pub fn lay_out(hens: [(Hen, Point)], font_size: F64) -> List<Name> {
  claim result.size == hens.size and every at, name in result { name.hen == hens[at].0 }
  claim every later, name in result {
    every other in result[..later] { name.is_clear_of(other) }
  }

  var names = List<Name>()
  for (hen, feet) in hens {
    home = feet + below_her_feet
    length = F64(relative_length(hen)) * font_size / 100.0
    name = Name { hen, at: home, home, length, height: font_size * 1.3 }
    names.push(name.moved_clear_of(names))
  }

  names
}

// Each way, the nearest free spot is either level with its home, or hard up against another name.
fn Name.moved_clear_of(self, others: [Name]) -> Name {
  stops = [@home] + others.flat_map(it => [it.at - @spacing_from(it), it.at + @spacing_from(it)])
  var best: Name? = none, least_move = F64.infinity()
  for across in stops {
    for down in stops {
      moved = Name { ..self, at: @bounds().nearest_to(Point(across.x, down.y)) }
      move = moved.at.distance_to(@home)
      if move < least_move and others.all(other => moved.is_clear_of(other)) {
        (best, least_move) = (moved, move)
      }
    }
  }

  best else panic("the yard has room for far more than twelve names")
}
