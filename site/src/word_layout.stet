// Works out where each name, cry and label goes in the yard, so that none runs into another.
import ./art/scenery
import ./rules/geometry { Area, Point }
import ./rules/hens { Hen }

// The yard is drawn small on a phone, so its words are larger there.
pub table Wording | font_size: F64 | font_size_on_phone: F64 {
  name(Hen)       | 13             | 21
  mine            | 19             | 32
  stare_down      | 19             | 32
  squawk          | 27             | 32
  too_close       | 15             | 26
}

// `length` is in hundredths of the font's size. The layout can't measure text, so the page draws
// each word to this length, whatever the font. A poor figure squeezes or stretches the word, and
// never makes it overprint.
//
// To measure a new one, draw it in the yard with its class from views/lettering.css, a font-size of
// 100 and no textLength, and ask the browser for its getComputedTextLength(). Fonts differ, so a
// figure within a tenth of that will do.
pub data Spelling { text: Str, length: Int }

pub fn Wording.spelling(self) -> Spelling {
  match self {
    :name(hen) => Spelling { text: hen.label, length: length_of_name(hen) }
    :mine => Spelling { text: "Mine!", length: 255 }
    :stare_down => Spelling { text: "stare-down", length: 470 }
    :squawk => Spelling { text: "SQUAWK!", length: 480 }
    :too_close => Spelling { text: "too close", length: 439 }
  }
}

table length_of_name(hen: Hen) -> Int {
  :duchess or :marigold               => 417
  :damson                             => 395
  :juniper                            => 361
  :pepper                             => 339
  :button or :clover or :cocoa        => 313
  :hazel or :ruby or :olive or :pearl => 250
}

// `home` is where the middle of its baseline would be with no other word about.
pub data Word { wording: Wording, home: Point, opacity: F64 = 1.0 }

// The room that a word takes up. `at` is the middle of its baseline.
pub data Space { at: Point, length: F64, font_size: F64 }

pub data Placed { word: Word, space: Space }

const below_her_feet = Point(0, 20)
const sign = Space { at: scenery.sign_at, length: 58, font_size: 14 }

// A cry or a label that moved by more lines than this would seem to be about something else.
const most_lines_moved = 2.0

fn Space.depth(self) -> F64 { @font_size * 0.3 }
fn Space.height(self) -> F64 { @font_size + @depth() }

// Where its `at` would put it too near the other. Two words on a line mustn't read as one.
fn Space.barred_by(self, other: Space) -> Area {
  across = (@length + other.length + max(@height(), other.height())) / 2.0
  Area {
    left: other.at.x - across,
    top: other.at.y - other.font_size - @depth(),
    right: other.at.x + across,
    bottom: other.at.y + other.depth() + @font_size,
  }
}

fn Space.is_clear_of(self, other: Space) -> Bool {
  barred = @barred_by(other)
  @at.x <= barred.left or @at.x >= barred.right or @at.y <= barred.top or @at.y >= barred.bottom
}

// Where a word can go without being cut off.
fn Space.bounds(self) -> Area {
  margin = @length / 2.0 + @height() / 4.0
  Area {
    left: margin,
    top: @height(),
    right: scenery.width - margin,
    bottom: scenery.height - @height() / 3.0,
  }
}

// The space that it would have to itself, which is at home or as near as the edge allows.
fn Word.own_space(self, is_phone: Bool) -> Space {
  font_size = if is_phone { @wording.font_size_on_phone } else { @wording.font_size }
  length = F64(@wording.spelling().length) * font_size / 100.0
  space = Space { at: @home, length, font_size }
  Space { ..space, at: space.bounds().nearest_to(@home) }
}

// Each hen comes with the place of her feet, and her name goes under them. The cries and labels in
// `remarks` come after all the names. If an earlier word is in the way, a word goes to the nearest
// spot that's free, and a remark is left out if that's too far.
pub fn lay_out(hens: [(Hen, Point)], remarks: [Word], is_phone: Bool) -> List<Placed> {
  claim result.size >= hens.size
    and every at, (hen, _) in hens { result[at].word.wording == :name(hen) }

  claim every later, it in result {
    every other in result[..later] { it.space.is_clear_of(other.space) }
  }

  var placed = List<Placed>()
  for (hen, feet) in hens {
    word = Word { wording: :name(hen), home: feet + below_her_feet }
    space = word.own_space(is_phone).moved_clear_of(placed, F64.infinity())
      else panic("the yard has room for far more than twelve names")
    placed.push(Placed { word, space })
  }

  for word in remarks {
    own = word.own_space(is_phone)
    space = own.moved_clear_of(placed, most_lines_moved * own.height()) else continue
    placed.push(Placed { word, space })
  }

  placed
}

// Each way, the nearest free spot is either level with this one, or hard up against another word.
fn Space.moved_clear_of(self, placed: [Placed], reach: F64) -> Space? {
  claim if result is some(moved) { placed.all(it => moved.is_clear_of(it.space)) }

  others = [sign] + placed.map(it => it.space)
  near = others.map(it => @barred_by(it)).filter(it => it.nearest_to(@at).distance_to(@at) < reach)
  stops = [@at] + near.flat_map(it => [Point(it.left, it.top), Point(it.right, it.bottom)])
  var best: Space? = none, least_move = reach
  for across in stops {
    for down in stops {
      moved = Space { ..self, at: @bounds().nearest_to(Point(across.x, down.y)) }
      move = moved.at.distance_to(@at)
      if move < least_move and others.all(other => moved.is_clear_of(other)) {
        (best, least_move) = (moved, move)
      }
    }
  }

  best
}
