// Drawings of the things that the keeper places. Each stands at the origin.
import ../rules/yard { Fixture, Kind }
import ../rules/geometry { Point }

pub const perch_height = 32.0
const screen_height = 62.0

pub view Drawing(fixture: Fixture) {
  <g class="drawing">
    match fixture.kind {
      :dish => <Dish/>
      :bath => <Bath/>
      :perch => <Perch/>
      :screen => <Screen end={fixture.base().to - fixture.at}/>
    }
  </g>
}

// A drawing of a kind of fixture, about 40 units wide and centered on the origin.
pub view Miniature(kind: Kind) {
  <g class="miniature-{kind.name}">
    <Drawing fixture={Fixture { id: 0, kind, at: Point(0, 0), turn: 0 }}/>
  </g>
}

view Dish() {
  <ellipse class="shade" cy="11" rx="34" ry="9"/>
  <path fill="#4f86a8" d="M -29 -5 l 5 14 a 25 8 0 0 0 48 0 l 5 -14 z"/>
  <ellipse fill="#e8f0f2" cy="-5" rx="29" ry="10"/>
  <path fill="#eebc45" d="M -22 -4 Q 0 -22 22 -4 Q 0 6 -22 -4 z"/>
  <path
    class="grains"
    d="M -11 -5 h 1 M -2 -9 h 1 M 3 -3 h 1 M 11 -6 h 1 M -39 12 h 1 M 38 8 h 1 M 31 19 h 1"
  />
}

view Bath() {
  <ellipse class="shade" cy="11" rx="55" ry="19"/>
  <path
    fill="#96683c"
    d="M -49 -5 v 11 a 49 19 0 0 0 98 0 v -11 z M -28 10 v 12 M 0 14 v 11 M 28 10 v 12"
  />
  <ellipse fill="#bb8a52" cy="-5" rx="49" ry="19"/>
  <ellipse fill="#e6d6b4" cy="-4" rx="41" ry="14"/>
  <path fill="none" stroke="#bba67c" d="M -26 -5 q 10 7 22 4 M 4 -10 q 12 -1 20 5"/>
}

view Perch() {
  <ellipse class="shade" cy="3" rx="52" ry="8"/>
  <path
    fill="#96683c"
    d="M -46 4 l 13 -44 h 6 l 11 42 h -6 l -8 -29 l -10 31 z M 16 2 l 11 -42 h 6 l 13 44 h -6 l -10 -31 l -8 29 z"
  />
  <rect fill="#c79c62" x="-52" y={-perch_height} width="104" height="8" rx="4"/>
}

// A striped windbreak, which runs from `end` to the point opposite.
view Screen(end: Point) {
  stripes = 7

  <path class="screen-shade" d="M {-end.x} {-end.y} L {end.x} {end.y}"/>
  for stripe in 0..stripes {
    from = end * (F64(stripe * 2) / F64(stripes) - 1.0)
    to = end * (F64(stripe * 2 + 2) / F64(stripes) - 1.0)
    <path class="cloth" class.pale={stripe % 2 == 1} d={cloth_between(from, to)}/>
  }
  <path
    class="pole"
    d="M {-end.x} {-end.y} v {-screen_height - 5.0} M {end.x} {end.y} v {-screen_height - 5.0}"
  />
}

// The cloth stops short of the ground, which is how the hens get under it.
pub fn cloth_between(from: Point, to: Point) -> Text {
  "M {from.x} {from.y - 10.0} V {from.y - screen_height} L {to.x} {to.y - screen_height} V {to.y - 10.0} z"
}
