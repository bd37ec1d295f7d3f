// The hens and fixtures in the yard, painted from the back to the front.
import ../art/fixtures
import ../art/hen { Figure, Pose }
import ../art/placing { translation }
import ../play
import ../reading
import ../rules/bird { Bird }
import ../rules/geometry { Point }
import ../rules/hens { Hen }
import ../rules/yard { Fixture }
import ./tools { Grabbable }

type Actor = bird(Bird) | fixture(Fixture)

fn Actor.id(self) -> Text {
  match self {
    :bird(it) => it.hen.name
    :fixture(it) => "{it.id}"
  }
}

// A hen is painted over the fixture that she's using.
fn Actor.depth(self) -> Int {
  match self {
    :bird(it) => it.at.y.to_int_clamped() + 1
    :fixture(it) => it.at.y.to_int_clamped()
  }
}

pub live outdoors = play.current.birds.filter(it => not it.is_indoors())

pub view Actors() {
  live actors =
    @outdoors.map(it => Actor.bird(it)) + play.current.yard.fixtures.map(it => Actor.fixture(it))

  for actor in @actors.sorted_by(it => it.depth()) key actor.id() {
    match actor {
      :bird(it) => <YardHen bird={it}/>
      :fixture(it) => <g class="fixture" transform={translation(it.at)}>
        <Grabbable fixture={it}><fixtures.Drawing fixture={it}/></Grabbable>
      </g>
    }
  }
}

view YardHen(bird: Bird) {
  <g
    class="yard-hen"
    transform={translation(feet_of(bird))}
    on.pointerdown={reading.study(bird.hen)}
  >
    <ellipse class="shade" rx="24" ry="6"/>
    <g transform="scale({if bird.faces_left { -1 } else { 1 }} 1)">
      <Figure
        hen={bird.hen}
        pose={pose_of(bird)}
        is_ruffled={bird.has_need(:calm)}
        patches={bird.patches}
        is_crowned={play.top_hen == bird.hen}
      />
    </g>
  </g>
}

// She stands beside a dish and on top of a perch.
pub fn feet_of(bird: Bird) -> Point {
  offset = match bird.errand.purpose {
    :eat => Point(if bird.faces_left { 38 } else { -38 }, 2)
    :preen => Point(0, -fixtures.perch_height)
    else => Point(0, 0)
  }

  nearness = max(0.0, 1.0 - bird.at.distance_to(bird.errand.to) / 60.0)
  bird.at + offset * nearness
}

pub fn head_of(hen: Hen) -> Point? {
  bird = try play.current.bird(hen)
  feet_of(bird) + Point(if bird.faces_left { -22 } else { 22 }, -55)
}

fn pose_of(bird: Bird) -> Pose {
  if not bird.has_arrived() { return :walking }
  match bird.errand.purpose {
    :eat | :scratch => :pecking
    :bathe => :wallowing
    :preen => :preening
    :squabble => :fighting
    :stare => :glaring
    :wait | :lay | :sleep | :flee | :leave_pen => :standing
  }
}
