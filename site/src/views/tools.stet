// The controls for arranging the yard.
import icons { Icon }
import ../arranging
import ../art/fixtures { Miniature, cloth_between }
import ../art/scenery
import ../play
import ../rules/yard { Fixture, Kind, jealousy_range }

pub view Shed() {
  <div class="shed" role="group" aria-label="The shed">
    for kind in Kind.all {
      spare = play.current.spare(kind)
      <button
        aria-label="Add {kind.label.lower_ascii()}"
        aria-describedby="spare-{kind.name}"
        disabled={spare <= 0 or play.current.is_night()}
        on.click={arranging.take_from_shed(kind)}
      >
        <svg viewBox="-24 -16 48 32" aria-hidden="true"><Miniature kind={kind}/></svg>
        {kind.label}
        <small id="spare-{kind.name}" class.has-spare={spare > 0}>"{spare} spare"</small>
      </button>
    }
  </div>
}

// Lines between the dishes and baths that can't be used at once, and the reach of the chosen one.
pub view Rivalries() {
  if arranging.chosen is some(fixture) and fixture.kind.is_fought_over() {
    <circle class="reach" cx={fixture.at.x} cy={fixture.at.y} r={jealousy_range}/>
  }
  for index, line in play.current.yard.rivalries() key index {
    <path class="rivalry" d="M {line.from.x} {line.from.y} L {line.to.x} {line.to.y}"/>
  }
}

// Lets the pointer pick up a fixture. This has no focus, click handler or :hover style, since a
// phone would then hand it the taps that land on a hen nearby.
pub view Grabbable(fixture: Fixture, children: view()) {
  <g
    class="grabbable"
    on.pointerdown={arranging.grab(fixture, event)}
    on.pointerenter={arranging.point_at(fixture.id)}
    on.pointerleave={arranging.point_at(none)}
  >
    children()
  </g>
}

// Some room around each fixture, to make it easier to pick up. These lie under all of the hens.
pub view Margins() {
  for fixture in play.current.yard.fixtures {
    <Grabbable fixture={fixture}><path class="margin" d={outline(fixture)}/></Grabbable>
  }
}

// These light up the fixtures and take the keyboard's focus, but let the pointer through. Their
// order never changes, so that a fixture keeps the focus as it moves.
pub view Handles() {
  for fixture in play.current.yard.fixtures {
    <path
      id="fixture-{fixture.id}"
      class="handle"
      class.pointed-at={arranging.pointed_at == fixture.id}
      class.chosen={arranging.chosen?.id == fixture.id}
      d={outline(fixture)}
      role="button"
      tabindex="0"
      aria-label="{fixture.kind.label}, which the arrow keys move"
      on.focus={arranging.choose(fixture.id)}
      on.keydown.enter={arranging.choose(fixture.id)}
      on.keydown.space.prevent={arranging.choose(fixture.id)}
    />
  }
}

fn outline(fixture: Fixture) -> Text {
  if fixture.kind == :screen { return cloth_between(fixture.base().from, fixture.base().to) }
  middle = fixture.at.y - (if fixture.kind == :perch { 16.0 } else { 0.0 })
  "M {fixture.at.x - 48.0} {middle} a 48 22 0 0 1 96 0 a 48 22 0 0 1 -96 0"
}

// Buttons that float under the chosen fixture, or over it if it's near the bottom of the picture.
pub view FixtureButtons(fixture: Fixture) {
  live reach = if fixture.kind == :screen {
    (fixture.base().to.y - fixture.at.y).abs()
  } else {
    24.0
  }

  live is_over = fixture.at.y + @reach > 520.0
  live y = if @is_over { fixture.at.y - @reach - 60.0 } else { fixture.at.y + @reach + 16.0 }

  <div
    class="fixture-buttons"
    class.over={@is_over}
    style.--x="{fixture.at.x / scenery.width * 100.0}%"
    style.top="{@y / scenery.height * 100.0}%"
  >
    if fixture.kind == :screen {
      <button class="small" on.click={play.turn(fixture.id)}>
        <Icon name={icons.rotate_cw}/>"Turn"
      </button>
    }
    <button class="small" on.click={play.put_away(fixture.id)}>"Put away"</button>
  </div>
}
