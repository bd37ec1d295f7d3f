// The yard by day.
import math { pi }
import ../arranging
import ../art/scenery
import ../play
import ../reading
import ../rules/geometry { Point }
import ../rules/game { nightfall }
import ./actors { Actors }
import ./commotion { Commotion }
import ./lettering
import ./tools

pub view Daytime() {
  live progress = F64(play.current.minute) / F64(nightfall)
  live gloom = max(0.0, (@progress - 0.85) * 3.5)

  <svg
    id="yard"
    class.paused={not play.is_playing}
    class.dragging={arranging.is_dragging}
    viewBox="0 0 {scenery.width} {scenery.height}"
    role="group"
    aria-label="The yard"
    on.pointerdown={}  // With this, a drag goes on even outside the yard.
    on.pointermove={arranging.drag(event, scenery.width / event.width)}
    on.pointerleave={arranging.point_at(none)}
    on.pointerup={arranging.drop(event)}
    on.pointercancel={arranging.cancel_drag()}
  >
    <g on.pointerdown={arranging.choose(none)}>
      <Sky progress={@progress}/>
      <scenery.Ground/>
      if reading.studied is some(bird) and not bird.is_indoors() { <Outlook from={bird.at}/> }
    </g>
    <tools.Rivalries/>
    <lettering.Labels/>
    <scenery.Fence
      is_gate_open={play.current.birds.any(bird => bird.errand.purpose == :leave_pen)}
    />
    <tools.Margins/>
    <Actors/>
    <tools.Handles/>
    <Commotion/>
    <lettering.NamesAndCries/>
    <rect class="gloom" width={scenery.width} height={scenery.height} opacity={@gloom}/>
  </svg>
}

// The sun crosses the sky as the day goes by, and colors it when it's low.
view Sky(progress: F64) {
  live elevation = (progress * pi).sin()

  <linearGradient id="low-sun" x2="0" y2="0.55">
    <stop offset="0" stop-color="#c3b5ec"/>
    <stop offset="0.55" stop-color="#ffb3b8"/>
    <stop offset="1" stop-color="#ffd27a"/>
  </linearGradient>
  <rect width={scenery.width} height="200" fill="#cfe7ee"/>
  <rect
    width={scenery.width}
    height="200"
    fill="url(#low-sun)"
    opacity={max(0.0, 0.9 - @elevation * 1.8)}
  />
  <circle class="sun" cx={300.0 + progress * 540.0} cy={95.0 - @elevation * 62.0} r="19"/>
}

// Rings the hen who's being studied, and shades the ground that screens hide from her.
view Outlook(from: Point) {
  <clipPath id="ground"><rect y="186" width={scenery.width} height={scenery.height}/></clipPath>
  <g class="outlook" clip-path="url(#ground)">
    for screen in play.current.yard.all_of(:screen) {
      base = screen.base()
      middle = from.along(base.from, 1).halfway_to(from.along(base.to, 1))
      corners = [base.from, base.to] + [base.to, middle, base.from].map(it => from.along(it, 2000))
      <polygon class="blind-spot" points={corners.map(it => "{it.x},{it.y}").join(" ")}/>
    }
  </g>
  <ellipse class="spotlight" cx={from.x} cy={from.y} rx="44" ry="17"/>
}
