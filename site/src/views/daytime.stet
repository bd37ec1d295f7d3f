// The yard by day.
import ../art/scenery
import ../play
import ./actors { Actors }

pub view Daytime() {
  <svg
    id="yard"
    class.paused={not play.is_playing}
    viewBox="0 0 {scenery.width} {scenery.height}"
    role="group"
    aria-label="The yard"
  >
    <rect width={scenery.width} height="200" fill="#cfe7ee"/>
    <scenery.Ground/>
    <scenery.Fence is_gate_open={play.current.birds.any(bird => bird.errand.purpose == :move_in)}/>
    <Actors/>
  </svg>
}
