// The line of advice under the yard, and the button for the gate.
import ../advice
import ../art/hen { Portrait }
import ../play

pub view Guide() {
  live latest = advice.for_game(play.current)

  <div class="guide">
    <div role="status"><strong>{@latest.news}</strong><p>{@latest.tip}</p></div>
    if play.current.bird_in_pen() is some(bird) {
      <button
        class.primary={play.current.rivals_of(bird.hen).is_empty() and not bird.is_sore()}
        disabled={not play.current.can_open_gate()}
        on.click={play.open_gate()}
      >
        <Portrait hen={bird.hen}/>"Open the gate"
      </button>
    }
  </div>
}
