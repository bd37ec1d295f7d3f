// The time of day, and the buttons that move it on.
import icons { Icon }
import ../play
import ../words

pub view Controls() {
  <p class="time">
    <strong>"Day {play.current.day}"</strong>" "
    <span>{words.time_of_day(play.current.minute)}</span>
  </p>
  <div class="controls">
    <button class="primary" on.click={play.proceed()}>
      if play.current.is_night() {
        <Icon name={icons.sunrise}/>"Next morning"
      } else if play.is_playing {
        <Icon name={icons.pause}/>"Pause"
      } else if play.current.minute == 0 {
        <Icon name={icons.play}/>"Let them out"
      } else {
        <Icon name={icons.play}/>"Play"
      }
    </button>
    <button aria-pressed={play.is_fast} on.click={play.switch_speed()}>
      <Icon name={icons.fast_forward}/>"Fast"
    </button>
    <button disabled={play.current.is_night()} on.click={play.skip_to_night()}>
      <Icon name={icons.moon}/>"To night"
    </button>
  </div>
}
