// The game in progress, and the clock that drives it.
import ./rules/game { Game }

const minutes_a_second = 20.0

pub var current = new_game()
pub var is_playing = false

// The first day is under way already, so that there are hens to look at.
fn new_game() -> Game {
  var fresh = Game(Random.below(1_000_000))
  for _ in 0..120 { fresh.pass_minute() }

  fresh
}

task run_clock {
  run while @is_playing

  var last_frame = await Window.next_frame(), minutes_due = 0.0
  while not @current.is_night() {
    now = await Window.next_frame()

    // A hidden tab gets no frames, so a long gap counts as a short one.
    minutes_due += min(now - last_frame, 250.0) / 1000.0 * minutes_a_second
    last_frame = now
    while minutes_due >= 1.0 {
      @current.pass_minute()
      minutes_due -= 1.0
    }
  }

  pause()
}

pub fn resume() { @is_playing = true }

pub fn pause() { @is_playing = false }
