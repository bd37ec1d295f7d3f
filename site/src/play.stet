// The game in progress, and the clock that drives it.
import storage
import ./rules/game { Game, read_saved }
import ./rules/geometry { Point }
import ./rules/hens { Hen }
import ./rules/ranking { Ranking }
import ./rules/yard { Kind }

live saved =
  storage.slot("game", Game(0), from_text: read_saved, on.outside_change: follow_other_tab())

pub var current = @saved.found else new_game()
pub var is_playing = false
pub var is_fast = false

pub live is_save_unreadable = @saved.is_unreadable
live results = @current.society.results
pub live ranks = Ranking(@results)
pub live top_hen = @ranks.top_hen()
live minutes_a_second = if @is_fast { 60.0 } else { 18.0 }

// The first day is under way already, so that there are hens to look at.
fn new_game() -> Game {
  var fresh = Game(Random.below(1_000_000))
  for _ in 0..120 { fresh.pass_minute() }

  fresh
}

task run_clock {
  run while @is_playing

  var last_frame = await Window.next_frame(), minutes_due = 0.0
  while not @current.is_night() {
    now = await Window.next_frame()

    // A hidden tab gets no frames, so a long gap counts as a short one.
    minutes_due += min(now - last_frame, 250.0) / 1000.0 * @minutes_a_second
    last_frame = now
    while minutes_due >= 1.0 {
      pass_minute()
      minutes_due -= 1.0
    }
  }

  pause()
}

// Saving every minute would be slow, and the quiet ones play out the same way again.
fn pass_minute() {
  entries = @current.diary.size
  @current.pass_minute()
  if @current.diary.size > entries or @current.minute % 60 == 0 { save() }
}

pub fn save() { @saved.set(@current) }

// There's one game, and whichever tab saved last is the one that's playing it.
fn follow_other_tab() {
  @is_playing = false
  @current = @saved.found else return
}

pub fn pause() {
  @is_playing = false
  save()
}

// Plays, pauses or wakes the flock. A new day starts paused, to give time for rearranging the yard.
pub fn proceed() {
  if @current.is_night() {
    @current.begin_next_day()
    pause()
  } else if @is_playing {
    pause()
  } else {
    @is_playing = true
  }
}

pub fn switch_speed() { @is_fast = not @is_fast }

pub fn skip_to_night() {
  @current.finish_day()
  pause()
}

pub fn start_over() {
  @current = new_game()
  pause()
}

pub fn put_in_pen(hen: Hen) {
  @current.put_in_pen(hen)
  save()
}

pub fn open_gate() {
  @current.open_gate()
  save()
}

pub fn place(kind: Kind) -> Int? {
  spot = @current.yard.empty_spot()
  id = @current.place(kind, spot)
  save()
  id
}

// A drag calls this many times a second, so it's left to the caller to save.
pub fn move(id: Int, to: Point) { @current.move(id, to) }

pub fn turn(id: Int) {
  @current.yard.turn(id)
  save()
}

pub fn put_away(id: Int) {
  @current.put_away(id)
  save()
}
