// The whole game as one value, which goes forward a minute at a time.
import json { Json }
import random
import ./bird { Bird, Errand }
import ./diary { Entry, Happening }
import ./eggs { Eggs }
import ./errands
import ./geometry { Point }
import ./hens { Hen }
import ./meetings
import ./ranking { Ranking }
import ./roost
import ./society { Society }
import ./yard { Fixture, Kind, Yard }

pub const founders = 6

// Times are in minutes since dawn. The last hour and a half is for getting to bed.
pub const bedtime = 750
pub const nightfall = 840

// `birds` is in the order of `Hen.all`. The diary is today's, and `squabbles` counts the whole
// game's.
pub data Game {
  seed: Int,
  day: Int = 1,
  minute: Int = 0,
  birds: List<Bird> = [],
  yard: Yard,
  society: Society,
  eggs: Eggs = Eggs(),
  diary: List<Entry> = [],
  squabbles: Int = 0,
}

pub Game is Json

// Reads a saved game. The claims of its parts are checked as it's read, so a save that has two eggs
// from a hen in a day, or a memory of something that she never saw, is refused.
pub fn read_saved(text: Str) -> Game? {
  game = try json.try_decode<Game>(text)
  is_in_order = Hen.all.starts_with(game.birds.map(bird => bird.hen))
  if is_in_order and game.flock().size >= founders and game.minute >= 0 { game } else { none }
}

pub fn Game.new(seed: Int) -> Game {
  flock = Hen.all[..founders]
  society = Society.settled(flock)
  Game { seed, birds: waking(flock, society), yard: Yard.as_found(), society }
}

pub fn Game.flock(self) -> List<Hen> {
  @birds.filter(bird => not bird.is_guest).map(bird => bird.hen)
}

// The newcomer who's in the pen.
pub fn Game.guest(self) -> Hen? { @birds.first_where(bird => bird.is_guest)?.hen }

// The hens that she'd have a contest with, if they met now.
pub fn Game.rivals_of(self, hen: Hen) -> List<Hen> {
  @birds.map(bird => bird.hen).filter(other => @society.are_at_odds(hen, other))
}

// Whether she's getting along with all of the flock. A guest beyond the fence doesn't trouble her.
pub fn Game.is_at_peace(self, hen: Hen) -> Bool {
  not @flock().any(other => @society.are_at_odds(hen, other))
}

pub fn Game.bird(self, hen: Hen) -> Bird? { @birds.get(Int(hen)) }

pub fn Game.fixture_of(self, bird: Bird) -> Fixture? { @yard.get(try bird.errand.fixture) }

pub fn Game.basket(self) -> List<Hen> { @eggs.basket(@day) }

pub fn Game.is_basket_full(self) -> Bool { @flock().all(hen => @eggs.has_laid(hen, @day)) }

pub fn Game.is_night(self) -> Bool { @minute >= nightfall }

pub fn Game.pass_minute(edit self) {
  if @is_night() { return }
  @minute += 1
  var rng = random.stream(@seed, @day * nightfall + @minute)
  for index in 0..@birds.size {
    @birds[index].pass_minute()
    @carry_on(index, edit rng)
  }

  meetings.hold_all(edit self, edit rng)
}

pub fn Game.note(edit self, happening: Happening) {
  if happening.is_squabble() { @squabbles += 1 }
  @diary.push(Entry { minute: @minute, happening })
}

// Gives a hen her next errand if it's time for one. Only an egg can keep her from bed.
fn Game.carry_on(edit self, index: Int, edit rng: random.Rng) {
  bird = @birds[index]
  is_laying = bird.errand.purpose == :lay
  if is_laying and not bird.has_finished() { return }
  if is_laying {
    @eggs.lay(bird.hen, @day)
    @note(:laid(bird.hen))
  }

  if @minute >= bedtime {
    @birds[index].errand = Errand { purpose: :sleep, to: bird.door() }
  } else if bird.has_finished() {
    @birds[index].errand = errands.choose(bird, self, edit rng)
  }
}

pub fn Game.finish_day(edit self) {
  while not @is_night() { @pass_minute() }
}

// A full basket brings another hen in the morning, if the pen is free.
pub fn Game.next_arrival(self) -> Hen? {
  if @is_basket_full() and @guest() is none { Hen.all.get(@birds.size) } else { none }
}

pub fn Game.begin_next_day(edit self) {
  if not @is_night() { return }
  arrival = @next_arrival()
  guest = if arrival is none { @guest() } else { arrival }
  @day += 1
  @minute = 0
  @diary.clear()
  @birds = waking(@flock(), @society)
  if guest is some(hen) { @birds.push(Bird.guest(hen)) }
  if arrival is some(hen) { @note(:arrived(hen)) }
}

// The hens leave the coop in the order that they roosted, so the top hen has first pick.
fn waking(flock: [Hen], society: Society) -> List<Bird> {
  lineup = roost.lineup(Ranking(society.results), flock)
  birds = List.filled_by(lineup.size, place => Bird.asleep(lineup[place], place * 9))
  birds.sorted_by(bird => Int(bird.hen))
}

pub fn Game.can_open_gate(self) -> Bool { @guest() is not none and @minute < bedtime }

pub fn Game.open_gate(edit self) {
  if not @can_open_gate() { return }
  hen = @guest() else return
  errand = Errand { purpose: :move_in, to: yard.gateway }
  @birds[Int(hen)] = Bird { hen, at: @birds[Int(hen)].at, errand }
  @note(:moved_in(hen))
}

pub fn Game.spare(self, kind: Kind) -> Int {
  kind.allowance(@birds.size - founders) - @yard.all_of(kind).size
}

// Returns the new fixture's id, or none if the shed has no more of its kind.
pub fn Game.place(edit self, kind: Kind, at: Point) -> Int? {
  if @spare(kind) > 0 { @yard.place(kind, at) } else { none }
}

pub fn Game.move(edit self, id: Int, to: Point) {
  @yard.move(id, to)
  @shoo_from(id)
}

pub fn Game.put_away(edit self, id: Int) {
  @yard.remove(id)
  @shoo_from(id)
}

fn Game.shoo_from(edit self, id: Int) {
  for edit bird in @birds {
    if bird.errand.fixture == id { bird.drop_errand() }
  }
}
