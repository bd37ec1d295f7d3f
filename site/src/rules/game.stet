// The whole game as one value, which goes forward a minute at a time.
import random
import ./bird { Bird, Errand }
import ./diary { Entry, Happening }
import ./eggs { Eggs }
import ./errands
import ./geometry { Point }
import ./hens { Hen }
import ./meetings
import ./ranking { Ranking }
import ./roost
import ./society { Society }
import ./yard { Fixture, Kind, Yard, coop_door }

pub const founders = 6

// Times are in minutes since dawn. The last hour and a half is for getting to bed.
pub const bedtime = 750
pub const nightfall = 840

// `birds` is in the order of `Hen.all`.
pub data Game {
  seed: Int,
  day: Int = 1,
  minute: Int = 0,
  birds: List<Bird> = [],
  yard: Yard,
  society: Society,
  eggs: Eggs = Eggs(),
  diary: List<Entry> = [],
}

pub fn Game.new(seed: Int) -> Game {
  flock = Hen.all[..founders]
  var game = Game { seed, yard: first_yard(), society: Society.settled(flock) }
  game.wake(flock)
  game
}

fn first_yard() -> Yard {
  var yard = Yard()
  _ = yard.place(:dish, Point(400, 280))
  _ = yard.place(:dish, Point(160, 520))
  _ = yard.place(:bath, Point(570, 560))
  _ = yard.place(:perch, Point(650, 300))

  yard
}

pub fn Game.flock(self) -> List<Hen> {
  @birds.filter(bird => not bird.is_guest).map(bird => bird.hen)
}

pub fn Game.bird(self, hen: Hen) -> Bird? { @birds.get(Int(hen)) }

pub fn Game.fixture_of(self, bird: Bird) -> Fixture? { @yard.get(try bird.errand.fixture) }

pub fn Game.basket(self) -> List<Hen> { @eggs.basket(@day) }

pub fn Game.is_basket_full(self) -> Bool { @flock().all(hen => @eggs.has_laid(hen, @day)) }

pub fn Game.is_night(self) -> Bool { @minute >= nightfall }

pub fn Game.pass_minute(edit self) {
  if @is_night() { return }
  @minute += 1
  var rng = random.stream(@seed, @day * nightfall + @minute)
  for index in 0..@birds.size {
    @birds[index].pass_minute()
    @carry_on(index, edit rng)
  }

  meetings.hold_all(edit self, edit rng)
}

pub fn Game.note(edit self, happening: Happening) {
  @diary.push(Entry { minute: @minute, happening })
}

// Gives a hen her next errand if it's time for one. Only an egg can keep her from bed.
fn Game.carry_on(edit self, index: Int, edit rng: random.Rng) {
  bird = @birds[index]
  is_laying = bird.errand.purpose == :lay
  if is_laying and not bird.has_finished() { return }
  if is_laying {
    @eggs.lay(bird.hen, @day)
    @note(:laid(bird.hen))
  }

  if @minute >= bedtime {
    @birds[index].errand = Errand { purpose: :sleep, to: coop_door }
  } else if bird.has_finished() {
    @birds[index].errand = errands.choose(bird, self, edit rng)
  }
}

pub fn Game.finish_day(edit self) {
  while not @is_night() { @pass_minute() }
}

pub fn Game.begin_next_day(edit self) {
  if not @is_night() { return }
  @day += 1
  @minute = 0
  @diary.clear()
  @wake(@flock())
}

// The hens leave the coop in the order that they roosted, so the top hen has first pick.
fn Game.wake(edit self, flock: [Hen]) {
  lineup = roost.lineup(Ranking(@society.results), flock)
  @birds = flock.map(hen => {
    place = lineup.find(hen) else panic("every hen has a place on the roost")
    Bird {
      hen,
      at: coop_door,
      errand: Errand { purpose: :sleep, to: coop_door, minutes: place * 9 },
    }
  })
}

pub fn Game.spare(self, kind: Kind) -> Int {
  kind.allowance(@birds.size - founders) - @yard.all_of(kind).size
}

// Returns the new fixture's id, or none if the shed has no more of its kind.
pub fn Game.place(edit self, kind: Kind, at: Point) -> Int? {
  if @spare(kind) > 0 { @yard.place(kind, at) } else { none }
}

pub fn Game.move(edit self, id: Int, to: Point) {
  @yard.move(id, to)
  @shoo_from(id)
}

pub fn Game.put_away(edit self, id: Int) {
  @yard.remove(id)
  @shoo_from(id)
}

fn Game.shoo_from(edit self, id: Int) {
  for edit bird in @birds {
    if bird.errand.fixture == id { bird.drop_errand() }
  }
}
