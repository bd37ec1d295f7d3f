// The whole game as one value, which goes forward a minute at a time. This file has its claims and
// its clock, and each part in game/ has one subject.
import json { Json }
import random
import ./bird { Bird, Errand, Patches, Status }
import ./diary { Cause, Entry, Happening, Meeting }
import ./eggs { Eggs }
import ./errands
import ./geometry { Point }
import ./hens { Hen, Luck, most_luck }
import ./meetings { Whereabouts }
import ./ranking { Ranking }
import ./roost
import ./society { Society }
import ./yard { Fixture, Kind, Yard }

part game/pen, game/quarrels, game/patches, game/laying, game/reward, game/shed

pub const founders = 6

// Times are in minutes since dawn. The last hour and a half is for getting to bed.
pub const bedtime = 750
pub const nightfall = 840

// The diary is today's, and `squabbles` counts the whole game's.
pub type Game {
  seed: Int,
  pub readonly day: Int = 1,
  pub readonly minute: Int = 0,
  pub readonly birds: List<Bird> = [],
  pub yard: Yard,
  pub readonly society: Society,
  pub readonly eggs: Eggs = Eggs(),
  pub readonly diary: List<Entry> = [],
  pub readonly squabbles: Int = 0,
}
  // A save is checked against each claim that isn't about `every method`. A rule that has a name
  // is spelled out at the end of the part for its subject.
  claim @day >= 1 and 0 <= @minute <= nightfall

  // Each hen is here once, in the order of `Hen.all`, and none comes or goes during a day.
  claim @birds.size >= founders and every at, bird in @birds { Int(bird.hen) == at }
  claim every method { @birds.size == (old @birds).size or @day > old @day }

  // The pen. Only the keeper moves a hen in or out.
  claim only_the_latest_is_new(@birds)
  // allow(slow-guard): There are only twelve hens.
  claim a_resting_hen_is_alone(@birds)
  claim a_resting_hen_uses_nothing(@birds)
  claim every method except [put_in_pen, open_gate] { each_keeps_her_status(old @birds, @birds) }
  claim every method except [begin_next_day] { a_resting_hen_keeps_her_needs(old @birds, @birds) }

  // Quarrels.
  claim nobody_remembers_the_future(@society, @birds, @day)
  claim every method {
    only_meetings_teach(old @society, @society, old @diary, @diary)
  }

  // Patches. `note` only writes down a squabble that has already left its patch.
  claim every method except [note, begin_next_day] {
    @day == old @day and patches_follow_losses(old @birds, @birds, old @diary, @diary)
  }

  // Laying. No egg is ever lost, or put down to another hen or day.
  claim each_egg_is_from_the_flock(@eggs, @birds, @day)
  claim the_diary_has_todays_eggs(@diary, @eggs, @day)
  claim no_barred_hen_goes_to_lay(@birds, @eggs, @day)
  claim every method { (old @eggs.laid).is_prefix_of(@eggs.laid) }
  claim every method { no_sore_or_penned_hen_lays(old @birds, old @eggs, @eggs) }

pub Game is Json

// Reads a saved game, and refuses one that breaks a claim of Game or of any of its parts.
pub fn read_saved(text: Str) -> Game? { json.try_decode<Game>(text) }

pub fn Game.new(seed: Int) -> Game {
  flock = Hen.all[..founders]
  society = Society.settled(flock)
  lineup = roost.tonight(society, flock).hens
  Game { seed, birds: flock.map(hen => leaving_roost(hen, lineup)), yard: Yard.as_found(), society }
}

pub fn Game.bird(self, hen: Hen) -> Bird? { @birds.get(Int(hen)) }

pub fn Game.fixture_of(self, bird: Bird) -> Fixture? { @yard.get(try bird.errand.fixture) }

pub fn Game.is_night(self) -> Bool { @minute >= nightfall }

pub fn Game.pass_minute(edit self) {
  claim @has_met_fairly_since(old self)
  claim Ranking.top_hen never called  // The crown has no say in play.

  if @is_night() { return }
  @minute += 1
  var rng = random.stream(@seed, @day * nightfall + @minute)
  for index in 0..@birds.size {
    invariant identical(@society, old @society) and (old @diary).is_prefix_of(@diary)
    invariant every at in (old @diary).size..@diary.size { @diary[at].happening is :laid(_) }
    invariant @birds.size == (old @birds).size and every at, was in old @birds {
      if was.status == :resting {
        @birds[at].status == :resting and has_same_needs(@birds[at], was)
      }
    }

    @birds[index].pass_minute()
    @carry_on(index, edit rng)
  }

  @hold_meetings(edit rng)
}

// Gives a hen her next errand if it's time for one. Only an egg can keep her from bed.
fn Game.carry_on(edit self, index: Int, edit rng: random.Rng) {
  claim identical(@birds[index], old @birds[index])
    or @minute >= bedtime
    or any errands.choose(bird, _, _) returned errand {
      Int(bird.hen) == index and identical(@birds[index].errand, errand)
    }

  bird = @birds[index]
  is_laying = bird.errand.purpose == :lay
  if is_laying and not bird.has_finished() { return }
  if is_laying { @lay_egg(index) }

  if @minute >= bedtime {
    @birds[index].errand = Errand { purpose: :sleep, to: bird.door() }
  } else if bird.has_finished() {
    @birds[index].errand = errands.choose(bird, self, edit rng)
  }
}

pub fn Game.finish_day(edit self) {
  while not @is_night() { @pass_minute() }
}

pub fn Game.begin_next_day(edit self) {
  claim Ranking.top_hen never called

  // The hen who was promised comes, to the pen, and no other does.
  spec before = old self
  claim if before.is_night() and before.next_arrival() is some(hen) {
    @birds.size == before.birds.size + 1 and @has_in_pen(hen, :newcomer)
  } else {
    @birds.size == before.birds.size
  }

  claim patches_heal_overnight(before, self)

  if not @is_night() { return }
  arrival = @next_arrival()
  lineup = roost.tonight(@society, @hens_in_run()).hens
  @birds = @birds.map(it => Bird { ..waking(it, lineup), patches: @patches_by_morning(it) })
  @day += 1
  @minute = 0
  @diary.clear()
  if arrival is some(hen) {
    @birds.push(Bird.newcomer(hen))
    @note(:arrived(hen))
  }
}

fn waking(bird: Bird, lineup: [Hen]) -> Bird {
  if bird.is_in_pen() {
    Bird.leaving_hutch(bird.hen, bird.status)
  } else {
    leaving_roost(bird.hen, lineup)
  }
}

// The hens leave the coop in the order that they roosted, so the warm end has first pick.
fn leaving_roost(hen: Hen, lineup: [Hen]) -> Bird {
  place = lineup.find(hen) else panic("each hen of the flock has a place on the roost")
  Bird.asleep(hen, place * 9)
}

fn Game.note(edit self, happening: Happening) {
  proved require happening is not :laid(_)  // That's for lay_egg, which adds the egg too.
  claim identical(@diary, old @diary + [Entry { minute: @minute, happening }])

  if happening.is_squabble() { @squabbles += 1 }
  @diary.push(Entry { minute: @minute, happening })
}
