// The whole game as one value, which goes forward a minute at a time. This file has its claims and
// its clock, and each part in game/ has one subject.
import json { Json }
import random
import ./bird { Bird, Errand, Patches, Status }
import ./diary { Cause, Entry, Happening, Meeting }
import ./eggs { Eggs }
import ./errands
import ./geometry { Point }
import ./hens { Hen, Luck, most_luck }
import ./meetings { Whereabouts }
import ./ranking { Ranking }
import ./roost
import ./society { Society }
import ./yard { Fixture, Kind, Yard }

part game/pen, game/quarrels, game/patches, game/laying, game/reward, game/shed

pub const founders = 6

// Times are in minutes since dawn. The last hour and a half is for getting to bed.
pub const bedtime = 750
pub const nightfall = 840

// The diary is today's, and `squabbles` counts the whole game's.
pub type Game {
  seed: Int,
  pub readonly day: Int = 1,
  pub readonly minute: Int = 0,
  pub readonly birds: List<Bird> = [],
  pub yard: Yard,
  pub readonly society: Society,
  pub readonly eggs: Eggs = Eggs(),
  pub readonly diary: List<Entry> = [],
  pub readonly squabbles: Int = 0,
}
  claim @day >= 1 and 0 <= @minute <= nightfall and @birds.size >= founders

  // Each hen is here once, in the order of `Hen.all`. Only the latest can be a newcomer.
  claim every at, bird in @birds {
    Int(bird.hen) == at and (bird.status != :newcomer or (at >= founders and at == @birds.size - 1))
  }

  // The pen holds one hen at most, who's either a newcomer or resting.
  // allow(slow-guard): There are only twelve hens.
  claim every at, bird in @birds {
    if bird.status == :resting {
      every other_at, other in @birds { other_at == at or not other.is_in_pen() }
    }
  }

  // Every egg is from a hen of the flock, on a day that has come.
  claim every egg in @eggs.laid {
    Int(egg.hen) < @birds.size and @birds[Int(egg.hen)].status != :newcomer and 1 <= egg.day <= @day
  }

  // Today's eggs are just those that the diary saw laid, so it has no hen laying twice.
  // allow(slow-guard): There are only twelve hens.
  claim every hen in Hen.all {
    @diary.count(entry => entry.happening == :laid(hen)) == Int(@eggs.has_laid(hen, @day))
  }

  // No hen goes to the nest from the pen, while she's sore, or for a second egg.
  // allow(slow-guard): There are only twelve hens.
  claim every bird in @birds {
    if bird.errand.purpose == :lay {
      not bird.is_in_pen() and not bird.is_sore() and not @eggs.has_laid(bird.hen, @day)
    }
  }

  // A resting hen has no dish, bath or perch.
  // allow(slow-guard): There are only twelve hens.
  claim every bird in @birds {
    if bird.status == :resting { bird.errand.purpose is not :eat | :bathe | :preen }
  }

  // No egg is ever lost, or put down to another hen or day.
  claim every method { (old @eggs.laid).is_prefix_of(@eggs.laid) }

  // A hen remembers nothing until she comes, so she's on no chart, and nobody remembers tomorrow.
  // allow(slow-guard): Twelve hens make only 66 pairs.
  claim every hen in Hen.all {
    every it in @society.memory_of(hen).known.encounters {
      Int(hen) < @birds.size and it.day <= @day
    }
  }

  // Nothing changes a hen's memory but a meeting that she joins or witnesses.
  claim every method {
    every hen: Hen {
      @society.memory_of(hen) == (old @society).memory_of(hen)
        or any at in (old @diary).size..@diary.size {
          @diary[at].happening.is_meeting_known_to(hen)
        }
    }
  }

  // No hen comes or goes in the course of a day.
  claim every method { @birds.size == (old @birds).size or @day > old @day }

  // A hen who's sore, or in the pen, never lays.
  claim every method {
    every was in old @birds {
      if was.patches >= 2 or was.status is :newcomer | :resting {
        @eggs.total_of(was.hen) == (old @eggs).total_of(was.hen)
      }
    }
  }

  // By day, a hen gains a patch for each squabble that she loses, up to four, and none heals.
  // `note` only writes down a squabble that has already left its patch.
  claim every method except [note, begin_next_day] {
    @day == old @day and @birds.size == (old @birds).size and every at, was in old @birds {
      losses = losses_in(@diary, was.hen) - losses_in(old @diary, was.hen)
      losses >= 0 and @birds[at].patches == min(was.patches + losses, 4)
    }
  }

  // Only the keeper moves a hen in or out of the pen.
  claim every method except [put_in_pen, open_gate] {
    @birds.size >= (old @birds).size
      and every at, was in old @birds { @birds[at].status == was.status }
  }

  // While she rests, her meal, bath and feathers stay as they were for the rest of the day.
  claim every method except [begin_next_day] {
    every at, was in old @birds {
      if was.status == :resting { @birds.get(at) is some(now) and has_same_needs(now, was) }
    }
  }

pub Game is Json

// Reads a saved game, and refuses one that breaks a claim of Game or of any of its parts.
pub fn read_saved(text: Str) -> Game? { json.try_decode<Game>(text) }

pub fn Game.new(seed: Int) -> Game {
  flock = Hen.all[..founders]
  society = Society.settled(flock)
  lineup = roost.tonight(society, flock)
  Game { seed, birds: flock.map(hen => leaving_roost(hen, lineup)), yard: Yard.as_found(), society }
}

pub fn Game.bird(self, hen: Hen) -> Bird? { @birds.get(Int(hen)) }

pub fn Game.fixture_of(self, bird: Bird) -> Fixture? { @yard.get(try bird.errand.fixture) }

pub fn Game.is_night(self) -> Bool { @minute >= nightfall }

pub fn Game.pass_minute(edit self) {
  claim @has_met_fairly_since(old self)
  claim Ranking.top_hen never called  // The crown has no say in play.

  if @is_night() { return }
  @minute += 1
  var rng = random.stream(@seed, @day * nightfall + @minute)
  for index in 0..@birds.size {
    invariant identical(@society, old @society) and (old @diary).is_prefix_of(@diary)
    invariant every at in (old @diary).size..@diary.size { @diary[at].happening is :laid(_) }
    invariant @birds.size == (old @birds).size and every at, was in old @birds {
      if was.status == :resting {
        @birds[at].status == :resting and has_same_needs(@birds[at], was)
      }
    }

    @birds[index].pass_minute()
    @carry_on(index, edit rng)
  }

  @hold_meetings(edit rng)
}

// Gives a hen her next errand if it's time for one. Only an egg can keep her from bed.
fn Game.carry_on(edit self, index: Int, edit rng: random.Rng) {
  claim identical(@birds[index], old @birds[index])
    or @minute >= bedtime
    or any errands.choose(bird, _, _) returned errand {
      Int(bird.hen) == index and identical(@birds[index].errand, errand)
    }

  bird = @birds[index]
  is_laying = bird.errand.purpose == :lay
  if is_laying and not bird.has_finished() { return }
  if is_laying { @lay_egg(index) }

  if @minute >= bedtime {
    @birds[index].errand = Errand { purpose: :sleep, to: bird.door() }
  } else if bird.has_finished() {
    @birds[index].errand = errands.choose(bird, self, edit rng)
  }
}

pub fn Game.finish_day(edit self) {
  while not @is_night() { @pass_minute() }
}

pub fn Game.begin_next_day(edit self) {
  claim Ranking.top_hen never called

  // The hen who was promised comes, to the pen, and no other does.
  spec before = old self
  claim if before.is_night() and before.next_arrival() is some(hen) {
    @birds.size == before.birds.size + 1 and @has_in_pen(hen, :newcomer)
  } else {
    @birds.size == before.birds.size
  }

  // A hen who lost no squabble heals one patch, or all of them in the hutch. A newcomer has none.
  claim every at, bird in @birds {
    bird.patches == match before.birds.get(at) {
      none => 0
      some(was) => if not before.is_night() or losses_in(before.diary, was.hen) > 0 {
        was.patches
      } else if was.status is :newcomer | :resting {
        0
      } else {
        max(was.patches - 1, 0)
      }
    }
  }

  if not @is_night() { return }
  arrival = @next_arrival()
  lineup = roost.tonight(@society, @hens_in_run())
  @birds = @birds.map(it => Bird { ..waking(it, lineup), patches: @patches_by_morning(it) })
  @day += 1
  @minute = 0
  @diary.clear()
  if arrival is some(hen) {
    @birds.push(Bird.newcomer(hen))
    @note(:arrived(hen))
  }
}

fn waking(bird: Bird, lineup: [Hen]) -> Bird {
  if bird.is_in_pen() {
    Bird.leaving_hutch(bird.hen, bird.status)
  } else {
    leaving_roost(bird.hen, lineup)
  }
}

// The hens leave the coop in the order that they roosted, so the warm end has first pick.
fn leaving_roost(hen: Hen, lineup: [Hen]) -> Bird {
  place = lineup.find(hen) else panic("each hen of the flock has a place on the roost")
  Bird.asleep(hen, place * 9)
}

fn Game.note(edit self, happening: Happening) {
  proved require happening is not :laid(_)  // That's for lay_egg, which adds the egg too.
  claim identical(@diary, old @diary + [Entry { minute: @minute, happening }])

  if happening.is_squabble() { @squabbles += 1 }
  @diary.push(Entry { minute: @minute, happening })
}
