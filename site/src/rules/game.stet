// The whole game as one value, which goes forward a minute at a time.
import json { Json }
import random
import ./bird { Bird, Errand, Patches, Status }
import ./diary { Cause, Entry, Happening, Meeting }
import ./eggs { Eggs }
import ./errands
import ./geometry { Point }
import ./hens { Hen, Luck, most_luck }
import ./meetings { Whereabouts }
import ./ranking { Ranking }
import ./roost
import ./society { Society }
import ./yard { Fixture, Kind, Yard }

pub const founders = 6

// Times are in minutes since dawn. The last hour and a half is for getting to bed.
pub const bedtime = 750
pub const nightfall = 840

// The diary is today's, and `squabbles` counts the whole game's.
pub type Game {
  seed: Int,
  pub readonly day: Int = 1,
  pub readonly minute: Int = 0,
  pub readonly birds: List<Bird> = [],
  pub yard: Yard,
  pub readonly society: Society,
  pub readonly eggs: Eggs = Eggs(),
  pub readonly diary: List<Entry> = [],
  pub readonly squabbles: Int = 0,
}
  claim @day >= 1 and 0 <= @minute <= nightfall and @birds.size >= founders

  // Each hen is here once, in the order of `Hen.all`. Only the latest can be a newcomer.
  claim every at, bird in @birds {
    Int(bird.hen) == at and (bird.status != :newcomer or (at >= founders and at == @birds.size - 1))
  }

  // The pen holds one hen at most, who's either a newcomer or resting.
  // allow(slow-guard): There are only twelve hens.
  claim every at, bird in @birds {
    if bird.status == :resting {
      every other_at, other in @birds { other_at == at or not other.is_in_pen() }
    }
  }

  // Every egg is from a hen of the flock, on a day that has come.
  claim every egg in @eggs.laid {
    Int(egg.hen) < @birds.size and @birds[Int(egg.hen)].status != :newcomer and 1 <= egg.day <= @day
  }

  // Today's eggs are just those that the diary saw laid, so it has no hen laying twice.
  // allow(slow-guard): There are only twelve hens.
  claim every hen in Hen.all {
    @diary.count(entry => entry.happening == :laid(hen)) == Int(@eggs.has_laid(hen, @day))
  }

  // No hen goes to the nest from the pen, while she's sore, or for a second egg.
  // allow(slow-guard): There are only twelve hens.
  claim every bird in @birds {
    if bird.errand.purpose == :lay {
      not bird.is_in_pen() and not bird.is_sore() and not @eggs.has_laid(bird.hen, @day)
    }
  }

  // A resting hen has no dish, bath or perch.
  // allow(slow-guard): There are only twelve hens.
  claim every bird in @birds {
    if bird.status == :resting { bird.errand.purpose is not :eat | :bathe | :preen }
  }

  // No egg is ever lost, or put down to another hen or day.
  claim every method { (old @eggs.laid).is_prefix_of(@eggs.laid) }

  // A hen remembers nothing until she comes, so she's on no chart, and nobody remembers tomorrow.
  // allow(slow-guard): Twelve hens make only 66 pairs.
  claim every hen in Hen.all {
    every it in @society.memory_of(hen).known.encounters {
      Int(hen) < @birds.size and it.day <= @day
    }
  }

  // Nothing changes a hen's memory but a meeting that she joins or witnesses.
  claim every method {
    every hen: Hen {
      @society.memory_of(hen) == (old @society).memory_of(hen)
        or any at in (old @diary).size..@diary.size {
          @diary[at].happening.is_meeting_known_to(hen)
        }
    }
  }

  // No hen comes or goes in the course of a day.
  claim every method { @birds.size == (old @birds).size or @day > old @day }

  // A hen who's sore, or in the pen, never lays.
  claim every method {
    every was in old @birds {
      if was.patches >= 2 or was.status is :newcomer | :resting {
        @eggs.total_of(was.hen) == (old @eggs).total_of(was.hen)
      }
    }
  }

  // By day, a hen gains a patch for each squabble that she loses, up to four, and none heals.
  // `note` only writes down a squabble that has already left its patch.
  claim every method except [note, begin_next_day] {
    @day == old @day and @birds.size == (old @birds).size and every at, was in old @birds {
      losses = losses_in(@diary, was.hen) - losses_in(old @diary, was.hen)
      losses >= 0 and @birds[at].patches == min(was.patches + losses, 4)
    }
  }

  // Only the keeper moves a hen in or out of the pen.
  claim every method except [put_in_pen, open_gate] {
    @birds.size >= (old @birds).size
      and every at, was in old @birds { @birds[at].status == was.status }
  }

  // While she rests, her meal, bath and feathers stay as they were for the rest of the day.
  claim every method except [begin_next_day] {
    every at, was in old @birds {
      if was.status == :resting { @birds.get(at) is some(now) and has_same_needs(now, was) }
    }
  }

spec fn losses_in(entries: [Entry], hen: Hen) -> Int {
  entries.count(
    entry => entry.happening is :met(it)
      and it.encounter.manner == :squabble
      and it.encounter.loser == hen
  )
}

spec fn has_same_needs(one: Bird, other: Bird) -> Bool {
  one.eaten == other.eaten and one.bathed == other.bathed and one.ruffle == other.ruffle
}

pub Game is Json

// Reads a saved game, and refuses one that breaks a claim of Game or of any of its parts.
pub fn read_saved(text: Str) -> Game? { json.try_decode<Game>(text) }

pub fn Game.new(seed: Int) -> Game {
  flock = Hen.all[..founders]
  society = Society.settled(flock)
  lineup = roost.tonight(society, flock)
  Game { seed, birds: flock.map(hen => leaving_roost(hen, lineup)), yard: Yard.as_found(), society }
}

pub fn Game.flock(self) -> List<Hen> {
  @birds.filter(bird => bird.status != :newcomer).map(bird => bird.hen)
}

// The flock, without any hen who's resting in the pen. These sleep on the roost.
pub fn Game.hens_in_run(self) -> List<Hen> {
  @birds.filter(bird => not bird.is_in_pen()).map(bird => bird.hen)
}

// Her status says whether she's a newcomer or resting.
pub fn Game.bird_in_pen(self) -> Bird? { @birds.first_where(bird => bird.is_in_pen()) }

spec fn Game.has_in_pen(self, hen: Hen, status: Status) -> Bool {
  @bird_in_pen() is some(bird) and bird.hen == hen and bird.status == status
}

// The hens that she'd have a contest with, if they met now.
pub fn Game.rivals_of(self, hen: Hen) -> List<Hen> {
  claim every other: Hen {
    result.has(other) == (Int(other) < @birds.size and @society.are_at_odds(hen, other))
  }

  @birds.map(bird => bird.hen).filter(other => @society.are_at_odds(hen, other))
}

// Whether she's getting along with all of the flock. A newcomer beyond the fence doesn't trouble
// her.
pub fn Game.is_at_peace(self, hen: Hen) -> Bool {
  claim result == @rivals_of(hen).all(rival => @birds[Int(rival)].status == :newcomer)

  not @flock().any(other => @society.are_at_odds(hen, other))
}

// A quarrel keeps her off the nest only if the other hen is in the run.
pub fn Game.has_rival_in_run(self, hen: Hen) -> Bool {
  claim result == @rivals_of(hen).any(rival => not @birds[Int(rival)].is_in_pen())

  @hens_in_run().any(other => @society.are_at_odds(hen, other))
}

pub fn Game.bird(self, hen: Hen) -> Bird? { @birds.get(Int(hen)) }

pub fn Game.fixture_of(self, bird: Bird) -> Fixture? { @yard.get(try bird.errand.fixture) }

pub fn Game.basket(self) -> List<Hen> {
  claim every hen: Hen { result.has(hen) == @eggs.has_laid(hen, @day) }

  // The page can never say "7 of 6 eggs".
  claim result.all(hen => @flock().has(hen)) and result.size <= @flock().size

  proof pigeonhole(@eggs.basket(@day), hen => hen, @flock())
  @eggs.basket(@day)
}

pub fn Game.is_basket_full(self) -> Bool { @flock().all(hen => @eggs.has_laid(hen, @day)) }

// The hens of the flock who are at odds with a flockmate, in the order that they came to the yard.
pub fn Game.quarrelers(self) -> List<Hen> { @flock().filter(hen => not @is_at_peace(hen)) }

pub fn Game.is_thriving(self) -> Bool { @is_basket_full() and @quarrelers().is_empty() }

// The pen is empty, every hen has laid today, and no two of them would fight.
spec fn Game.has_earned_a_reward(self) -> Bool {
  every one in @birds {
    one.status == :in_run
      and @eggs.has_laid(one.hen, @day)
      and every other in @birds { not @society.are_at_odds(one.hen, other.hen) }
  }
}

// Whether tonight shows the ending.
pub fn Game.is_perfect_dozen(self) -> Bool {
  claim result == (@has_earned_a_reward() and @birds.size == 12)

  @is_thriving() and @bird_in_pen() is none and @birds.size == Hen.all.size
}

pub fn Game.is_night(self) -> Bool { @minute >= nightfall }

// The diary has only grown, and each new meeting in it fits where the hens now stand.
spec fn Game.has_met_fairly_since(self, before: Game) -> Bool {
  before.diary.is_prefix_of(@diary) and every at in before.diary.size..@diary.size {
    if @diary[at].happening is :met(meeting) { meetings.fits(meeting, @whereabouts(), @yard) }
  }
}

spec fn Game.whereabouts(self) -> [Whereabouts] {
  @birds.map(bird => meetings.whereabouts_of(bird))
}

pub fn Game.pass_minute(edit self) {
  claim @has_met_fairly_since(old self)
  claim Ranking.top_hen never called  // The crown has no say in play.

  if @is_night() { return }
  @minute += 1
  var rng = random.stream(@seed, @day * nightfall + @minute)
  for index in 0..@birds.size {
    invariant identical(@society, old @society) and (old @diary).is_prefix_of(@diary)
    invariant every at in (old @diary).size..@diary.size { @diary[at].happening is :laid(_) }
    invariant @birds.size == (old @birds).size and every at, was in old @birds {
      if was.status == :resting {
        @birds[at].status == :resting and has_same_needs(@birds[at], was)
      }
    }

    @birds[index].pass_minute()
    @carry_on(index, edit rng)
  }

  @hold_meetings(edit rng)
}

pub fn Game.hold_meetings(edit self, edit rng: random.Rng) {
  claim @has_met_fairly_since(old self)

  for second in 0..@birds.size {
    invariant @has_met_fairly_since(old self)

    for first in 0..second {
      cause = meetings.cause_to_meet(@birds[first], @birds[second], self) else continue
      @hold_meeting(first, second, cause, rng.between(-most_luck, most_luck))
    }
  }
}

fn Game.hold_meeting(edit self, first: Int, second: Int, cause: Cause, luck: Luck) {
  proved require 0 <= first < second < @birds.size
  proved require @birds[first].errand.purpose.is_exposed
    and @birds[second].errand.purpose.is_exposed
  claim @has_met_fairly_since(old self)
  claim identical(@whereabouts(), (old self).whereabouts()) and identical(@yard, old @yard)

  // What each hen is seen to do is what her stance says.
  claim meetings.acts_on_her_stance(@birds[first], @birds[second].hen, old @society)
  claim meetings.acts_on_her_stance(@birds[second], @birds[first].hen, old @society)

  (one, other) = (@birds[first], @birds[second])
  occasion = meetings.occasion_for(one, other, self, luck)
  encounter = @society.meet(one.hen, other.hen, occasion) else return
  prove every hen: Hen {
    every it in @society.memory_of(hen).known.encounters {
      Int(hen) < @birds.size and it.day <= @day
    }
  }

  meeting = Meeting { encounter, cause, at: one.at.halfway_to(other.at) }
  prove meetings.fits(meeting, (old self).whereabouts(), @yard)
  prove meeting.encounter.manner != :squabble
    or (one.status != :resting and other.status != :resting)
  meetings.react(edit @birds[first], meeting)
  meetings.react(edit @birds[second], meeting)
  spec noted = meeting
  @note(:met(meeting))

  // Reacting moves nobody, so the meeting still fits, and its entry explains all that's learned.
  prove identical(@whereabouts(), (old self).whereabouts())
  prove meetings.fits(noted, @whereabouts(), @yard)
  prove @diary.size == (old @diary).size + 1
  prove every hen: Hen {
    @society.memory_of(hen) == (old @society).memory_of(hen)
      or @diary[(old @diary).size].happening.is_meeting_known_to(hen)
  }

  // The entry is a loss for just the hen who has gained a patch.
  spec is_squabble = noted.encounter.manner == :squabble
  prove every hen: Hen {
    losses_in(@diary, hen)
      == losses_in(old @diary, hen) + Int(is_squabble and noted.encounter.loser == hen)
  }

  prove every at, was in old @birds {
    was.hen == one.hen or was.hen == other.hen or identical(@birds[at], was)
  }

  prove every at, was in old @birds {
    @birds[at].patches
      == min(was.patches + Int(is_squabble and noted.encounter.loser == was.hen), 4)
  }
}

fn Game.note(edit self, happening: Happening) {
  proved require happening is not :laid(_)  // That's for lay_egg, which adds the egg too.
  claim identical(@diary, old @diary + [Entry { minute: @minute, happening }])

  if happening.is_squabble() { @squabbles += 1 }
  @diary.push(Entry { minute: @minute, happening })
}

// Gives a hen her next errand if it's time for one. Only an egg can keep her from bed.
fn Game.carry_on(edit self, index: Int, edit rng: random.Rng) {
  claim identical(@birds[index], old @birds[index])
    or @minute >= bedtime
    or any errands.choose(bird, _, _) returned errand {
      Int(bird.hen) == index and identical(@birds[index].errand, errand)
    }

  bird = @birds[index]
  is_laying = bird.errand.purpose == :lay
  if is_laying and not bird.has_finished() { return }
  if is_laying { @lay_egg(index) }

  if @minute >= bedtime {
    @birds[index].errand = Errand { purpose: :sleep, to: bird.door() }
  } else if bird.has_finished() {
    @birds[index].errand = errands.choose(bird, self, edit rng)
  }
}

fn Game.lay_egg(edit self, index: Int) {
  proved require 0 <= index < @birds.size and @birds[index].errand.purpose == :lay

  hen = @birds[index].hen
  @eggs.lay(hen, @day)
  @birds[index].drop_errand()
  @diary.push(Entry { minute: @minute, happening: :laid(hen) })
}

pub fn Game.finish_day(edit self) {
  while not @is_night() { @pass_minute() }
}

// A full basket on a peaceful night brings another hen in the morning, if the pen is free.
pub fn Game.next_arrival(self) -> Hen? {
  claim (result is not none) == (@has_earned_a_reward() and @birds.size < 12)

  if @is_thriving() and @bird_in_pen() is none { Hen.all.get(@birds.size) } else { none }
}

pub fn Game.begin_next_day(edit self) {
  claim Ranking.top_hen never called

  // The hen who was promised comes, to the pen, and no other does.
  spec before = old self
  claim if before.is_night() and before.next_arrival() is some(hen) {
    @birds.size == before.birds.size + 1 and @has_in_pen(hen, :newcomer)
  } else {
    @birds.size == before.birds.size
  }

  // A hen who lost no squabble heals one patch, or all of them in the hutch. A newcomer has none.
  claim every at, bird in @birds {
    bird.patches == match before.birds.get(at) {
      none => 0
      some(was) => if not before.is_night() or losses_in(before.diary, was.hen) > 0 {
        was.patches
      } else if was.status is :newcomer | :resting {
        0
      } else {
        max(was.patches - 1, 0)
      }
    }
  }

  if not @is_night() { return }
  arrival = @next_arrival()
  lineup = roost.tonight(@society, @hens_in_run())
  @birds = @birds.map(it => Bird { ..waking(it, lineup), patches: @patches_by_morning(it) })
  @day += 1
  @minute = 0
  @diary.clear()
  if arrival is some(hen) {
    @birds.push(Bird.newcomer(hen))
    @note(:arrived(hen))
  }
}

// She heals only after a day on which she lost no squabble.
fn Game.patches_by_morning(self, bird: Bird) -> Patches {
  if @diary.any(entry => entry.happening.is_squabble_lost_by(bird.hen)) { return bird.patches }
  if bird.is_in_pen() { 0 } else { max(bird.patches - 1, 0) }
}

fn waking(bird: Bird, lineup: [Hen]) -> Bird {
  if bird.is_in_pen() {
    Bird.leaving_hutch(bird.hen, bird.status)
  } else {
    leaving_roost(bird.hen, lineup)
  }
}

// The hens leave the coop in the order that they roosted, so the warm end has first pick.
fn leaving_roost(hen: Hen, lineup: [Hen]) -> Bird {
  place = lineup.find(hen) else panic("each hen of the flock has a place on the roost")
  Bird.asleep(hen, place * 9)
}

// Why no hen can be put in the pen.
pub type Obstacle = gate_shut | pen_taken

pub fn Game.obstacle_to_pen(self) -> Obstacle? {
  if @minute >= bedtime { return :gate_shut }
  if @bird_in_pen() is none { none } else { :pen_taken }
}

// No memory, result, egg or patch differs, and nor does what any hen still needs.
spec fn Game.differs_only_in_place(self, other: Game) -> Bool {
  identical(@society, other.society)
    and identical(@eggs, other.eggs)
    and @birds.size == other.birds.size
    and every at, bird in @birds {
      bird.patches == other.birds[at].patches and has_same_needs(bird, other.birds[at])
    }
}

// She goes at once, from wherever she is, and drops what she was doing.
pub fn Game.put_in_pen(edit self, hen: Hen) {
  claim @differs_only_in_place(old self)
  spec may_go = old @minute < bedtime
    and Int(hen) < (old @birds).size
    and (old @birds).all(it => not it.is_in_pen())
  claim if may_go { @has_in_pen(hen, :resting) } else { identical(self, old self) }

  if @obstacle_to_pen() is not none or @bird(hen) is none { return }
  edit bird = @birds[Int(hen)]
  (bird.at, bird.status) = (yard.pen.center(), :resting)
  bird.drop_errand()
  @note(:put_in_pen(hen))
}

pub fn Game.can_open_gate(self) -> Bool { @bird_in_pen() is not none and @minute < bedtime }

pub fn Game.open_gate(edit self) {
  claim @differs_only_in_place(old self)
  claim if old @minute < bedtime {
    @birds.all(it => not it.is_in_pen())
  } else {
    identical(self, old self)
  }

  if not @can_open_gate() { return }
  hen = @bird_in_pen()?.hen else return
  errand = Errand { purpose: :leave_pen, to: yard.gateway }
  @birds[Int(hen)] = Bird { ..@birds[Int(hen)], errand, status: :in_run }
  @note(:left_pen(hen))
}

pub fn Game.spare(self, kind: Kind) -> Int {
  kind.allowance(@birds.size - founders) - @yard.all_of(kind).size
}

// Returns the new fixture's id, or none if the shed has no more of its kind.
pub fn Game.place(edit self, kind: Kind, at: Point) -> Int? {
  if @spare(kind) > 0 { @yard.place(kind, at) } else { none }
}

pub fn Game.move(edit self, id: Int, to: Point) {
  @yard.move(id, to)
  @shoo_from(id)
}

pub fn Game.put_away(edit self, id: Int) {
  @yard.remove(id)
  @shoo_from(id)
}

fn Game.shoo_from(edit self, id: Int) {
  for edit bird in @birds {
    if bird.errand.fixture == id { bird.drop_errand() }
  }
}
