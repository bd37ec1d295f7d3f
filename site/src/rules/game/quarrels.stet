// Which hens are at odds, and the meetings at which they settle it.
part of game

// The hens that she'd have a contest with, if they met now.
pub fn Game.rivals_of(self, hen: Hen) -> List<Hen> {
  claim every other: Hen {
    result.has(other) == (Int(other) < @birds.size and @society.are_at_odds(hen, other))
  }

  @birds.map(bird => bird.hen).filter(other => @society.are_at_odds(hen, other))
}

// Whether she's getting along with all of the flock. A newcomer beyond the fence doesn't trouble
// her.
pub fn Game.is_at_peace(self, hen: Hen) -> Bool {
  claim result == @rivals_of(hen).all(rival => @birds[Int(rival)].status == :newcomer)

  not @flock().any(other => @society.are_at_odds(hen, other))
}

// A quarrel keeps her off the nest only if the other hen is in the run.
pub fn Game.has_rival_in_run(self, hen: Hen) -> Bool {
  claim result == @rivals_of(hen).any(rival => not @birds[Int(rival)].is_in_pen())

  @hens_in_run().any(other => @society.are_at_odds(hen, other))
}

// The hens of the flock who are at odds with a flockmate, in the order that they came to the yard.
pub fn Game.quarrelers(self) -> List<Hen> { @flock().filter(hen => not @is_at_peace(hen)) }

pub fn Game.hold_meetings(edit self, edit rng: random.Rng) {
  claim @has_met_fairly_since(old self)

  for second in 0..@birds.size {
    for first in 0..second {
      cause = meetings.cause_to_meet(@birds[first], @birds[second], self) else continue
      @hold_meeting(first, second, cause, rng.between(-most_luck, most_luck))
    }
  }
}

// Their memories decide the outcome, each hen reacts to it, and it goes in the diary.
fn Game.hold_meeting(edit self, first: Int, second: Int, cause: Cause, luck: Luck) {
  proved require 0 <= first < second < @birds.size
  proved require @birds[first].errand.purpose.is_exposed
    and @birds[second].errand.purpose.is_exposed
  claim @has_met_fairly_since(old self)
  claim identical(@whereabouts(), (old self).whereabouts()) and identical(@yard, old @yard)

  // What each hen is seen to do is what her stance says.
  claim meetings.acts_on_her_stance(@birds[first], @birds[second].hen, old @society)
  claim meetings.acts_on_her_stance(@birds[second], @birds[first].hen, old @society)

  (one, other) = (@birds[first], @birds[second])
  occasion = meetings.occasion_for(one, other, self, luck)
  encounter = @society.meet(one.hen, other.hen, occasion) else return
  meeting = Meeting { encounter, cause, at: one.at.halfway_to(other.at) }
  meetings.react(edit @birds[first], meeting)
  meetings.react(edit @birds[second], meeting)
  proof learning_is_timely(old @society, @society, @birds, @day)
  @note(:met(meeting))

  // The meeting fitted where the hens stood, and reacting has moved nobody.
  spec entry = @diary[(old @diary).size]
  prove entry.happening is :met(it) and meetings.fits(it, (old self).whereabouts(), @yard)
  prove identical(@whereabouts(), (old self).whereabouts())
}

// The diary has only grown, and each new meeting in it fits where the hens now stand.
spec fn Game.has_met_fairly_since(self, before: Game) -> Bool {
  before.diary.is_prefix_of(@diary) and every at in before.diary.size..@diary.size {
    if @diary[at].happening is :met(meeting) { meetings.fits(meeting, @whereabouts(), @yard) }
  }
}

spec fn Game.whereabouts(self) -> [Whereabouts] {
  @birds.map(bird => meetings.whereabouts_of(bird))
}

// A hen remembers nothing until she comes, so she's on no chart, and nobody remembers tomorrow.
spec fn nobody_remembers_the_future(society: Society, birds: [Bird], today: Int) -> Bool {
  every hen in Hen.all {
    every it in society.memory_of(hen).known.encounters {
      Int(hen) < birds.size and it.day <= today
    }
  }
}

// Nothing changes a hen's memory but a meeting that she joins or witnesses.
spec fn only_meetings_teach(
  before: Society,
  now: Society,
  old_diary: [Entry],
  diary: [Entry],
) -> Bool {
  every hen: Hen {
    now.memory_of(hen) == before.memory_of(hen)
      or any at in old_diary.size..diary.size { diary[at].happening.is_meeting_known_to(hen) }
  }
}

// If only hens who have come learn anything, and only about today, none remembers the future.
proof fn learning_is_timely(before: Society, now: Society, birds: [Bird], today: Int) {
  require nobody_remembers_the_future(before, birds, today)
  require every hen: Hen {
    Int(hen) < birds.size or identical(now.memory_of(hen), before.memory_of(hen))
  }

  require every hen: Hen {
    every it in now.memory_of(hen).known.encounters {
      it.day == today or before.memory_of(hen).known.encounters.has(it)
    }
  }

  claim nobody_remembers_the_future(now, birds, today)
}
