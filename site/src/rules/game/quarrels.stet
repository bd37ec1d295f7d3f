// Which hens are at odds, and the meetings at which they settle it.
part of game

// The hens that she'd have a contest with, if they met now.
pub fn Game.rivals_of(self, hen: Hen) -> List<Hen> {
  claim every other: Hen {
    result.has(other) == (Int(other) < @birds.size and @society.are_at_odds(hen, other))
  }

  @birds.map(bird => bird.hen).filter(other => @society.are_at_odds(hen, other))
}

// Whether she's getting along with all of the flock. A newcomer beyond the fence doesn't trouble
// her.
pub fn Game.is_at_peace(self, hen: Hen) -> Bool {
  claim result == @rivals_of(hen).all(rival => @birds[Int(rival)].status == :newcomer)

  not @flock().any(other => @society.are_at_odds(hen, other))
}

// A quarrel keeps her off the nest only if the other hen is in the run.
pub fn Game.has_rival_in_run(self, hen: Hen) -> Bool {
  claim result == @rivals_of(hen).any(rival => not @birds[Int(rival)].is_in_pen())

  @hens_in_run().any(other => @society.are_at_odds(hen, other))
}

// The hens of the flock who are at odds with a flockmate, in the order that they came to the yard.
pub fn Game.quarrelers(self) -> List<Hen> { @flock().filter(hen => not @is_at_peace(hen)) }

pub fn Game.hold_meetings(edit self, edit rng: random.Rng) {
  claim @has_met_fairly_since(old self)

  for second in 0..@birds.size {
    invariant @has_met_fairly_since(old self)

    for first in 0..second {
      cause = meetings.cause_to_meet(@birds[first], @birds[second], self) else continue
      @hold_meeting(first, second, cause, rng.between(-most_luck, most_luck))
    }
  }
}

fn Game.hold_meeting(edit self, first: Int, second: Int, cause: Cause, luck: Luck) {
  proved require 0 <= first < second < @birds.size
  proved require @birds[first].errand.purpose.is_exposed
    and @birds[second].errand.purpose.is_exposed
  claim @has_met_fairly_since(old self)
  claim identical(@whereabouts(), (old self).whereabouts()) and identical(@yard, old @yard)

  // What each hen is seen to do is what her stance says.
  claim meetings.acts_on_her_stance(@birds[first], @birds[second].hen, old @society)
  claim meetings.acts_on_her_stance(@birds[second], @birds[first].hen, old @society)

  (one, other) = (@birds[first], @birds[second])
  occasion = meetings.occasion_for(one, other, self, luck)
  encounter = @society.meet(one.hen, other.hen, occasion) else return
  prove every hen: Hen {
    every it in @society.memory_of(hen).known.encounters {
      Int(hen) < @birds.size and it.day <= @day
    }
  }

  meeting = Meeting { encounter, cause, at: one.at.halfway_to(other.at) }
  prove meetings.fits(meeting, (old self).whereabouts(), @yard)
  prove meeting.encounter.manner != :squabble
    or (one.status != :resting and other.status != :resting)
  meetings.react(edit @birds[first], meeting)
  meetings.react(edit @birds[second], meeting)
  spec noted = meeting
  @note(:met(meeting))

  // Reacting moves nobody, so the meeting still fits, and its entry explains all that's learned.
  prove identical(@whereabouts(), (old self).whereabouts())
  prove meetings.fits(noted, @whereabouts(), @yard)
  prove @diary.size == (old @diary).size + 1
  prove every hen: Hen {
    @society.memory_of(hen) == (old @society).memory_of(hen)
      or @diary[(old @diary).size].happening.is_meeting_known_to(hen)
  }

  // The entry is a loss for just the hen who has gained a patch.
  spec is_squabble = noted.encounter.manner == :squabble
  prove every hen: Hen {
    losses_in(@diary, hen)
      == losses_in(old @diary, hen) + Int(is_squabble and noted.encounter.loser == hen)
  }

  prove every at, was in old @birds {
    was.hen == one.hen or was.hen == other.hen or identical(@birds[at], was)
  }

  prove every at, was in old @birds {
    @birds[at].patches
      == min(was.patches + Int(is_squabble and noted.encounter.loser == was.hen), 4)
  }
}

// The diary has only grown, and each new meeting in it fits where the hens now stand.
spec fn Game.has_met_fairly_since(self, before: Game) -> Bool {
  before.diary.is_prefix_of(@diary) and every at in before.diary.size..@diary.size {
    if @diary[at].happening is :met(meeting) { meetings.fits(meeting, @whereabouts(), @yard) }
  }
}

spec fn Game.whereabouts(self) -> [Whereabouts] {
  @birds.map(bird => meetings.whereabouts_of(bird))
}

// A hen remembers nothing until she comes, so she's on no chart, and nobody remembers tomorrow.
spec fn nobody_remembers_the_future(society: Society, birds: [Bird], today: Int) -> Bool {
  every hen in Hen.all {
    every it in society.memory_of(hen).known.encounters {
      Int(hen) < birds.size and it.day <= today
    }
  }
}

// Nothing changes a hen's memory but a meeting that she joins or witnesses.
spec fn only_meetings_teach(
  before: Society,
  now: Society,
  old_diary: [Entry],
  diary: [Entry],
) -> Bool {
  every hen: Hen {
    now.memory_of(hen) == before.memory_of(hen)
      or any at in old_diary.size..diary.size { diary[at].happening.is_meeting_known_to(hen) }
  }
}
