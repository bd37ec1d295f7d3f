// The flock's politics: every hen's memory, and what happens when two hens meet.
import json { Json }
import ./encounters { Encounter, Ledger, Manner }
import ./hens { Hen, Luck }
import ./memory { Memory, Opinion, Stance }

// The circumstances of a meeting. The onlookers are the hens who can see it.
pub data Occasion {
  day: Int = 0,
  onlookers: List<Hen> = [],
  is_through_fence: Bool = false,
  luck: Luck = 0,
}

// `results` is the keeper's record, which the chart is drawn from. No hen's stance uses it.
pub type Society { pub readonly results: Ledger, memories: List<Memory> }
  claim @memories.size == Hen.all.size
  claim every at, memory in @memories { Int(memory.owner) == at }

  // Both hens of each result on the record remember it.
  // allow(slow-guard): Twelve hens make only 66 pairs.
  claim every memory in @memories {
    every it in @results.encounters {
      if it.involves(memory.owner) { memory.known.encounters.has(it) }
    }
  }

  // The record has all that a hen remembers doing. What she only watched may have been overturned
  // since, behind her back, but those two did meet.
  // allow(slow-guard): Twelve hens make only 66 pairs.
  claim every memory in @memories {
    every it in memory.known.encounters {
      if it.involves(memory.owner) {
        @results.encounters.has(it)
      } else {
        @results.have_met(it.winner, it.loser)
      }
    }
  }

pub Society is Json

pub fn Society.new() -> Society {
  Society { results: Ledger(), memories: Hen.all.map(hen => Memory(hen)) }
}

pub fn Society.memory_of(self, hen: Hen) -> read Memory { @memories[Int(hen)] }

pub fn Society.opinion(self, hen: Hen, other: Hen) -> Opinion {
  // Whatever she goes by, she was there.
  claim if result.evidence() is some(encounter) {
    encounter.winner == hen or encounter.loser == hen or encounter.witnesses.has(hen)
  }

  @memory_of(hen).opinion_of(other)
}

pub fn Society.stance(self, hen: Hen, other: Hen) -> Stance {
  // The chart never has an arrow from a hen to one that she yields to.
  claim if @results.has_beaten(hen, other) { result == :challenges }

  // She never yields without cause, and always does if she remembers nothing to set against it.
  spec memory = @memory_of(hen)
  claim if result == :yields {
    memory.has_cause_to_fear(other)
  } else {
    not memory.has_cause_to_fear(other) or memory.has_cause_to_hope(other)
  }

  @opinion(hen, other).stance
}

// However two flocks' histories differ, a hen with the same memory in both acts alike in both.
pub proof fn memory_alone_decides(one: Society, another: Society, hen: Hen, other: Hen) {
  require identical(one.memory_of(hen), another.memory_of(hen))
  claim one.stance(hen, other) == another.stance(hen, other)
}

pub fn Society.are_at_odds(self, one: Hen, other: Hen) -> Bool {
  one != other and @stance(one, other) == :challenges and @stance(other, one) == :challenges
}

pub proof fn their_memories_alone_decide(one: Society, another: Society, hen: Hen, other: Hen) {
  require identical(one.memory_of(hen), another.memory_of(hen))
  require identical(one.memory_of(other), another.memory_of(other))
  claim one.are_at_odds(hen, other) == another.are_at_odds(hen, other)
}

// No two hens are left at odds with neither looking for the other.
pub proof fn a_quarrel_has_a_seeker(society: Society, one: Hen, other: Hen) {
  require society.are_at_odds(one, other)
  claim society.opinion(one, other).is_score_to_settle()
    or society.opinion(other, one).is_score_to_settle()
}

spec fn gains_at_most(before: Ledger, now: Ledger, news: Encounter?) -> Bool {
  now == before or (news is some(encounter) and now.follows(before, encounter))
}

// Returns none if both hens yield, since that settles nothing.
pub fn Society.meet(edit self, first: Hen, second: Hen, occasion: Occasion) -> Encounter? {
  require first != second
  spec before = old self
  claim (result is none)
    == (before.stance(first, second) == :yields and before.stance(second, first) == :yields)
  claim if result is some(encounter) {
    encounter.is_between(first, second)
      and before.stance(encounter.winner, encounter.loser) == :challenges
      and (encounter.manner == :gave_way)
        == (before.stance(encounter.loser, encounter.winner) == :yields)
      and @results.has_beaten(encounter.winner, encounter.loser)
  }

  // Nobody fights through the fence.
  claim if occasion.is_through_fence { result?.manner != :squabble }
  claim if not occasion.is_through_fence { result?.manner != :stare_down }

  // Both hens remember who won. A contest is the latest memory of both, and of each onlooker.
  claim if result is some(it) {
    @memory_of(first).known.has_beaten(it.winner, it.loser)
      and @memory_of(second).known.has_beaten(it.winner, it.loser)
      and it.day == occasion.day
      and it.witnesses == (if it.manner == :gave_way { [] } else { occasion.onlookers })
  }

  claim if result is some(it) and it.manner != :gave_way {
    every hen: Hen {
      if hen == first or hen == second or occasion.onlookers.has(hen) {
        @memory_of(hen).known.follows(before.memory_of(hen).known, it)
      }
    }
  }

  // No news reaches a hen who wasn't there. Giving way has no witnesses, so it teaches the
  // onlookers nothing, and nor does settling nothing.
  claim every hen: Hen {
    (result is some(it) and (it.involves(hen) or it.witnesses.has(hen)))
      or identical(@memory_of(hen), before.memory_of(hen))
  }

  // Nothing else is learned, forgotten or put out of order, by a hen or by the keeper.
  claim every hen: Hen {
    gains_at_most(before.memory_of(hen).known, @memory_of(hen).known, result)
  }

  claim gains_at_most(before.results, @results, result)

  encounter = try @outcome(first, second, occasion)
  is_routine =
    encounter.manner == :gave_way and @results.has_beaten(encounter.winner, encounter.loser)
  if not is_routine { @record(encounter) }
  encounter
}

// Giving way is quiet, so it has no witnesses.
fn Society.outcome(self, first: Hen, second: Hen, occasion: Occasion) -> Encounter? {
  require first != second

  day = occasion.day
  match (@stance(first, second), @stance(second, first)) {
    (:yields, :yields) => none
    (:challenges, :yields) => Encounter { winner: first, loser: second, manner: :gave_way, day }
    (:yields, :challenges) => Encounter { winner: second, loser: first, manner: :gave_way, day }
    (:challenges, :challenges) => contest(first, second, occasion)
  }
}

fn contest(first: Hen, second: Hen, occasion: Occasion) -> Encounter {
  require first != second

  (winner, loser) = if first.wins_contest(second, occasion.luck) {
    (first, second)
  } else {
    (second, first)
  }

  manner: Manner = if occasion.is_through_fence { :stare_down } else { :squabble }
  Encounter { winner, loser, manner, day: occasion.day, witnesses: occasion.onlookers }
}

fn Society.record(edit self, encounter: Encounter) {
  @results.record(encounter)
  for edit memory in @memories { memory.notice(encounter) }
}

// A flock that sorted itself out long ago, a pair at a time and with nobody watching.
pub fn Society.settled(flock: [Hen]) -> Society {
  claim result.is_old_history_of(flock)

  var society = Society()
  for at, hen in flock {
    invariant society.is_old_history_of(flock)

    for earlier in flock[..at] { _ = society.meet(earlier, hen, Occasion {}) }
  }

  society
}

spec fn Society.is_old_history_of(self, flock: [Hen]) -> Bool {
  every hen: Hen {
    every it in @memory_of(hen).known.encounters { flock.has(hen) and it.day == 0 }
  }
}
