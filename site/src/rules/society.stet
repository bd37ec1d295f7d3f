// The flock's politics: every hen's memory, and what happens when two hens meet.
import json { Json }
import ./encounters { Encounter, Ledger, Manner }
import ./hens { Hen, Luck }
import ./memory { Memory, Opinion, Stance }

// The circumstances of a meeting. The onlookers are the hens who can see it.
pub data Occasion {
  day: Int = 0,
  onlookers: List<Hen> = [],
  is_through_fence: Bool = false,
  luck: Luck = 0,
}

// `results` is the keeper's record, which the chart is drawn from. No hen's stance uses it.
pub type Society { pub readonly results: Ledger, memories: List<Memory> }
  claim @memories.size == Hen.all.size
  claim every at, memory in @memories { Int(memory.owner) == at }

pub Society is Json

pub fn Society.new() -> Society {
  Society { results: Ledger(), memories: Hen.all.map(hen => Memory(hen)) }
}

pub fn Society.memory_of(self, hen: Hen) -> read Memory { @memories[Int(hen)] }

pub fn Society.opinion(self, hen: Hen, other: Hen) -> Opinion {
  // Whatever she goes by, she was there.
  claim if result.evidence() is some(encounter) {
    encounter.winner == hen or encounter.loser == hen or encounter.witnesses.has(hen)
  }

  @memory_of(hen).opinion_of(other)
}

pub fn Society.stance(self, hen: Hen, other: Hen) -> Stance { @opinion(hen, other).stance }

// However two flocks' histories differ, a hen with the same memory in both acts alike in both.
pub proof fn memory_alone_decides(one: Society, another: Society, hen: Hen, other: Hen) {
  require identical(one.memory_of(hen), another.memory_of(hen))
  claim one.stance(hen, other) == another.stance(hen, other)
}

pub fn Society.are_at_odds(self, one: Hen, other: Hen) -> Bool {
  one != other and @stance(one, other) == :challenges and @stance(other, one) == :challenges
}

// Returns none if both hens yield, since that settles nothing.
pub fn Society.meet(edit self, first: Hen, second: Hen, occasion: Occasion) -> Encounter? {
  require first != second
  spec before = old self
  claim (result is none)
    == (before.stance(first, second) == :yields and before.stance(second, first) == :yields)
  claim if result is some(encounter) {
    encounter.is_between(first, second)
      and before.stance(encounter.winner, encounter.loser) == :challenges
      and (encounter.manner == :gave_way)
        == (before.stance(encounter.loser, encounter.winner) == :yields)
      and @results.has_beaten(encounter.winner, encounter.loser)
  }

  // Nobody fights through the fence, and no news reaches a hen who wasn't there.
  claim if occasion.is_through_fence { result?.manner != :squabble }
  claim every hen: Hen {
    hen == first
      or hen == second
      or occasion.onlookers.has(hen)
      or identical(@memory_of(hen), before.memory_of(hen))
  }

  encounter = try @outcome(first, second, occasion)
  is_routine =
    encounter.manner == :gave_way and @results.has_beaten(encounter.winner, encounter.loser)
  if not is_routine { @record(encounter) }
  encounter
}

// Giving way is quiet, so it has no witnesses.
fn Society.outcome(self, first: Hen, second: Hen, occasion: Occasion) -> Encounter? {
  require first != second

  day = occasion.day
  match (@stance(first, second), @stance(second, first)) {
    (:yields, :yields) => none
    (:challenges, :yields) => Encounter { winner: first, loser: second, manner: :gave_way, day }
    (:yields, :challenges) => Encounter { winner: second, loser: first, manner: :gave_way, day }
    (:challenges, :challenges) => contest(first, second, occasion)
  }
}

fn contest(first: Hen, second: Hen, occasion: Occasion) -> Encounter {
  require first != second

  (winner, loser) = if first.wins_contest(second, occasion.luck) {
    (first, second)
  } else {
    (second, first)
  }

  manner: Manner = if occasion.is_through_fence { :stare_down } else { :squabble }
  Encounter { winner, loser, manner, day: occasion.day, witnesses: occasion.onlookers }
}

fn Society.record(edit self, encounter: Encounter) {
  @results.record(encounter)
  for edit memory in @memories { memory.notice(encounter) }
}

// A flock that sorted itself out long ago, a pair at a time and with nobody watching.
pub fn Society.settled(flock: [Hen]) -> Society {
  var society = Society()
  for at, hen in flock {
    for earlier in flock[..at] { _ = society.meet(earlier, hen, Occasion {}) }
  }

  society
}
