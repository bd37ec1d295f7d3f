// What happened between two hens, and a ledger that keeps such results pair by pair.
import json { Json }
import ./hens { Hen }

// A stare-down is a contest through the fence, where nobody can get hurt.
pub type Manner = squabble | stare_down | gave_way

pub data Encounter {
  winner: Hen,
  loser: Hen,
  manner: Manner = :squabble,
  day: Int = 0,
  witnesses: List<Hen> = [],
} where winner != loser

pub fn Encounter.involves(self, hen: Hen) -> Bool { @winner == hen or @loser == hen }

pub fn Encounter.is_between(self, one: Hen, other: Hen) -> Bool {
  (@winner == one and @loser == other) or (@winner == other and @loser == one)
}

// The latest encounter of each pair, with the oldest first.
pub type Ledger { pub readonly encounters: List<Encounter> }
  // allow(slow-guard): Twelve hens make only 66 pairs.
  claim every one in @encounters {
    every other in @encounters {
      if one.is_between(other.winner, other.loser) { one == other }
    }
  }

  // A copy would be drawn twice, and counted as two wins.
  // allow(slow-guard): Twelve hens make only 66 pairs.
  claim every later in 0..@encounters.size {
    every earlier in 0..later { @encounters[earlier] != @encounters[later] }
  }

pub Ledger is Json

pub fn Ledger.new() -> Ledger { Ledger { encounters: [] } }

// This is `before` with one encounter added as its latest, in place of any between the same pair.
pub spec fn Ledger.follows(self, before: Ledger, added: Encounter) -> Bool {
  @encounters
    == before.encounters.filter(it => not it.is_between(added.winner, added.loser)) + [added]
}

pub fn Ledger.record(edit self, encounter: Encounter) {
  claim @follows(old self, encounter)

  @encounters.retain(earlier => not earlier.is_between(encounter.winner, encounter.loser))
  @encounters.push(encounter)
}

pub fn Ledger.has_beaten(self, winner: Hen, loser: Hen) -> Bool {
  @encounters.any(encounter => encounter.winner == winner and encounter.loser == loser)
}

pub fn Ledger.have_met(self, one: Hen, other: Hen) -> Bool {
  @encounters.any(encounter => encounter.is_between(one, other))
}

test "a pair's latest result replaces its earlier one, and no other" {
  var ledger = Ledger()
  ledger.record(Encounter { winner: :ruby, loser: :pepper })
  ledger.record(Encounter { winner: :ruby, loser: :button })
  ledger.record(Encounter { winner: :pepper, loser: :ruby })
  expect ledger.has_beaten(:pepper, :ruby) and not ledger.has_beaten(:ruby, :pepper)
  expect ledger.has_beaten(:ruby, :button) and not ledger.has_beaten(:pepper, :button)
}
