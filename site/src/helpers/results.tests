// Helpers that make or read a Ledger or a Society, which say who has beaten whom.
import random
import ../rules/encounters { Encounter, Ledger }
import ../rules/hens { Hen, most_luck }
import ../rules/society { Occasion, Society }
import ./saves { flock_of }

// Each pair is a winner and then a loser.
pub fn results_of(pairs: [(Hen, Hen)]) -> Ledger {
  var results = Ledger()
  for (winner, loser) in pairs {
    if winner != loser { results.record(Encounter { winner, loser }) }
  }

  results
}

// Each hen has beaten all who follow her, except for the upsets.
pub fn ladder(order: [Hen], upsets: [(Hen, Hen)] = []) -> Ledger {
  var pairs = List<(Hen, Hen)>()
  for place, winner in order {
    for loser in order[place + 1..] { pairs.push((winner, loser)) }
  }

  results_of(pairs + upsets)
}

// Eight rows, of which two are rings of three.
pub fn tall_flock() -> Ledger {
  ladder(
    [
      :hazel, :cocoa, :duchess, :damson, :marigold, :pepper, :ruby, :pearl, :juniper, :button,
      :olive, :clover,
    ],
    upsets: [(:ruby, :marigold), (:olive, :juniper)],
  )
}

// A ring of six above a ring of four, with two hens between them.
pub fn two_ring_flock() -> Ledger {
  ladder(
    [
      :damson, :duchess, :hazel, :cocoa, :marigold, :pepper, :pearl, :ruby, :juniper, :clover,
      :button, :olive,
    ],
    upsets: [(:cocoa, :damson), (:pepper, :damson), (:olive, :juniper)],
  )
}

// The first eight are one ring, in which Damson has fewer wins than Duchess, whom she has beaten.
pub fn tangled_flock() -> Ledger {
  ladder(
    [
      :duchess, :hazel, :cocoa, :damson, :marigold, :pepper, :pearl, :ruby, :juniper, :button,
      :clover, :olive,
    ],
    upsets: [(:damson, :duchess), (:pepper, :damson), (:ruby, :marigold)],
  )
}

// The results of a flock of twelve, which a generated list of pairs is too short to reach. Results
// drawn freely would nearly always tie all the hens into one ring, so they're free only within a
// class, and a better class beats a worse one.
pub fn large_flock(seed: Int) -> Ledger {
  var rng = random.new(seed), pairs = List<(Hen, Hen)>()
  class_count = rng.between(1, 4)
  classes = Hen.all.map(_ => rng.below(class_count))
  share_met = [0.4, 0.8, 1.0][rng.below(3)]
  for count, one in Hen.all {
    for other in Hen.all[..count] {
      if not rng.chance(share_met) { continue }
      lead = classes[Int(one)] - classes[Int(other)]
      one_wins = if lead == 0 { rng.chance(0.5) } else { lead > 0 }
      pairs.push(if one_wins { (one, other) } else { (other, one) })
    }
  }

  rng.shuffle(edit pairs)
  results_of(pairs)
}

// A slow model of who leads to whom, which shares no code with the ranking. For each two hens, it
// has the fewest wins that lead from the first to the second, if any do.
pub fn fewest_wins(results: Ledger) -> Map<(Hen, Hen), Int> {
  var wins = Map.of(results.encounters, it => ((it.winner, it.loser), 1))
  for via in Hen.all {
    for from in Hen.all {
      for to in Hen.all {
        (some(there), some(onward)) = (wins.get((from, via)), wins.get((via, to))) else continue
        wins[(from, to)] = min(there + onward, wins.get((from, to)) else Int.max_value())
      }
    }
  }

  wins
}

// Twelve hens who are partway through sorting themselves out, each having watched some of it.
pub fn unsettled_society(seed: Int) -> Society {
  var rng = random.new(seed), society = Society()
  for _ in 0..rng.below(120) {
    (first, second) = (Hen.all[rng.below(12)], Hen.all[rng.below(12)])
    if first == second { continue }
    onlookers = Hen.all.filter(hen => hen != first and hen != second and rng.chance(0.5))
    _ = society.meet(first, second, Occasion {
      onlookers,
      luck: rng.between(-most_luck, most_luck),
    })
  }

  society
}

// The first six, after Pepper alone has watched Ruby beat Marigold.
pub fn pepper_wants_a_rematch() -> Society {
  var society = Society.settled(Hen.all[..6].filter(hen => hen != :ruby))
  for hen in [Hen.duchess, :pepper, :juniper, :button] { _ = society.meet(hen, :ruby, Occasion {}) }
  _ = society.meet(:ruby, :marigold, Occasion { day: 1, onlookers: [:pepper] })
  society
}

// The six founders with their usual results, as in a new game.
pub fn usual_society() -> Society { Society.settled(Hen.all[..6]) }

// A flock with these results, none of which anybody watched.
pub fn society_with(results: Ledger) -> Society {
  var save = flock_of(12)
  save.set_results(results.encounters)
  save.game().society
}

// Has each two of these hens meet with nobody watching, if they haven't yet. The `rivals` don't
// meet each other, so they stay at odds.
pub fn introduced(hens: [Hen], rivals: [Hen], take society: Society = Society()) -> Society {
  for count, one in hens {
    for other in hens[..count] {
      if rivals.has(one) and rivals.has(other) { continue }
      if not society.results.have_met(one, other) { _ = society.meet(other, one, Occasion {}) }
    }
  }

  society
}
