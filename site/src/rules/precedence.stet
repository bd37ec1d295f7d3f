// Who goes before whom on the roost. That's more than who has beaten whom, since a hen also goes
// before a stranger who would give way to her.
import ./encounters { Encounter, Ledger }
import ./hens { Hen }
import ./ranking { Ranking }
import ./society { Society }

data Pair { first: Hen, second: Hen }

pub type Precedence { pairs: List<Pair> }
  // No two hens each go before the other.
  claim every one in @pairs {
    every other in @pairs { one.first != other.second or one.second != other.first }
  }

pub fn Precedence.new(society: Society, flock: [Hen]) -> Precedence {
  claim every hen in flock { has_her_pairs(result.pairs, hen, flock, society) }
  claim every it in result.pairs { has_precedence(it.first, it.second, society) }

  var pairs = List<Pair>()
  for done, first in flock {
    for tried, second in flock {
      // The earlier hens have all of their pairs, and this one has those that have been tried.
      invariant every hen in flock[..done] { has_her_pairs(pairs, hen, flock, society) }
      invariant has_her_pairs(pairs, first, flock[..tried], society)

      if has_precedence(first, second, society) { pairs.push(Pair { first, second }) }
    }
  }

  Precedence { pairs }
}

spec fn has_her_pairs(pairs: [Pair], first: Hen, others: [Hen], society: Society) -> Bool {
  every second in others {
    if has_precedence(first, second, society) { pairs.has(Pair { first, second }) }
  }
}

// A result stands until there's a rematch. Between strangers, it's who would give way if they met.
fn has_precedence(hen: Hen, other: Hen, society: Society) -> Bool {
  society.results.has_beaten(hen, other)
    or (society.stance(hen, other) == :challenges and society.stance(other, hen) == :yields)
}

pub fn Precedence.goes_before(self, hen: Hen, other: Hen) -> Bool {
  @pairs.any(it => it.first == hen and it.second == other)
}

// The hens in the order that settles a tie between roosts. Whoever leads to more others comes
// first, and of level hens, whoever came to the yard first, with all of her circle. In a circle it
// goes by real wins on the roost, and then to the hen who came last.
//
// That last rule was chosen to keep a new game's first roost, where Ruby sleeps ahead of Marigold
// and Pepper. The hens wake in this order, so another rule would change how every seed plays out.
pub fn Precedence.by_merit(self, flock: [Hen], results: Ledger) -> List<Hen> {
  claim is_permutation(result, flock)

  // A Ranking finds levels and circles only among results, so here each pair is dressed up as one.
  var as_if_won = Ledger()
  for it in @pairs {
    as_if_won.record(Encounter { winner: it.first, loser: it.second })
  }

  ranking = Ranking(as_if_won)

  flock.sorted_by(hen => {
    senior = Hen.all.find_where(other => ranking.share_a_ring(hen, other))
      else panic("a hen is in her own ring")
    wins = flock.count(other => results.has_beaten(hen, other))
    (ranking.level(hen), senior, -wins, -Int(hen))
  })
}
