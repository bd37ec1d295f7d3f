// The order in which the hens settle on the roost at night.
import ./encounters { Encounter, Ledger }
import ./hens { Hen }
import ./ranking { Ranking }
import ./society { Society }

// The flock's places tonight, from the warm end.
pub fn tonight(society: Society, flock: [Hen]) -> List<Hen> {
  claim is_permutation(result, flock)

  // No other order has fewer arrows.
  claim has_fewest_arrows(result, flock, precedence(society, flock))

  // No hen sleeps directly behind one that she has beaten, or one who would give way to her.
  claim every at in 1..result.size { not society.results.has_beaten(result[at], result[at - 1]) }
  claim every at in 1..result.size {
    society.stance(result[at - 1], result[at]) == :challenges
      or society.stance(result[at], result[at - 1]) == :yields
  }

  // The crown wins her no place.
  claim Ranking.top_hen never called

  order = precedence(society, flock)
  var known = Map<List<Hen>, Lineup>()
  roost = best_lineup(by_merit(flock, Ranking(order), society.results), order, edit known).hens
  prove every at in 1..roost.size { not order.has_beaten(roost[at], roost[at - 1]) } by {
    if order.has_beaten(roost[at], roost[at - 1]) { changing_places(roost, at, order) }
  }

  roost
}

// There's an arrow to each hen from every hen behind her who goes before her.
spec fn arrows_on(roost: [Hen], order: Ledger) -> Int {
  claim result >= 0

  first = roost.first() else return 0
  roost[1..].count(hen => order.has_beaten(hen, first)) + arrows_on(roost[1..], order)
}

spec fn has_fewest_arrows(roost: [Hen], hens: [Hen], order: Ledger) -> Bool {
  is_permutation(roost, hens) and every other: List<Hen> {
    if is_permutation(other, hens) { arrows_on(roost, order) <= arrows_on(other, order) }
  }
}

// A result stands until there's a rematch. Between strangers, it's who would give way if they met.
fn goes_before(hen: Hen, other: Hen, society: Society) -> Bool {
  society.results.has_beaten(hen, other)
    or (society.stance(hen, other) == :challenges and society.stance(other, hen) == :yields)
}

spec fn has_her_precedence(order: Ledger, hen: Hen, others: [Hen], society: Society) -> Bool {
  every other in others {
    if goes_before(hen, other, society) { order.has_beaten(hen, other) }
  }
}

// Who goes before whom in the coop, as results that can be ranked. They're no part of the record.
pub fn precedence(society: Society, flock: [Hen]) -> Ledger {
  claim every hen in flock { has_her_precedence(result, hen, flock, society) }
  claim every it in result.encounters { goes_before(it.winner, it.loser, society) }

  var order = Ledger()
  for done, winner in flock {
    invariant every hen in flock[..done] { has_her_precedence(order, hen, flock, society) }

    for tried, loser in flock {
      invariant every hen in flock[..done] { has_her_precedence(order, hen, flock, society) }
      invariant has_her_precedence(order, winner, flock[..tried], society)

      if not goes_before(winner, loser, society) { continue }
      prove not goes_before(loser, winner, society)  // So this replaces nothing that's needed.
      order.record(Encounter { winner, loser })
    }
  }

  order
}

// The hens in the order that settles a tie. The ranking's higher levels come first, and on each
// level, whoever came to the yard first, with all of her circle. In a circle it goes by wins on the
// roost, and then to the hen who came last.
fn by_merit(flock: [Hen], ranking: Ranking, results: Ledger) -> List<Hen> {
  claim is_permutation(result, flock)

  flock.sorted_by(hen => {
    senior = Hen.all.find_where(other => ranking.share_a_ring(hen, other))
      else panic("a hen is in her own ring")
    wins = flock.count(other => results.has_beaten(hen, other))
    (ranking.level(hen), senior, -wins, -Int(hen))
  })
}

data Lineup { hens: List<Hen>, arrows: Int }

spec fn Lineup.is_best_for(self, hens: [Hen], order: Ledger) -> Bool {
  @arrows == arrows_on(@hens, order) and has_fewest_arrows(@hens, hens, order)
}

// Tries each hen at the warm end, with the best lineup of the rest behind her. A tie goes to the
// earlier in `hens`. With `known`, twelve hens make at most 4,096 such searches.
fn best_lineup(hens: [Hen], order: Ledger, edit known: Map<List<Hen>, Lineup>) -> Lineup {
  proved require every group, lineup in known { lineup.is_best_for(group, order) }
  claim every group, lineup in known { lineup.is_best_for(group, order) }
  claim result.is_best_for(hens, order)

  if known.get(hens) is some(lineup) { return lineup }
  var best: Lineup? = none
  for at, first in hens {
    invariant every group, lineup in known { lineup.is_best_for(group, order) }

    // No order that starts with a hen who's been tried has fewer arrows.
    invariant match best {
      none => at == 0
      some(it) => it.arrows == arrows_on(it.hens, order)
        and is_permutation(it.hens, hens)
        and every other: List<Hen> {
          if is_permutation(other, hens) and hens[..at].has(other[0]) {
            it.arrows <= arrows_on(other, order)
          }
        }
    }

    others = hens[..at] + hens[at + 1..]
    hers = others.count(hen => order.has_beaten(hen, first))
    prove every other: List<Hen> {
      if is_permutation(other, hens) and other[0] == first {
        is_permutation(other[1..], others)
          and arrows_on(other, order) == hers + arrows_on(other[1..], order)
      }
    }

    // Her own arrows rule most hens out, with no need to line up the rest.
    if best is some(it) and it.arrows <= hers { continue }
    rest = best_lineup(others, order, edit known)
    if best is some(it) and it.arrows <= hers + rest.arrows { continue }
    best = Lineup { hens: [first] + rest.hens, arrows: hers + rest.arrows }
  }

  lineup = best else Lineup { hens: [], arrows: 0 }
  known[hens] = lineup
  lineup
}

// If a hen slept directly behind one that she goes before, changing places would save an arrow.
proof fn changing_places(roost: [Hen], at: Int, order: Ledger) {
  require 1 <= at < roost.size and order.has_beaten(roost[at], roost[at - 1])

  spec changed = roost[..at - 1] + [roost[at], roost[at - 1]] + roost[at + 1..]
  claim is_permutation(changed, roost) and arrows_on(changed, order) < arrows_on(roost, order)

  if at > 1 {
    changing_places(roost[1..], at - 1, order)
  } else {
    // The arrow between the two is gone, and each keeps those from the hens behind them.
    prove not order.has_beaten(roost[0], roost[1])
    prove changed[1..] == [roost[0]] + roost[2..] and roost[1..] == [roost[1]] + roost[2..]
    prove arrows_on(changed[1..], order)
      == roost[2..].count(hen => order.has_beaten(hen, roost[0])) + arrows_on(roost[2..], order)
  }
}

// A roost is a line, so it has to cut each circle somewhere. These are the places of each winner
// who sleeps further from the warm end than a hen she beat, and of that hen.
pub fn out_of_order(roost: [Hen], results: Ledger) -> List<(Int, Int)> {
  claim result.size == arrows_on(roost, results)

  var pairs = List<(Int, Int)>()
  for warmer, loser in roost {
    // The arrows that are left to find are those among the hens from here on.
    invariant pairs.size + arrows_on(roost[warmer..], results) == arrows_on(roost, results)

    spec earlier = pairs.size
    for place in warmer + 1..roost.size {
      invariant pairs.size
        == earlier + roost[warmer + 1..place].count(hen => results.has_beaten(hen, loser))

      if results.has_beaten(roost[place], loser) { pairs.push((place, warmer)) }
    }
  }

  pairs
}
