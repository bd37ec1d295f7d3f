// The order in which the hens settle on the roost at night.
import ./encounters { Encounter, Ledger }
import ./hens { Hen }
import ./ranking { Ranking }
import ./society { Society }

// The flock's places tonight, from the warm end.
pub fn tonight(society: Society, flock: [Hen]) -> List<Hen> {
  claim is_permutation(result, flock)

  // No other order has fewer arrows.
  claim has_fewest_arrows(result, flock, precedence(society, flock))

  // No hen sleeps directly behind one that she has beaten, or one who would give way to her.
  claim every at in 1..result.size { not society.results.has_beaten(result[at], result[at - 1]) }
  claim every at in 1..result.size {
    society.stance(result[at - 1], result[at]) == :challenges
      or society.stance(result[at], result[at - 1]) == :yields
  }

  // The crown wins her no place.
  claim Ranking.top_hen never called

  lineup(Ranking(precedence(society, flock)), flock)
}

// There's an arrow to each hen from every hen behind her who goes before her.
spec fn arrows_on(roost: [Hen], order: Ledger) -> Int {
  claim result >= 0

  first = roost.first() else return 0
  roost[1..].count(hen => order.has_beaten(hen, first)) + arrows_on(roost[1..], order)
}

spec fn has_fewest_arrows(roost: [Hen], hens: [Hen], order: Ledger) -> Bool {
  is_permutation(roost, hens) and every other: List<Hen> {
    if is_permutation(other, hens) { arrows_on(roost, order) <= arrows_on(other, order) }
  }
}

// A result stands until there's a rematch. Between strangers, it's who would give way if they met.
fn goes_before(hen: Hen, other: Hen, society: Society) -> Bool {
  society.results.has_beaten(hen, other)
    or (society.stance(hen, other) == :challenges and society.stance(other, hen) == :yields)
}

spec fn has_her_precedence(order: Ledger, hen: Hen, others: [Hen], society: Society) -> Bool {
  every other in others {
    if goes_before(hen, other, society) { order.has_beaten(hen, other) }
  }
}

// Who goes before whom in the coop, as results that can be ranked. They're no part of the record.
pub fn precedence(society: Society, flock: [Hen]) -> Ledger {
  claim every hen in flock { has_her_precedence(result, hen, flock, society) }
  claim every it in result.encounters { goes_before(it.winner, it.loser, society) }

  var order = Ledger()
  for done, winner in flock {
    invariant every hen in flock[..done] { has_her_precedence(order, hen, flock, society) }

    for tried, loser in flock {
      invariant every hen in flock[..done] { has_her_precedence(order, hen, flock, society) }
      invariant has_her_precedence(order, winner, flock[..tried], society)

      if not goes_before(winner, loser, society) { continue }
      prove not goes_before(loser, winner, society)  // So this replaces nothing that's needed.
      order.record(Encounter { winner, loser })
    }
  }

  order
}

// The lineup, from the warm end. The hens fly up from the top of the ranking down.
pub fn lineup(ranking: Ranking, flock: [Hen]) -> List<Hen> {
  claim is_permutation(result, flock)
  claim every at in 1..result.size { not ranking.results.has_beaten(result[at], result[at - 1]) }

  var roost = List<Hen>()
  arrivals = flock.sorted_by(hen => ranking.level(hen))
  for count, hen in arrivals {
    invariant is_permutation(roost, arrivals[..count])
    invariant every at in 1..roost.size { not ranking.results.has_beaten(roost[at], roost[at - 1]) }

    roost.insert(place_for(hen, roost, ranking.results), hen)
  }

  roost
}

// She pushes in ahead of the first hen that she has beaten.
fn place_for(hen: Hen, roost: [Hen], results: Ledger) -> Size {
  roost.find_where(other => results.has_beaten(hen, other)) else roost.size
}

// A roost is a line, so it has to cut each circle somewhere. These are the places of each winner
// who sleeps further from the warm end than a hen she beat, and of that hen.
pub fn out_of_order(roost: [Hen], results: Ledger) -> List<(Int, Int)> {
  claim result.size == arrows_on(roost, results)

  var pairs = List<(Int, Int)>()
  for warmer, loser in roost {
    invariant pairs.size + arrows_on(roost[warmer..], results) == arrows_on(roost, results)

    spec earlier = pairs.size
    for place in warmer + 1..roost.size {
      invariant pairs.size
        == earlier + roost[warmer + 1..place].count(hen => results.has_beaten(hen, loser))

      if results.has_beaten(roost[place], loser) { pairs.push((place, warmer)) }
    }
  }

  pairs
}
