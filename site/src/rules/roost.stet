// The order in which the hens settle on the roost at night.
import ./hens { Hen }
import ./precedence { Precedence }
import ./ranking { Ranking }
import ./society { Society }

// An arrow runs from a hen's place to that of a warmer hen whom she goes before. She has beaten
// that hen, or else that hen would give way to her.
pub data Arrow { from: Int, to: Int }

// The hens are listed from the warm end, which is place 0.
pub data Roost { hens: List<Hen>, arrows: List<Arrow> }

pub fn tonight(society: Society, flock: [Hen]) -> Roost {
  claim is_permutation(result.hens, flock)

  // No other order has fewer arrows.
  claim has_fewest_arrows(result.hens, flock, Precedence(society, flock))
  claim result.arrows.size == arrows_on(result.hens, Precedence(society, flock))

  // No hen sleeps directly behind one that she has beaten, or one who would give way to her.
  claim every at in 1..result.hens.size {
    not society.results.has_beaten(result.hens[at], result.hens[at - 1])
  }

  claim every at in 1..result.hens.size {
    society.stance(result.hens[at - 1], result.hens[at]) == :challenges
      or society.stance(result.hens[at], result.hens[at - 1]) == :yields
  }

  // The crown wins her no place.
  claim Ranking.top_hen never called

  order = Precedence(society, flock)
  var known = Map<List<Hen>, Lineup>()
  hens = best_lineup(order.by_merit(flock, society.results), order, edit known).hens
  prove every at in 1..hens.size { not order.goes_before(hens[at], hens[at - 1]) } by {
    if order.goes_before(hens[at], hens[at - 1]) { changing_places(hens, at, order) }
  }

  arrows = find_arrows(hens, order)
  Roost { hens, arrows }
}

// There's an arrow to each hen from every hen behind her who goes before her.
spec fn arrows_on(roost: [Hen], order: Precedence) -> Int {
  claim result >= 0

  first = roost.first() else return 0
  roost[1..].count(hen => order.goes_before(hen, first)) + arrows_on(roost[1..], order)
}

spec fn has_fewest_arrows(roost: [Hen], hens: [Hen], order: Precedence) -> Bool {
  is_permutation(roost, hens) and every other: List<Hen> {
    if is_permutation(other, hens) { arrows_on(roost, order) <= arrows_on(other, order) }
  }
}

data Lineup { hens: List<Hen>, arrows: Int }

spec fn Lineup.is_best_for(self, hens: [Hen], order: Precedence) -> Bool {
  @arrows == arrows_on(@hens, order) and has_fewest_arrows(@hens, hens, order)
}

// Tries each hen at the warm end, with the best lineup of the rest behind her. A tie goes to the
// earlier in `hens`. With `known`, twelve hens make at most 4,096 such searches.
fn best_lineup(hens: [Hen], order: Precedence, edit known: Map<List<Hen>, Lineup>) -> Lineup {
  proved require every group, lineup in known { lineup.is_best_for(group, order) }
  claim every group, lineup in known { lineup.is_best_for(group, order) }
  claim result.is_best_for(hens, order)

  if known.get(hens) is some(lineup) { return lineup }
  var best: Lineup? = none
  for at, first in hens {
    invariant every group, lineup in known { lineup.is_best_for(group, order) }

    // No order that starts with a hen who's been tried has fewer arrows.
    invariant match best {
      none => at == 0
      some(it) => it.arrows == arrows_on(it.hens, order)
        and is_permutation(it.hens, hens)
        and every other: List<Hen> {
          if is_permutation(other, hens) and hens[..at].has(other[0]) {
            it.arrows <= arrows_on(other, order)
          }
        }
    }

    others = hens[..at] + hens[at + 1..]
    hers = others.count(hen => order.goes_before(hen, first))
    prove every other: List<Hen> {
      if is_permutation(other, hens) and other[0] == first {
        is_permutation(other[1..], others)
          and arrows_on(other, order) == hers + arrows_on(other[1..], order)
      }
    }

    // Her own arrows rule most hens out, with no need to line up the rest.
    if best is some(it) and it.arrows <= hers { continue }
    rest = best_lineup(others, order, edit known)
    if best is some(it) and it.arrows <= hers + rest.arrows { continue }
    best = Lineup { hens: [first] + rest.hens, arrows: hers + rest.arrows }
  }

  lineup = best else Lineup { hens: [], arrows: 0 }
  known[hens] = lineup
  lineup
}

// If a hen slept directly behind one that she goes before, changing places would save an arrow.
proof fn changing_places(roost: [Hen], at: Int, order: Precedence) {
  require 1 <= at < roost.size and order.goes_before(roost[at], roost[at - 1])

  spec changed = roost[..at - 1] + [roost[at], roost[at - 1]] + roost[at + 1..]
  claim is_permutation(changed, roost) and arrows_on(changed, order) < arrows_on(roost, order)

  if at > 1 {
    changing_places(roost[1..], at - 1, order)
  } else {
    // The arrow between the two is gone, and each keeps those from the hens behind them.
    prove not order.goes_before(roost[0], roost[1])
    prove changed[1..] == [roost[0]] + roost[2..] and roost[1..] == [roost[1]] + roost[2..]
    prove arrows_on(changed[1..], order)
      == roost[2..].count(hen => order.goes_before(hen, roost[0])) + arrows_on(roost[2..], order)
  }
}

// A roost is a line, so it has to cut each circle somewhere, and an arrow shows each cut.
fn find_arrows(roost: [Hen], order: Precedence) -> List<Arrow> {
  claim result.size == arrows_on(roost, order)

  var arrows = List<Arrow>()
  for to, warmer in roost {
    // The arrows that are left to find are those among the hens from here on.
    invariant arrows.size + arrows_on(roost[to..], order) == arrows_on(roost, order)

    spec earlier = arrows.size
    for from in to + 1..roost.size {
      invariant arrows.size
        == earlier + roost[to + 1..from].count(hen => order.goes_before(hen, warmer))

      if order.goes_before(roost[from], warmer) { arrows.push(Arrow { from, to }) }
    }
  }

  arrows
}
