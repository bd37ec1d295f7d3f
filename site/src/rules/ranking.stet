// Sorts the hens into levels without overruling any result. A winner is above the hen she beat,
// unless the two are in a circle, and then they're level.
import ./encounters { Encounter, Ledger }
import ./hens { Hen }

// A line of hens in which each has beaten the next.
pub type Chain = List<Hen>

spec fn is_chain(results: Ledger, chain: [Hen], from: Hen, to: Hen) -> Bool {
  chain.size > 0
    and chain[0] == from
    and chain[chain.size - 1] == to
    and every at in 1..chain.size { results.has_beaten(chain[at - 1], chain[at]) }
}

// Each chain is real, and none can be carried on to a hen who's missing.
spec fn are_all_chains(results: Ledger, chains: Map<Hen, Chain>, top: Hen) -> Bool {
  chains.has(top)
    and (every end, chain in chains { is_chain(results, chain, top, end) })
    and (every it in results.encounters {
      if chains.has(it.winner) { chains.has(it.loser) }
    })
}

// A shortest chain from `top` to each hen that one leads to.
fn chains_from(results: Ledger, top: Hen) -> Map<Hen, Chain> {
  claim are_all_chains(results, result, top)

  var chains = Map<Hen, Chain>()
  chains[top] = [top]
  loop {
    invariant chains.has(top) and every end, chain in chains { is_chain(results, chain, top, end) }

    links = results.encounters.filter(it => chains.has(it.winner) and not chains.has(it.loser))
    link = links.min_by(it => chains[it.winner].size) else return chains
    chains[link.loser] = chains[link.winner] + [link.loser]
  }
}

pub type Ranking { pub readonly results: Ledger, chains: List<Map<Hen, Chain>> }
  claim @chains.size == Hen.all.size
  claim every hen: Hen { are_all_chains(@results, @chains[Int(hen)], hen) }

pub fn Ranking.new(results: Ledger) -> Ranking {
  claim result.results == results

  Ranking { results, chains: Hen.all.map(hen => chains_from(results, hen)) }
}

fn Ranking.leads_to(self, from: Hen, to: Hen) -> Bool { @chains[Int(from)].has(to) }

// How many hens her wins don't lead to, so a smaller number is higher up.
pub fn Ranking.level(self, hen: Hen) -> Int {
  Hen.all.size - Hen.all.count(other => @leads_to(hen, other))
}

// The chain that leads from a result's loser back round to its winner, if there is one.
pub fn Ranking.circle_through(self, encounter: Encounter) -> Chain? {
  @chains[Int(encounter.loser)].get(encounter.winner)
}

pub proof fn overrules_no_result(ranking: Ranking, encounter: Encounter) {
  require ranking.results.encounters.has(encounter)
  claim match ranking.circle_through(encounter) {
    none => ranking.level(encounter.winner) < ranking.level(encounter.loser)
    some(circle) => ranking.level(encounter.winner) == ranking.level(encounter.loser)
      and is_chain(ranking.results, circle, encounter.loser, encounter.winner)
  }

  winner_is_no_lower(ranking, encounter.winner, encounter.loser)
  if ranking.circle_through(encounter) is some(circle) {
    never_climbs(ranking, circle, circle.size - 1)
  }
}

// Rank has to be won: a hen who has beaten nobody is above nobody, however few she has lost to.
pub proof fn rank_is_earned(ranking: Ranking, hen: Hen, other: Hen) {
  require every it in ranking.results.encounters { it.winner != hen }
  claim ranking.level(other) <= ranking.level(hen)

  prove every end: Hen { ranking.leads_to(hen, end) == (end == hen) }
}

proof fn winner_is_no_lower(ranking: Ranking, winner: Hen, loser: Hen) {
  require ranking.results.has_beaten(winner, loser)
  claim ranking.level(winner) <= ranking.level(loser)
  claim ranking.leads_to(loser, winner) or ranking.level(winner) < ranking.level(loser)

  prove every hen: Hen {
    if ranking.leads_to(loser, hen) { ranking.leads_to(winner, hen) }
  } by {
    if ranking.chains[Int(loser)].get(hen) is some(chain) {
      leads_along(ranking, winner, chain, chain.size - 1)
    }
  }

  // The winner leads to herself as well.
  count_differs_at(
    Hen.all,
    Int(winner),
    hen => ranking.leads_to(loser, hen),
    hen => hen == winner or ranking.leads_to(loser, hen),
  )
  prove Hen.all.count(hen => hen == winner or ranking.leads_to(loser, hen))
    <= Hen.all.count(hen => ranking.leads_to(winner, hen))
}

proof fn leads_along(ranking: Ranking, top: Hen, chain: [Hen], end: Int) {
  require 0 <= end < chain.size and ranking.leads_to(top, chain[0])
  require every at in 1..chain.size { ranking.results.has_beaten(chain[at - 1], chain[at]) }
  claim ranking.leads_to(top, chain[end])

  if end > 0 { leads_along(ranking, top, chain, end - 1) }
}

proof fn never_climbs(ranking: Ranking, chain: [Hen], end: Int) {
  require 0 <= end < chain.size
  require every at in 1..chain.size { ranking.results.has_beaten(chain[at - 1], chain[at]) }
  claim ranking.level(chain[0]) <= ranking.level(chain[end])

  if end > 0 {
    never_climbs(ranking, chain, end - 1)
    winner_is_no_lower(ranking, chain[end - 1], chain[end])
  }
}

// Each hen has beaten the next, and the last has beaten the first.
spec fn is_circle(results: Ledger, circle: [Hen]) -> Bool {
  circle.size > 0
    and is_chain(results, circle, circle[0], circle[circle.size - 1])
    and results.has_beaten(circle[circle.size - 1], circle[0])
}

// The winner is ranked above the loser, or else they share one of these circles.
spec fn Ranking.is_explained(self, encounter: Encounter, circles: [Chain]) -> Bool {
  @level(encounter.winner) < @level(encounter.loser)
    or any circle in circles { circle.has(encounter.winner) and circle.has(encounter.loser) }
}

// The shortest circle through each result that's on one. Each is listed once, from its senior hen.
pub fn Ranking.circles(self) -> List<Chain> {
  // No circle is made up, and none is left out that a result needs.
  claim every circle in result { is_circle(@results, circle) }
  claim every it in @results.encounters { @is_explained(it, result) }

  var circles = List<Chain>()
  for done, encounter in @results.encounters {
    invariant every circle in circles { is_circle(@results, circle) }
    invariant every it in @results.encounters[..done] { @is_explained(it, circles) }

    proof overrules_no_result(self, encounter)
    chain = @circle_through(encounter) else continue
    start = place_of_senior_hen(chain)
    circle = chain[start..] + chain[..start]
    prove circle.has(encounter.winner) and circle.has(encounter.loser)
    if not circles.has(circle) { circles.push(circle) }
  }

  circles.sorted_by(circle => circle.map(hen => Int(hen)))
}

// Some circles to spell out: the shortest of each ring, and then the shortest of the rest. They're
// listed shortest first, and ties keep the order of `circles`.
pub fn Ranking.plainest_circles(self, most: Size) -> List<Chain> {
  claim every circle in result { is_circle(@results, circle) }

  by_size = @circles().sorted_by(circle => circle.size)
  leaders =
    by_size.filter(circle => by_size.first_where(it => @share_a_ring(it[0], circle[0])) == circle)
  leaders_first = leaders + by_size.filter(circle => not leaders.has(circle))
  chosen = leaders_first[..min(most, leaders_first.size)]
  by_size.filter(circle => chosen.has(circle))
}

pub fn Ranking.share_a_ring(self, one: Hen, other: Hen) -> Bool {
  @leads_to(one, other) and @leads_to(other, one)
}

fn place_of_senior_hen(circle: [Hen]) -> Size {
  circle.find_where(hen => circle.all(other => Int(hen) <= Int(other)))
    else panic("a circle has hens in it")
}

// One hen by herself, or all the hens who are tied together by circles.
pub type Group = List<Hen>

fn Ranking.is_ranked(self, hen: Hen) -> Bool { @results.encounters.any(it => it.involves(hen)) }

// The groups on each level, from the top. A hen who has no results yet isn't on any.
pub fn Ranking.tiers(self) -> List<List<Group>> {
  ranked = Hen.all.filter(hen => @is_ranked(hen))
  var tiers = Map<Int, List<Group>>()
  for hen in ranked.sorted_by(it => @level(it)) {
    group = ranked.filter(other => @share_a_ring(hen, other))
    if group.first() == hen { tiers.get_or_insert(@level(hen), []).push(group) }
  }

  tiers.values()
}

// Of the hens on the chart's top row, she's the one who came to the yard first.
spec fn Ranking.is_headed_by(self, hen: Hen) -> Bool {
  @is_ranked(hen) and every other: Hen {
    not @is_ranked(other)
      or @level(hen) < @level(other)
      or (@level(hen) == @level(other) and Int(hen) <= Int(other))
  }
}

// The hen who wears the crown. It never goes to a hen of a circle, since that would put her above
// hens who are level with her, one of whom has beaten her.
pub fn Ranking.top_hen(self) -> Hen? {
  claim every hen: Hen {
    (result == hen) == (@is_headed_by(hen) and not @is_in_circle(hen))
  }

  // She has won something, and the crown never puts her over a hen who has beaten her.
  claim if result is some(hen) {
    (any it in @results.encounters { it.winner == hen })
      and every other: Hen { not @results.has_beaten(other, hen) }
  }

  first = try Hen.all.filter(hen => @is_ranked(hen)).min_by(hen => @level(hen))
  if @is_in_circle(first) { return none }

  // Outside a circle, a hen who had beaten her would be higher.
  prove every it in @results.encounters { it.loser != first } by { overrules_no_result(self, it) }

  first
}

fn Ranking.is_in_circle(self, hen: Hen) -> Bool {
  @results.encounters.any(it => it.loser == hen and @circle_through(it) is not none)
}
