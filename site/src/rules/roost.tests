import random
import ../helpers/results { fewest_wins, large_flock, results_of, society_with, unsettled_society }

test "a ladder roosts from the top down" {
  results = results_of([(:ruby, :duchess), (:button, :ruby)])
  roost = tonight(society_with(results), [:duchess, :ruby, :button])
  expect roost.hens == [:button, :ruby, :duchess]
  expect roost.arrows.is_empty()
}

test "a circle leaves one winner behind a hen she beat" {
  results = results_of([(:ruby, :marigold), (:pepper, :ruby), (:marigold, :pepper)])
  roost = tonight(society_with(results), [:marigold, :pepper, :ruby])
  expect roost.hens == [:ruby, :marigold, :pepper]
  expect roost.arrows == [Arrow { from: 2, to: 0 }]
}

test "only a circle puts a winner behind her loser" (pairs: List<(Hen, Hen)>, seed: u16) {
  expect_upsets_only_in_circles(Ranking(results_of(pairs)))
  expect_upsets_only_in_circles(Ranking(large_flock(seed)))
}

fn expect_upsets_only_in_circles(ranking: Ranking) {
  roost = tonight(society_with(ranking.results), Hen.all)
  for arrow in roost.arrows {
    expect ranking.level(roost.hens[arrow.from]) == ranking.level(roost.hens[arrow.to])
  }
}

test "every hen with a win sleeps ahead of every hen without one" (
  pairs: List<(Hen, Hen)>,
  seed: u16,
) {
  for results in [results_of(pairs), large_flock(seed)] {
    is_winless = tonight(society_with(results), Hen.all).hens
      .map(hen => results.encounters.all(it => it.winner != hen))
    expect is_winless == is_winless.sorted()
  }
}

test "only a circle in the coop puts a hen behind one she beat, or one who'd give way" (seed: u16) {
  society = unsettled_society(seed)
  flock = Hen.all[..11]  // Damson is in the pen.
  var pairs = List<(Hen, Hen)>()
  for hen in flock {
    for other in flock {
      gives_way = (society.stance(hen, other), society.stance(other, hen)) is (:challenges, :yields)
      if gives_way or society.results.has_beaten(hen, other) { pairs.push((hen, other)) }
    }
  }

  leads = fewest_wins(results_of(pairs))
  roost = tonight(society, flock).hens
  for place, hen in roost {
    expect roost[..place].all(warmer => not pairs.has((hen, warmer)) or leads.has((warmer, hen)))
  }
}

fn all_orders(hens: [Hen]) -> List<List<Hen>> {
  if hens.is_empty() { return [[]] }
  hens.flat_map(first => all_orders(hens.filter(it => it != first)).map(rest => [first] + rest))
}

// A slow model, which tries every order and shares no code with the roost. It returns who leads to
// whom, and all the orders that tie for the fewest arrows.
fn best_orders(society: Society, flock: [Hen]) -> (Map<(Hen, Hen), Int>, List<List<Hen>>) {
  pairs = flock.flat_map(hen => flock.map(other => (hen, other))).filter(((hen, other)) => {
    gives_way = (society.stance(hen, other), society.stance(other, hen)) is (:challenges, :yields)
    gives_way or society.results.has_beaten(hen, other)
  })

  orders = all_orders(flock)
  arrows = orders.map(
    order => pairs.count(
      ((hen, other)) => order.first_where(it => it == hen or it == other) == other
    )
  )
  fewest = arrows.min()
  (
    fewest_wins(results_of(pairs)),
    List.filled_by(orders.size, at => at).filter(at => arrows[at] == fewest).map(at => orders[at]),
  )
}

test "the roost has the fewest arrows, and each circle is led by its biggest winner who could be" (
  seed: u16,
  has_watched: Bool,
) {
  set_time_limit(120s)
  society = if has_watched { unsettled_society(seed) } else { society_with(large_flock(seed)) }

  // The hens who are left out have wins and losses too, which mustn't count.
  var rng = random.new(seed), hens: List<Hen> = Hen.all
  rng.shuffle(edit hens)
  flock = hens[..rng.between(5, 7)].sorted_by(hen => Int(hen))
  roost = tonight(society, flock).hens
  (leads, best) = best_orders(society, flock)
  expect best.has(roost)
  for hen in flock {
    circle = roost.filter(other => leads.has((hen, other)) and leads.has((other, hen)))
    if circle.first() != hen { continue }

    // Each place goes to the most wins, and then to the hen who came to the yard last.
    due = best
      .map(order => order.filter(it => circle.has(it)))
      .max_by(
        order => order.map(
          it => (flock.count(other => society.results.has_beaten(it, other)), Int(it))
        )
      )
    expect due == circle
  }
}

test "a roost with no circle goes by how many hens her wins lead to, and then by who came first" (
  pairs: List<(Hen, Hen)>,
  seed: u16,
) {
  var rng = random.new(seed), ladder: List<Hen> = Hen.all
  rng.shuffle(edit ladder)
  results = results_of(
    pairs.map(
      ((one, other)) => (ladder[min(Int(one), Int(other))], ladder[max(Int(one), Int(other))])
    )
  )
  leads = fewest_wins(results)
  expect tonight(society_with(results), Hen.all).hens
    == Hen.all.sorted_by(hen => -Hen.all.count(other => leads.has((hen, other))))
}
