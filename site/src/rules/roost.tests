import ./samples { fewest_wins, large_flock, results_of, unsettled_society }

test "a ladder roosts from the top down" {
  results = results_of([(:ruby, :duchess), (:button, :ruby)])
  roost = lineup(Ranking(results), [:duchess, :ruby, :button])
  expect roost == [:button, :ruby, :duchess]
  expect out_of_order(roost, results).is_empty()
}

test "a circle leaves one winner behind a hen she beat" {
  results = results_of([(:ruby, :marigold), (:pepper, :ruby), (:marigold, :pepper)])
  roost = lineup(Ranking(results), [:marigold, :pepper, :ruby])
  expect roost == [:ruby, :marigold, :pepper]
  expect out_of_order(roost, results) == [(2, 0)]
}

test "only a circle puts a winner behind her loser" (pairs: List<(Hen, Hen)>, seed: u16) {
  expect_upsets_only_in_circles(Ranking(results_of(pairs)))
  expect_upsets_only_in_circles(Ranking(large_flock(seed)))
}

fn expect_upsets_only_in_circles(ranking: Ranking) {
  roost = lineup(ranking, Hen.all)
  for (winner, loser) in out_of_order(roost, ranking.results) {
    expect ranking.level(roost[winner]) == ranking.level(roost[loser])
  }
}

test "every hen with a win sleeps ahead of every hen without one" (
  pairs: List<(Hen, Hen)>,
  seed: u16,
) {
  for results in [results_of(pairs), large_flock(seed)] {
    is_winless =
      lineup(Ranking(results), Hen.all).map(hen => results.encounters.all(it => it.winner != hen))
    expect is_winless == is_winless.sorted()
  }
}

test "only a circle in the coop puts a hen behind one she beat, or one who'd give way" (seed: u16) {
  society = unsettled_society(seed)
  flock = Hen.all[..11]  // Damson is in the pen.
  var pairs = List<(Hen, Hen)>()
  for hen in flock {
    for other in flock {
      gives_way = (society.stance(hen, other), society.stance(other, hen)) is (:challenges, :yields)
      if gives_way or society.results.has_beaten(hen, other) { pairs.push((hen, other)) }
    }
  }

  leads = fewest_wins(results_of(pairs))
  roost = tonight(society, flock)
  for place, hen in roost {
    expect roost[..place].all(warmer => not pairs.has((hen, warmer)) or leads.has((warmer, hen)))
  }
}
