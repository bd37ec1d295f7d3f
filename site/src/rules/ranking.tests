import ./samples { results_of }

test "a ladder has a hen on each level, and no circle" {
  ranking = Ranking(results_of([(:ruby, :duchess), (:button, :ruby)]))
  expect ranking.tiers() == [[[:button]], [[:ruby]], [[:duchess]]]
  expect ranking.circles().is_empty()
}

test "the hens of a circle share a level" {
  ranking = Ranking(results_of([
    (:ruby, :marigold), (:pepper, :ruby), (:marigold, :pepper), (:olive, :ruby), (:pepper, :button),
  ]))
  expect ranking.tiers() == [[[:olive]], [[:marigold, :pepper, :ruby]], [[:button]]]
  expect ranking.circles() == [[:marigold, :pepper, :ruby]]
}

test "a circle of four is found though it has no circle of three in it" {
  ranking = Ranking(results_of([
    (:ruby, :pepper), (:pepper, :olive), (:olive, :duchess), (:duchess, :ruby),
  ]))
  expect ranking.circles() == [[:duchess, :ruby, :pepper, :olive]]
}

test "hens who are level only because they haven't met aren't grouped" {
  ranking = Ranking(results_of([(:duchess, :ruby), (:duchess, :olive)]))
  expect ranking.tiers() == [[[:duchess]], [[:ruby], [:olive]]]
}

expect Ranking(Ledger()).tiers().is_empty()

test "the tiers hold each hen once, and a winner is higher or in the loser's circle" (
  pairs: List<(Hen, Hen)>,
) {
  ranking = Ranking(results_of(pairs))
  tiers = ranking.tiers()
  rows = tiers.map(tier => tier.flat_map(group => group))
  for it in ranking.results.encounters {
    expect rows.sum(row => row.count(hen => it.involves(hen))) == 2
    if ranking.circle_through(it) is none {
      winner_row = rows.find_where(row => row.has(it.winner)) else panic("the winner is missing")
      expect rows[winner_row + 1..].any(row => row.has(it.loser))
    } else {
      expect tiers.any(tier => tier.any(group => group.has(it.winner) and group.has(it.loser)))
    }
  }
}
