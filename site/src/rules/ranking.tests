import ../helpers/results { fewest_wins, large_flock, results_of }

test "a ladder has a hen on each level, and no circle" {
  ranking = Ranking(results_of([(:ruby, :duchess), (:button, :ruby)]))
  expect ranking.tiers() == [[[:button]], [[:ruby]], [[:duchess]]]
  expect ranking.circles().is_empty()
}

test "the hens of a circle share a level" {
  ranking = Ranking(results_of([
    (:ruby, :marigold), (:pepper, :ruby), (:marigold, :pepper), (:olive, :ruby), (:pepper, :button),
  ]))
  expect ranking.tiers() == [[[:olive]], [[:marigold, :pepper, :ruby]], [[:button]]]
  expect ranking.circles() == [[:marigold, :pepper, :ruby]]
}

test "a circle of four is found though it has no circle of three in it" {
  ranking = Ranking(results_of([
    (:ruby, :pepper), (:pepper, :olive), (:olive, :duchess), (:duchess, :ruby),
  ]))
  expect ranking.circles() == [[:duchess, :ruby, :pepper, :olive]]
}

test "hens who are level only because they haven't met aren't grouped" {
  ranking = Ranking(results_of([(:duchess, :ruby), (:duchess, :olive)]))
  expect ranking.tiers() == [[[:duchess]], [[:ruby], [:olive]]]
}

expect Ranking(Ledger()).tiers().is_empty()

test "the tiers hold each hen once, and a winner is higher or in the loser's circle" (
  pairs: List<(Hen, Hen)>,
) {
  ranking = Ranking(results_of(pairs))
  tiers = ranking.tiers()
  rows = tiers.map(tier => tier.flat_map(group => group))
  for it in ranking.results.encounters {
    expect rows.sum(row => row.count(hen => it.involves(hen))) == 2
    if ranking.circle_through(it) is none {
      winner_row = rows.find_where(row => row.has(it.winner)) else panic("the winner is missing")
      expect rows[winner_row + 1..].any(row => row.has(it.loser))
    } else {
      expect tiers.any(tier => tier.any(group => group.has(it.winner) and group.has(it.loser)))
    }
  }
}

test "two circles are both listed, and kept apart" {
  ranking = Ranking(results_of([
    (:olive, :juniper), (:juniper, :button), (:button, :olive),
    (:ruby, :marigold), (:pepper, :ruby), (:marigold, :pepper),
  ]))
  expect ranking.circles() == [[:marigold, :pepper, :ruby], [:juniper, :button, :olive]]
  expect ranking.tiers() == [[[:marigold, :pepper, :ruby], [:juniper, :button, :olive]]]
}

test "a large flock's circles are the shortest through each result, each listed once" (seed: u16) {
  results = large_flock(seed)
  wins = fewest_wins(results)
  circles = Ranking(results).circles()
  expect Set.of(circles).size == circles.size
  expect circles.all(circle => circle[1..].all(hen => Int(circle[0]) < Int(hen)))
  for it in results.encounters {
    through_it = circles.filter(circle => {
      any at, hen in circle {
        hen == it.winner and circle[(at + 1) % circle.size] == it.loser
      }
    })

    expect through_it.map(circle => circle.size - 1).min() == wins.get((it.loser, it.winner))
  }
}

test "a large flock's groups are just the hens who lead to each other" (seed: u16) {
  results = large_flock(seed)
  wins = fewest_wins(results)
  tiers = Ranking(results).tiers()
  for hen in Hen.all.filter(hen => results.encounters.any(it => it.involves(hen))) {
    hers = Hen.all.filter(it => it == hen or (wins.has((hen, it)) and wins.has((it, hen))))
    expect tiers.flat_map(tier => tier.filter(group => group.has(hen))) == [hers]
  }

  // Nobody leads to a hen on a higher row.
  rows = tiers.map(tier => tier.flat_map(group => group))
  for count, row in rows {
    for higher in rows[..count].flat_map(it => it) {
      expect row.all(hen => not wins.has((hen, higher)))
    }
  }
}

test "the five circles to spell out are each ring's shortest, and then the shortest of the rest" (
  seed: u16,
) {
  results = large_flock(seed)
  wins = fewest_wins(results)
  found = Ranking(results).circles()
  var chosen = List<Int>()
  for wants_new_ring in [true, false] {
    for size in 3..=12 {
      for at, circle in found {
        is_new_ring = chosen.all(
          it => not wins.has((circle[0], found[it][0])) or not wins.has((found[it][0], circle[0]))
        )
        is_wanted = if wants_new_ring { is_new_ring } else { not chosen.has(at) }
        if circle.size == size and is_wanted and chosen.size < 5 { chosen.push(at) }
      }
    }
  }

  expect Ranking(results).plainest_circles(5)
    == chosen.sorted_by(at => (found[at].size, at)).map(at => found[at])
}

test "a ring's only circle is spelled out however long it is, and comes last" {
  long = [(Hen.duchess, Hen.marigold), (:marigold, :pepper), (:pepper, :ruby), (:ruby, :duchess)]
  short = Hen.all[6..].flat_map(hen => [(Hen.button, hen), (hen, Hen.juniper)])
  ranking = Ranking(results_of(long + short + [(:juniper, :button)]))
  expect ranking.plainest_circles(5).map(circle => circle[2])
    == [:olive, :cocoa, :pearl, :hazel, :pepper]
}

fn top_of(pairs: [(Hen, Hen)]) -> Hen? { Ranking(results_of(pairs)).top_hen() }

expect top_of([]) is none

test "the top hen is the one whose wins lead furthest, and not the one with the most" {
  expect top_of([
    (:duchess, :juniper), (:duchess, :button), (:olive, :ruby), (:ruby, :pepper), (:pepper, :cocoa),
  ]) == :olive
}

test "of strangers who share the top row, the top hen came first, whoever won first" {
  pairs = [(Hen.cocoa, Hen.duchess), (:ruby, :duchess), (:olive, :duchess)]
  expect top_of(pairs) == :ruby and top_of(pairs.reversed()) == :ruby
}

const ring: List<(Hen, Hen)> = [(:marigold, :pepper), (:pepper, :ruby), (:ruby, :marigold)]

test "a circle at the top has no top hen, until it's broken or a hen rises above it" {
  expect top_of(ring) is none and top_of(ring + [(:ruby, :duchess), (:olive, :button)]) is none
  expect top_of(ring + [(:ruby, :pepper)]) == :ruby
  expect top_of(ring + [(:olive, :pepper)]) == :olive
}

test "a hen who shares the top row with a circle is the top hen only if she came first" {
  expect top_of(ring + [(:duchess, :juniper), (:duchess, :button)]) == :duchess
  expect top_of(ring + [(:olive, :juniper), (:olive, :button)]) is none
}

test "the top hen is the slow model's, and is first on the top tier" (
  pairs: List<(Hen, Hen)>,
  seed: u16,
) {
  for results in [results_of(pairs), large_flock(seed)] {
    wins = fewest_wins(results)
    var first: Hen? = none, furthest = 0
    for hen in Hen.all {
      reach = Hen.all.count(other => other != hen and wins.has((hen, other)))
      if reach > furthest { (first, furthest) = (hen, reach) }
    }

    ranking = Ranking(results)
    is_circled = first is some(hen) and wins.has((hen, hen))
    expect ranking.top_hen() == if is_circled { none } else { first }
    if ranking.top_hen() is some(hen) { expect ranking.tiers()[0][0] == [hen] }
  }
}
