import ./rules/samples { large_flock, results_of }
import ./rules/society { Society }

test "every result has an arrow, which points down unless it's in a ring" (
  pairs: List<(Hen, Hen)>,
) {
  results = results_of(pairs)
  chart = lay_out(Ranking(results))
  expect chart.arrows.map(it => (it.winner.hen, it.loser.hen))
    == results.encounters.map(it => (it.winner, it.loser))
  for arrow in chart.arrows {
    shares_a_ring = chart.rings.any(ring => is_on(ring, arrow.winner) and is_on(ring, arrow.loser))
    expect shares_a_ring == (arrow.kind == :circular)
    expect shares_a_ring or arrow.winner.at.y < arrow.loser.at.y
  }
}

fn is_on(ring: Ring, node: Node) -> Bool {
  node.at.distance_to(ring.center).is_near(ring.radius, 0.01)
}

test "no hen overlaps another, or the chart's edge" (pairs: List<(Hen, Hen)>, seed: u16) {
  expect_no_overlap(lay_out(Ranking(results_of(pairs))))
  expect_no_overlap(lay_out(Ranking(large_flock(seed))))
}

fn expect_no_overlap(chart: Chart) {
  for count, node in chart.nodes {
    expect node.at.x.abs() + node_radius < chart.width / 2.0
    expect node_radius < node.at.y < chart.height - node_radius
    expect chart.nodes[..count].all(other => other.at.distance_to(node.at) > 2.0 * node_radius)
  }
}

test "no arrow of the first flock runs behind a hen" {
  chart = lay_out(Ranking(Society.settled(Hen.all[..6]).results))
  for arrow in chart.arrows {
    others =
      chart.nodes.filter(node => node != arrow.winner and node != arrow.loser).map(node => node.at)
    expect room_beside(arrow.winner.at, arrow.bend, arrow.loser.at, others) > node_radius
  }
}
