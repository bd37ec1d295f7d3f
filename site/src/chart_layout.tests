import ./helpers/results { large_flock, results_of, tangled_flock, usual_society }

test "every result has an arrow, which points down unless it's in a ring" (
  pairs: List<(Hen, Hen)>,
) {
  results = results_of(pairs)
  chart = lay_out(Ranking(results))
  expect chart.arrows.map(it => (it.winner.hen, it.loser.hen))
    == results.encounters.map(it => (it.winner, it.loser))
  for arrow in chart.arrows {
    shares_a_ring = chart.rings.any(ring => is_on(ring, arrow.winner) and is_on(ring, arrow.loser))
    expect shares_a_ring == (arrow.kind == :circular)
    expect shares_a_ring or arrow.winner.at.y < arrow.loser.at.y
  }
}

fn is_on(ring: Ring, node: Node) -> Bool {
  node.at.distance_to(ring.center).is_near(ring.radius, 0.01)
}

test "no hen overlaps another, or the chart's edge" (pairs: List<(Hen, Hen)>, seed: u16) {
  expect_no_overlap(lay_out(Ranking(results_of(pairs))))
  expect_no_overlap(lay_out(Ranking(large_flock(seed))))
}

fn expect_no_overlap(chart: Chart) {
  for count, node in chart.nodes {
    expect node.at.x.abs() + node_radius < chart.width / 2.0
    expect node_radius < node.at.y < chart.height - node_radius
    expect chart.nodes[..count].all(other => other.at.distance_to(node.at) > 2.0 * node_radius)
  }
}

// How many hens are in each group of each row.
type Shape = List<List<Int>>

// Every way to lay out up to this many hens. No ring has just two.
fn shapes(hens: Int) -> List<Shape> {
  var found: List<Shape> = [[]]
  for size in 1..=hens {
    if size == 2 { continue }
    for above in shapes(hens - size) {
      found.push(above + [[size]])
      row = above.last() else continue
      if rows_of((row + [size]).map(count => Hen.all[..count])).size == 1 {
        found.push(above[..above.size - 1] + [row + [size]])
      }
    }
  }

  found
}

fn chart_shaped(shape: Shape) -> Chart {
  var chart = Chart {}, waiting: List<Hen> = Hen.all
  for row in shape {
    chart.add_row(row.map(size => List.filled_by(size, _ => waiting.remove(0))))
  }

  chart
}

test "every shape of chart has room for every arrow that it could have" {
  set_time_limit(120s)
  for shape in shapes(Hen.all.size) {
    chart = Chart { ..chart_shaped(shape), width: widest }
    expect_no_overlap(chart)
    for winner in chart.nodes {
      for loser in chart.nodes {
        shares_a_ring = chart.rings.any(ring => is_on(ring, winner) and is_on(ring, loser))
        if winner.at.y < loser.at.y or (shares_a_ring and winner != loser) {
          expect chart.curve_between(winner, loser) is not none
        }
      }
    }
  }
}

test "the first flock's chart, which has room to spare, isn't widened" {
  expect lay_out(Ranking(usual_society().results)).width == least_width
}

// Were this order to change, a saved game would open with another chart.
test "round a ring, each hen goes ahead of the first that she has beaten" {
  expect lay_out(Ranking(tangled_flock())).nodes[..8].map(node => node.hen)
    == [:damson, :duchess, :hazel, :cocoa, :pearl, :ruby, :marigold, :pepper]
}
