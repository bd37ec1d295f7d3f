import test_tabs { BoundingBox, BrowserTab, css, open_tab, role }
import ../helpers/results {
  fewest_wins, ladder, large_flock, results_of, tall_flock, two_ring_flock, usual_society,
}
import ../helpers/tabs { expect_apart, is_inside, numbers_in, open_dozen, saved_game }
import ../rules/encounters { Ledger }
import ../rules/ranking { Ranking }
import ../rules/society { Society }

with test_tabs

test "the chart has an arrow for each of the fifteen pairs, and draws their circle as a ring" {
  tab = open_tab("/")
  expect tab.count(css(".arrow")) == 15 and tab.count(css(".ring")) == 1
  expect tab.count(css(".arrow-circular")) == 3
  for label in ["Marigold over Pepper", "Pepper over Ruby", "Ruby over Marigold"] {
    expect tab.attribute(role(:img, label), "class") == "arrow arrow-circular"
  }

  expect tab.texts(css(".remarks li"))
    == ["A circle: Marigold beats Pepper, who beats Ruby, who beats Marigold."]
}

test "pointing at a hen picks out her five arrows" {
  tab = open_tab("/")
  tab.hover(css(".node", text: "Ruby"))
  expect tab.count(css(".lit")) == 5 and tab.count(css(".dimmed")) == 10
}

test "tabbing to a hen picks out her five arrows too" {
  tab = open_tab("/")
  tab.focus(css(".node", text: "Ruby"))
  expect tab.count(css(".lit")) == 5 and tab.count(css(".dimmed")) == 10
}

test "the pointer and the focus each pick out just the arrows of any hen, until they leave" {
  results = large_flock(0)
  tab = open_dozen(results)
  uses_keys = each(false, true)
  for hen in Hen.all {
    node = css(".node", text: hen.label)
    if uses_keys { tab.focus(node) } else { tab.hover(node) }
    hers = results.encounters.count(it => it.involves(hen))
    expect tab.count(css(".lit[aria-label*='{hen.label}']")) == hers
    expect tab.count(css(".dimmed")) == results.encounters.size - hers
  }

  if uses_keys { tab.focus("Help") } else { tab.hover("Help") }
  expect tab.count(css(".lit, .dimmed")) == 0
}

test "an arrow starts at its winner, and has its head at her loser" {
  tab = open_tab("/")
  for (winner, loser) in [("Pepper", "Ruby"), ("Duchess", "Button")] {
    path = numbers_in(tab, role(:img, "{winner} over {loser}"), "d")
    for (name, end) in [(winner, Point(path[0], path[1])), (loser, Point(path[8], path[9]))] {
      center = numbers_in(tab, css(".node", text: name), "transform")
      expect end.distance_to(Point(center[0], center[1])) < 23.0
    }
  }
}

test "twelve hens have all 66 arrows, and a ring for each tangle" {
  results = Society.settled(Hen.all).results
  tab = open_dozen(results)
  expect tab.count(css(".arrow")) == 66 and tab.count(css(".ring")) == 3
  expect_chart_of(results, tab)
  expect tab.texts(css(".remarks li")) == [
    "A circle: Duchess beats Hazel, who beats Cocoa, who beats Duchess.",
    "A circle: Marigold beats Pepper, who beats Ruby, who beats Marigold.",
    "A circle: Marigold beats Pepper, who beats Damson, who beats Marigold.",
    "A circle: Marigold beats Pearl, who beats Ruby, who beats Marigold.",
    "A circle: Juniper beats Button, who beats Olive, who beats Juniper.",
    "There are more circles than these, in the rings above.",
  ]
}

test "the circles that are spelled out are short, and leave out no ring" {
  expect open_dozen(two_ring_flock()).texts(css(".remarks li")) == [
    "A circle: Duchess beats Pepper, who beats Damson, who beats Duchess.",
    "A circle: Duchess beats Cocoa, who beats Damson, who beats Duchess.",
    "A circle: Marigold beats Pepper, who beats Damson, who beats Marigold.",
    "A circle: Pepper beats Damson, who beats Hazel, who beats Pepper.",
    "A circle: Juniper beats Button, who beats Olive, who beats Juniper.",
    "There are more circles than these, in the rings above.",
  ]
}

test "up to five circles are spelled out, and the page owns up to any more" {
  thirds = Hen.all[2..2 + each(0..=6)]
  pairs = thirds.flat_map(hen => [(Hen.marigold, hen), (hen, Hen.duchess)])
  tab = open_dozen(results_of(pairs + [(:duchess, :marigold)]))
  var expected =
    thirds.map(hen => "A circle: Duchess beats Marigold, who beats {hen.label}, who beats Duchess.")
  if thirds.size == 6 {
    expected[5] = "There are more circles than these, in the rings above."
  }

  expect tab.texts(css(".remarks .circle")) == expected
}

test "the charts of large flocks of many shapes are drawn in full" {
  set_time_limit(120s)
  results = large_flock(each(0..10))
  expect_chart_of(results, open_dozen(results))
}

test "the chart keeps up as a large flock sorts itself out" {
  tab = open_dozen(Ledger())
  expect_chart_of(Ledger(), tab)
  for _ in 0..3 {
    for label in ["To night", "Next morning"] { tab.click(label) }
    expect_chart_of(saved_game(tab).society.results, tab)
  }

  expect tab.count(css(".arrow")) > 50
}

// Reads the whole drawing back, and compares it with the results.
fn expect_chart_of(results: Ledger, tab: BrowserTab) {
  wins = fewest_wins(results)
  hens = Hen.all.filter(hen => results.encounters.any(it => it.winner == hen or it.loser == hen))
  expect tab.count(css(".node")) == hens.size
  places = Map.of(hens, hen => (hen, place_of(hen, tab)))
  [left, top, width, height] = numbers_in(tab, css("#chart"), "viewBox") else panic("no frame")
  expect places.all((_, at) => left < at.x < left + width and top < at.y < top + height)

  // Two hens share a ring exactly when each leads to the other, and no ring is empty.
  rings = List.filled_by(tab.count(css(".ring")), index => hens_in_ring(index, places, tab))
  expect rings.all(ring => ring.size >= 3)
  for one in hens {
    for other in hens {
      are_circled = wins.has((one, other)) and wins.has((other, one))
      expect rings.count(ring => ring.has(one) and ring.has(other)) == Int(are_circled)
    }
  }

  expect tab.count(css(".arrow")) == results.encounters.size
  for it in results.encounters {
    arrow = css(".arrow[aria-label='{it.winner.label} over {it.loser.label}']")
    path = numbers_in(tab, arrow, "d")
    expect Point(path[0], path[1]).distance_to(places[it.winner]) < 23.0
    for end in [Point(path[4], path[5]), Point(path[8], path[9])] {
      expect end.distance_to(places[it.loser]) < 23.0
    }

    is_on_a_circle = wins.has((it.loser, it.winner))
    expect (tab.attribute(arrow, "class") == "arrow arrow-circular") == is_on_a_circle
    expect is_on_a_circle or places[it.winner].y < places[it.loser].y
  }
}

fn place_of(hen: Hen, tab: BrowserTab) -> Point {
  numbers = numbers_in(tab, css(".node", text: hen.label), "transform")
  Point(numbers[0], numbers[1])
}

fn hens_in_ring(index: Int, places: Map<Hen, Point>, tab: BrowserTab) -> List<Hen> {
  ring = css(":nth-child({index + 1} of .ring)")
  center = Point(numbers_in(tab, ring, "cx")[0], numbers_in(tab, ring, "cy")[0])
  radius = numbers_in(tab, ring, "r")[0]
  places.keys().filter(hen => places[hen].distance_to(center) < radius)
}

test "all 66 arrows are whole and clear, on a tall chart and on one with two large rings" {
  results = each(tall_flock(), two_ring_flock())
  tab = open_dozen(results)
  places = Map.of(Hen.all, hen => (hen, place_of(hen, tab)))
  frame = numbers_in(tab, css("#chart"), "viewBox")
  expect tab.count(css(".arrow")) == 66
  strays = results.encounters.filter(it => {
    path = numbers_in(tab, css(".arrow[aria-label='{it.winner.label} over {it.loser.label}']"), "d")
    not is_whole_and_clear(
      path,
      frame,
      Hen.all.filter(hen => not it.involves(hen)).map(hen => places[hen]),
    )
  })

  expect strays.map(it => (it.winner, it.loser)) == []
}

test "every arrow is whole and clear, however the rings are stacked and whoever has met" {
  set_time_limit(120s)
  flocks = stacks_of_rings(Hen.all).map(upsets => ladder(Hen.all, upsets))
    + List.filled_by(300, seed => large_flock(seed))
    + [usual_society().results]
  expect flocks.count(results => not are_all_whole_and_clear(results)) == 0
}

test "so is every arrow of any other chart" (pairs: List<(Hen, Hen)>, seed: u16) {
  expect are_all_whole_and_clear(results_of(pairs)) and are_all_whole_and_clear(large_flock(seed))
}

// The upsets that cut a ladder into single hens and rings, in every way. A ring's last hen beats
// its first.
fn stacks_of_rings(hens: [Hen]) -> List<List<(Hen, Hen)>> {
  if hens.is_empty() { return [[]] }
  var stacks = stacks_of_rings(hens[1..])
  for size in 3..=hens.size {
    stacks += stacks_of_rings(hens[size..]).map(upsets => upsets + [(hens[size - 1], hens[0])])
  }

  stacks
}

fn are_all_whole_and_clear(results: Ledger) -> Bool {
  chart = lay_out(Ranking(results))
  frame = [-chart.width / 2.0, 0.0, chart.width, chart.height]
  chart.arrows.all(arrow => {
    path = path_of(arrow).words().list().filter_map(word => word.to_float())
    others = chart.nodes.filter(node => node != arrow.winner and node != arrow.loser)
    is_whole_and_clear(path, frame, others.map(node => node.at))
  })
}

// Walks along an arrow's path and its barbs. With their strokes, a picture and an arrow touch if
// they're under 21 apart.
fn is_whole_and_clear(path: [F64], frame: [F64], others: [Point]) -> Bool {
  [from, bend, to, left, tip, right] =
    path.chunks(2).map(it => Point(it[0], it[1])) else panic("that isn't an arrow")
  curve = List.filled_by(201, step => {
    share = F64(step) / 200.0
    (early, late) = (from + (bend - from) * share, bend + (to - bend) * share)
    early + (late - early) * share
  })

  (curve + [left, tip, right]).all(
    spot => 1.0 < spot.x - frame[0] < frame[2] - 1.0
      and 1.0 < spot.y - frame[1] < frame[3] - 1.0
      and others.all(other => spot.distance_to(other) > 21.0)
  )
}

test "all twelve hens of a tall chart are in view" { expect_all_in_view(tall_flock()) }

test "every hen is in view with her name readable, however tall or wide the chart" {
  set_time_limit(120s)
  tall = [
    ladder(Hen.all),
    results_of(rings_of(3) + [(:duchess, :ruby), (:ruby, :olive), (:olive, :hazel)]),
  ]
  wide = [3, 4, 11].map(count => results_of(Hen.all[1..=count].map(hen => (Hen.duchess, hen))))
  round = [3, 4, 6, 9, 10, 11, 12].map(size => results_of(rings_of(size)))
  expect_all_in_view(each(tall + wide + round + [0, 1, 2, 3].map(seed => large_flock(seed))))
}

// As many separate rings of this size as the flock can make.
fn rings_of(size: Int) -> List<(Hen, Hen)> {
  List.filled_by(12 / size * size, at => (Hen.all[at], Hen.all[at / size * size + (at + 1) % size]))
}

// At 1280 by 800, each picture and name is on the chart, in its panel and in the window. The names
// are at least 11 pixels in size, which makes a line 12 high, and none touches another.
fn expect_all_in_view(results: Ledger) {
  tab = open_dozen(results)
  tab.resize(1280, 800)
  (pictures, names) =
    (tab.bounding_boxes(css(".node .disc")), tab.bounding_boxes(css(".node text")))
  window = BoundingBox { x: 0, y: 0, width: 1280, height: 800 }
  for frame in [window, tab.bounding_box(css("#chart")), tab.bounding_box(role(:tabpanel))] {
    expect (pictures + names).all(box => is_inside(box, frame))
  }

  expect names.all(name => name.height >= 12.0)
  expect_apart(names)
}
