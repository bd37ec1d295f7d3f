// Works out where each hen and arrow goes on the ranking chart. The chart is centered on x = 0.
import math { tau }
import ./rules/encounters { Ledger }
import ./rules/geometry { Point }
import ./rules/hens { Hen }
import ./rules/ranking { Group, Ranking }

pub const node_radius = 19.0

const least_width = 350.0
const room_for_names = 86.0
const row_gap = 26.0

// How far an arrow keeps from other hens, and from the edge.
const elbow_room = 5.0

pub data Node { key hen: Hen, at: Point, is_named_on_left: Bool }
pub data Ring { center: Point, radius: F64 }

// Twelve hens have 66 arrows, so those between distant hens are drawn faintly.
pub type ArrowKind = circular | close | distant

// It runs from one hen's rim to the other's, and `bend` is its control point.
pub data Curve { from: Point, bend: Point, to: Point }

pub data Arrow { winner: Node, loser: Node, curve: Curve, kind: ArrowKind }

pub data Chart {
  width: F64 = least_width,
  height: F64 = 0.0,
  nodes: List<Node> = [],
  rings: List<Ring> = [],
  arrows: List<Arrow> = [],
}

pub fn lay_out(ranking: Ranking) -> Chart {
  // Each result has its own arrow, the right way round, and there are no others.
  claim result.arrows.size == ranking.results.encounters.size
  claim every at, it in ranking.results.encounters {
    result.arrows[at].winner.hen == it.winner
      and result.arrows[at].loser.hen == it.loser
      and (result.arrows[at].kind == :circular) == (ranking.circle_through(it) is not none)
  }

  var chart = Chart {}
  for tier in ranking.tiers() {
    for row in rows_of(tier.map(group => clockwise(group, ranking.results))) { chart.add_row(row) }
  }

  var arrows = List<Arrow>()
  for it in ranking.results.encounters {
    (winner, loser) = (chart.node_of(it.winner), chart.node_of(it.loser))
    curve = chart.make_way(winner, loser)
    kind = kind_of(winner, loser, ranking.circle_through(it) is not none)
    arrows.push(Arrow { winner, loser, curve, kind })
  }

  Chart { ..chart, arrows }
}

// Each hen goes in ahead of the first that she has beaten, so a ring's arrows run clockwise.
//
// This isn't the roost's order, and needn't match it. A ring has no warm end to be won, and shows
// only real wins, with the hen in the pen among them. The roost also counts who would give way, and
// searches for its fewest arrows. Using that order here would redraw the chart of a saved game.
fn clockwise(group: Group, results: Ledger) -> Group {
  claim is_permutation(result, group)
  claim every at in 1..result.size { not results.has_beaten(result[at], result[at - 1]) }

  var ring = List<Hen>()
  for hen in group {
    ring.insert(ring.find_where(other => results.has_beaten(hen, other)) else ring.size, hen)
  }

  ring
}

fn Chart.node_of(self, hen: Hen) -> Node {
  @nodes.first_where(node => node.hen == hen) else panic("a hen with a result is on a tier")
}

fn ring_radius(group: Group) -> F64 {
  if group.size == 1 { 0.0 } else { 30.0 + F64(group.size) * 9.0 }
}

// There's room for the name on its left, and a ring has names of its own on that side.
fn gap_before(group: Group) -> F64 {
  room_for_names + (if group.size == 1 { 2.0 * node_radius } else { room_for_names })
}

fn width_of(row: [Group]) -> F64 {
  2.0 * (row.sum(ring_radius) + room_for_names) + row[1..].sum(gap_before)
}

// A wide chart shrinks to fit its panel, so no row may be wider than a ring of all the hens.
const widest = width_of([copy Hen.all])

fn rows_of(tier: [Group]) -> List<List<Group>> {
  var rows = List<List<Group>>()
  for group in tier {
    if edit rows.last() is some(row) and width_of(row + [group]) <= widest {
      row.push(group)
    } else {
      rows.push([group])
    }
  }

  rows
}

fn Chart.add_row(edit self, row: [Group]) {
  var half_height = 0.0
  for group in row {
    half_height = max(half_height, ring_radius(group) + node_radius + row_gap / 2.0)
  }

  var x = room_for_names - width_of(row) / 2.0
  for place, group in row {
    if place > 0 { x += gap_before(group) }
    @add_group(group, Point(x + ring_radius(group), @height + half_height))
    x += 2.0 * ring_radius(group)
  }

  @width = max(@width, width_of(row))
  @height += 2.0 * half_height
}

fn Chart.add_group(edit self, group: Group, center: Point) {
  radius = ring_radius(group)
  if group.size > 1 { @rings.push(Ring { center, radius }) }
  for place, hen in group {
    angle = tau * (F64(place) - 0.5) / F64(group.size)
    offset = Point(angle.sin(), -angle.cos()) * radius
    @nodes.push(Node { hen, at: center + offset, is_named_on_left: offset.x < -1.0 })
  }
}

fn kind_of(winner: Node, loser: Node, is_in_circle: Bool) -> ArrowKind {
  if is_in_circle { return :circular }
  if winner.at.distance_to(loser.at) > 120.0 { :distant } else { :close }
}

// Now and then a long arrow needs a wider chart. A test tries every arrow of every shape of chart.
fn Chart.make_way(edit self, winner: Node, loser: Node) -> Curve {
  if @curve_between(winner, loser) is some(curve) { return curve }
  @width = widest
  @curve_between(winner, loser) else panic("the widest chart has room for any arrow")
}

// An arrow that ran behind another hen would seem to come from her, and one that left the chart
// would seem to come from nowhere. This finds the gentlest even curve that does neither, or failing
// that, a lopsided one.
fn Chart.curve_between(self, winner: Node, loser: Node) -> Curve? {
  bystanders = @nodes.filter(it => it.hen != winner.hen and it.hen != loser.hen).map(it => it.at)
  ahead = loser.at - winner.at
  sideways = Point(-ahead.y, ahead.x) / winner.at.distance_to(loser.at)
  for share in [0.5, 0.4, 0.6, 0.3, 0.7, 0.2, 0.8, 0.1, 0.9] {
    for bow in 0..=440 by 10 {
      for side in [1, -1] {
        bend = winner.at + ahead * share + sideways * F64(bow * side)
        curve = Curve {
          from: winner.at.along(bend, node_radius + 2.0),
          bend,
          to: loser.at.along(bend, node_radius + 3.0),
        }

        if @has_room_for(curve, bystanders) { return curve }
      }
    }
  }

  none
}

// The spots that are tried are at most 6 apart, so the curve can't touch a hen in between.
fn Chart.has_room_for(self, curve: Curve, bystanders: [Point]) -> Bool {
  longer_arm = max(curve.from.distance_to(curve.bend), curve.bend.distance_to(curve.to))
  steps = (longer_arm / 3.0).ceil().to_int_clamped()
  every step in 0..=steps {
    spot = curve.spot_at(F64(step) / F64(steps))
    spot.x.abs() < @width / 2.0 - elbow_room
      and elbow_room < spot.y < @height - elbow_room
      and bystanders.all(it => spot.distance_to(it) > node_radius + elbow_room)
  }
}

fn Curve.spot_at(self, share: F64) -> Point {
  @from * (1.0 - share).powi(2) + @bend * (2.0 * share * (1.0 - share)) + @to * share.powi(2)
}
