// Works out where each hen and arrow goes on the ranking chart. The chart is centered on x = 0.
import math { tau }
import ./rules/geometry { Point }
import ./rules/hens { Hen }
import ./rules/ranking { Group, Ranking }
import ./rules/roost

pub const node_radius = 19.0

const least_width = 350.0
const room_for_names = 86.0
const row_gap = 26.0

pub data Node { key hen: Hen, at: Point, is_named_on_left: Bool }
pub data Ring { center: Point, radius: F64 }

// Twelve hens have 66 arrows, so those between distant hens are drawn faintly.
pub type ArrowKind = circular | close | distant

// `bend` is the control point of the arrow's curve.
pub data Arrow { winner: Node, loser: Node, bend: Point, kind: ArrowKind }

pub data Chart {
  width: F64 = least_width,
  height: F64 = 0.0,
  nodes: List<Node> = [],
  rings: List<Ring> = [],
  arrows: List<Arrow> = [],
}

pub fn lay_out(ranking: Ranking) -> Chart {
  // Each result has its own arrow, the right way round, and there are no others.
  claim result.arrows.size == ranking.results.encounters.size
  claim every at, it in ranking.results.encounters {
    result.arrows[at].winner.hen == it.winner
      and result.arrows[at].loser.hen == it.loser
      and (result.arrows[at].kind == :circular) == (ranking.circle_through(it) is not none)
  }

  var chart = Chart {}

  // Roosting order goes from winner to loser, so a ring's arrows run clockwise.
  for tier in ranking.tiers() {
    for row in rows_of(tier.map(group => roost.lineup(ranking, group))) { chart.add_row(row) }
  }

  arrows = ranking.results.encounters.map(it => {
    (winner, loser) = (chart.node_of(it.winner), chart.node_of(it.loser))
    bystanders = chart.nodes.filter(node => not it.involves(node.hen)).map(node => node.at)
    Arrow {
      winner,
      loser,
      bend: bend_around(bystanders, winner.at, loser.at),
      kind: kind_of(winner, loser, ranking.circle_through(it) is not none),
    }
  })

  Chart { ..chart, arrows }
}

fn Chart.node_of(self, hen: Hen) -> Node {
  @nodes.first_where(node => node.hen == hen) else panic("a hen with a result is on a tier")
}

fn ring_radius(group: Group) -> F64 {
  if group.size == 1 { 0.0 } else { 30.0 + F64(group.size) * 9.0 }
}

// There's room for the name on its left, and a ring has names of its own on that side.
fn gap_before(group: Group) -> F64 {
  room_for_names + (if group.size == 1 { 2.0 * node_radius } else { room_for_names })
}

fn width_of(row: [Group]) -> F64 {
  2.0 * (row.sum(ring_radius) + room_for_names) + row[1..].sum(gap_before)
}

// A wide chart shrinks to fit its panel, so no row may be wider than a ring of all the hens.
const widest = width_of([copy Hen.all])

fn rows_of(tier: [Group]) -> List<List<Group>> {
  var rows = List<List<Group>>()
  for group in tier {
    if edit rows.last() is some(row) and width_of(row + [group]) <= widest {
      row.push(group)
    } else {
      rows.push([group])
    }
  }

  rows
}

fn Chart.add_row(edit self, row: [Group]) {
  var half_height = 0.0
  for group in row {
    half_height = max(half_height, ring_radius(group) + node_radius + row_gap / 2.0)
  }

  var x = room_for_names - width_of(row) / 2.0
  for place, group in row {
    if place > 0 { x += gap_before(group) }
    @add_group(group, Point(x + ring_radius(group), @height + half_height))
    x += 2.0 * ring_radius(group)
  }

  @width = max(@width, width_of(row))
  @height += 2.0 * half_height
}

fn Chart.add_group(edit self, group: Group, center: Point) {
  radius = ring_radius(group)
  if group.size > 1 { @rings.push(Ring { center, radius }) }
  for place, hen in group {
    angle = tau * (F64(place) - 0.5) / F64(group.size)
    offset = Point(angle.sin(), -angle.cos()) * radius
    @nodes.push(Node { hen, at: center + offset, is_named_on_left: offset.x < -1.0 })
  }
}

fn kind_of(winner: Node, loser: Node, is_in_circle: Bool) -> ArrowKind {
  if is_in_circle { return :circular }
  if winner.at.distance_to(loser.at) > 120.0 { :distant } else { :close }
}

// An arrow that ran behind another hen would seem to come from her. This finds the gentlest curve
// that clears them all, or else the one that comes closest to it.
fn bend_around(bystanders: [Point], from: Point, to: Point) -> Point {
  sideways = Point(from.y - to.y, to.x - from.x) / from.distance_to(to)
  var best = from.halfway_to(to), best_room = 0.0
  for bow in 0..=300 by 20 {
    for side in [1, -1] {
      bend = from.halfway_to(to) + sideways * F64(bow * side)
      room = room_beside(from, bend, to, bystanders)
      if room > node_radius + 5.0 { return bend }
      if room > best_room { (best, best_room) = (bend, room) }
    }
  }

  best
}

// How near a curve comes to any of the points.
fn room_beside(from: Point, bend: Point, to: Point, points: [Point]) -> F64 {
  var room = F64.infinity()
  for step in 1..24 {
    share = F64(step) / 24.0
    spot = from * (1.0 - share).powi(2) + bend * (2.0 * share * (1.0 - share)) + to * share.powi(2)
    for point in points { room = min(room, spot.distance_to(point)) }
  }

  room
}
