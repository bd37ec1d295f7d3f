// The ranking chart, which has an arrow from each winner to the hen she beat.
import ../art/hen { Cameo }
import ../art/placing { translation }
import ../chart_layout { Arrow, Curve, Node, lay_out, node_radius }
import ../play
import ../reading
import ../rules/geometry { Point }
import ../rules/hens { Hen }
import ../words

pub view RankingChart() {
  var pointed_at: Hen? = none
  var focused: Hen? = none
  live picked = if @pointed_at is none { @focused } else { @pointed_at }
  live chart = lay_out(play.ranks)

  <svg
    id="chart"
    viewBox="{-@chart.width / 2.0} 0 {@chart.width} {@chart.height}"
    role="group"
    aria-label="Who has beaten whom"
  >
    for index, ring in @chart.rings key index {
      <circle
        class="ring"
        cx={ring.center.x}
        cy={ring.center.y}
        r={ring.radius + node_radius + 4.0}
      />
    }
    for index, arrow in @chart.arrows key index {
      is_hers = @picked == arrow.winner.hen or @picked == arrow.loser.hen
      <path
        class="arrow arrow-{arrow.kind.name}"
        class.lit={is_hers}
        class.dimmed={@picked is not none and not is_hers}
        d={path_of(arrow)}
        role="img"
        aria-label="{arrow.winner.hen.label} over {arrow.loser.hen.label}"
      />
    }
    for node in @chart.nodes {
      <g
        class="node"
        role="button"
        tabindex="0"
        on.click={reading.study(node.hen)}
        on.keydown.enter={reading.study(node.hen)}
        on.keydown.space.prevent={reading.study(node.hen)}
        transform={translation(node.at)}
        on.pointerenter={@pointed_at = node.hen}
        on.pointerleave={@pointed_at = none}
        on.focus={@focused = node.hen}
        on.blur={@focused = none}
      >
        <NamedCameo node={node}/>
      </g>
    }
  </svg>
  <p class="legend">
    "Each arrow points from a winner to the hen she beat. Point at or tab to a hen to pick out hers."
  </p>
  if play.top_hen is none and not @chart.nodes.is_empty() {
    <p class="legend">"Nobody wears the crown, since a circle is at the top."</p>
  }
  <Remarks/>
}

view NamedCameo(node: Node) {
  <g transform="scale({node_radius / 22.0})">
    <Cameo hen={node.hen} is_crowned={play.top_hen == node.hen}/>
  </g>
  <text class.on-left={node.is_named_on_left} x={if node.is_named_on_left { -24 } else { 24 }}>
    {node.hen.label}
  </text>
}

// A curve between the two hens' rims, and then the barbs of its head.
fn path_of(arrow: Arrow) -> Text {
  Curve { from, bend, to } = arrow.curve
  back = to.along(bend, 7) - to
  across = Point(-back.y, back.x) * 0.55
  (left, right) = (to + back + across, to + back - across)
  "M {from.x} {from.y} Q {bend.x} {bend.y} {to.x} {to.y} M {left.x} {left.y} L {to.x} {to.y} L {right.x} {right.y}"
}

// A tangled flock can have dozens of circles. The chart has all of their arrows.
const most_circles_listed = 5

view Remarks() {
  live circles = play.ranks.plainest_circles(most_circles_listed)
  live has_more = play.ranks.circles().size > @circles.size

  <ul class="remarks">
    for bird in play.current.birds {
      if not play.ranks.results.encounters.any(it => it.involves(bird.hen)) {
        <li>"{bird.hen.label} hasn't met anyone yet."</li>
      }
    }
    for index, circle in @circles key index {
      <li class="circle">{words.circle(circle)}</li>
    }
    if @has_more {
      <li class="circle">"There are more circles than these, in the rings above."</li>
    }
  </ul>
}
