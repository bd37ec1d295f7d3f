// The nightly lineup on the roost, with each hen's egg below her, or the reason that there's none.
import ../art/coop
import ../art/hen { Egg, Figure, egg_outline }
import ../art/placing { translation }
import ../art/scenery
import ../night_layout { Arch, Seat, Seating, caption_at, headline_at, roost_height }
import ../play
import ../rules/bird { Bird }
import ../rules/geometry { Point }
import ../rules/roost
import ../words

pub view Night() {
  live society = play.current.society
  live tonight = roost.tonight(@society, play.current.hens_in_run())
  live in_hutch = play.current.bird_in_pen()
  live seating = Seating(@tonight.hens.size, has_hutch: @in_hutch is not none)
  live has_grudges = not play.current.quarrelers().is_empty()

  <svg
    id="night"
    viewBox="0 0 {scenery.width} {scenery.height}"
    role="group"
    aria-label="The roost, from the warm end"
  >
    <coop.Interior/>
    <text class="headline" x={headline_at.x} y={headline_at.y}>
      {words.night_headline(play.current)}
    </text>
    if not @tonight.arrows.is_empty() {
      <text class="caption" x={caption_at.x} y={caption_at.y}>
        "The warm end goes to the winners. Arrows show where the order circles back."
      </text>
    }
    <Pole/>
    for place, sleeper in @tonight.hens key sleeper.name {
      bird = play.current.bird(sleeper) else continue
      <Sleeper bird={bird} seat={@seating.on_roost(place)}/>
    }
    for index, arrow in @tonight.arrows key index {
      (from, to) = (@tonight.hens[arrow.from], @tonight.hens[arrow.to])
      <Upset
        arch={@seating.arch_for(arrow, @has_grudges)}
        label={words.roost_arrow(from, to, @society.results)}
      />
    }
    if @in_hutch is some(bird) {
      <g class="hutch" role="group" aria-label="The hutch">
        <coop.Hutch/>
        <Sleeper bird={bird} seat={@seating.in_hutch()}/>
      </g>
    }
  </svg>
}

// It runs off both edges of the picture, just under the hens' feet.
view Pole() {
  <path class="pole" d="M -10 {roost_height(-10) + 6.0} L 1010 {roost_height(1010) + 6.0}"/>
}

// A hen who has a quarrel in the flock sits up, glaring. A newcomer isn't of the flock yet, so she
// sleeps soundly, and has no nest.
view Sleeper(bird: Bird, seat: Seat) {
  live is_of_flock = bird.status != :newcomer
  live is_awake = @is_of_flock and not play.current.is_at_peace(bird.hen)

  <g transform="{translation(seat.at)} scale({-seat.scale} {seat.scale})">
    <Figure
      hen={bird.hen}
      pose={if @is_awake { :glaring } else { :asleep }}
      is_ruffled={bird.has_need(:calm)}
      patches={bird.patches}
      is_crowned={play.top_hen == bird.hen}
    />
  </g>
  <text
    class="name"
    class.low={seat.is_named_low}
    x={seat.name_at().x}
    y={seat.name_at().y}
    font-size={seat.name_size()}
  >
    {bird.hen.label}
  </text>
  if @is_awake {
    <text class="grudge" x={seat.grudge_at().x} y={seat.grudge_at().y}>"Hmph!"</text>
  }
  if @is_of_flock { <Nest bird={bird} at={seat.nest_at()}/> }
}

view Nest(bird: Bird, at: Point) {
  <g class="nest" transform="translate({at.x} {at.y})">
    <ellipse class="bedding" cy="18" rx="30" ry="10"/>
    if play.current.basket().has(bird.hen) {
      <g transform="scale(1.45)"><Egg hen={bird.hen}/></g>
    } else {
      <path class="no-egg" transform="scale(1.45)" d={egg_outline}/>
      for line, complaint in words.why_no_egg(bird, play.current) key line {
        <text class="complaint" y={48 + line * 17}>{complaint.label}</text>
      }
    }
  </g>
}

// The arch, and then the barbs of its head.
view Upset(arch: Arch, label: Str) {
  Arch { from, to, top } = arch

  <path
    class="upset"
    role="img"
    aria-label={label}
    d="M {from.x} {from.y} C {from.x} {top} {to.x} {top} {to.x} {to.y} m -7 -12 l 7 12 l 10 -10"
  />
}
