// The nightly lineup on the roost, with each hen's egg below her, or the reason that there's none.
import ../art/coop
import ../art/hen { Egg, Figure, egg_outline }
import ../art/scenery
import ../play
import ../rules/bird { Bird }
import ../rules/geometry { Point }
import ../rules/roost
import ../words
import ./actors { translation }

// The roost is shorter when the picture has to hold the hutch too.
const full_length = 920.0
const length_beside_hutch = 760.0

// A "Hmph!" is high enough to clear a crown.
const grudge_height = 88.0

// With less room than this for each hen, a phone puts every other name on a second line.
const room_for_a_large_name = 140.0

// The roost slopes down from the warm end.
fn roost_height(x: F64) -> F64 { 355.0 + x * 0.06 }

fn seat(place: Int, spacing: F64) -> Point {
  x = 35.0 + (F64(place) + 0.5) * spacing
  Point(x, roost_height(x))
}

pub view Night() {
  live society = play.current.society
  live tonight = roost.tonight(@society, play.current.hens_in_run())
  live lineup = @tonight.hens
  live in_hutch = play.current.bird_in_pen()
  live length = if @in_hutch is none { full_length } else { length_beside_hutch }
  live spacing = @length / F64(@lineup.size)
  live scale = min(1.8, @spacing / 73.0)

  // An arrow arches up from its two ends, so if those are above the grudges, all of it is.
  live overhead = if play.current.quarrelers().is_empty() {
    Point(0, -72.0 * @scale)
  } else {
    Point(0, -grudge_height * @scale - 22.0)
  }

  <svg
    id="night"
    viewBox="0 0 {scenery.width} {scenery.height}"
    role="group"
    aria-label="The roost, from the warm end"
  >
    <coop.Interior/>
    <text class="headline" x="480" y="80">{words.night_headline(play.current)}</text>
    if not @tonight.arrows.is_empty() {
      <text class="caption" x="480" y="114">
        "The warm end goes to the winners. Arrows show where the order circles back."
      </text>
    }
    <path class="pole" d="M -10 {roost_height(-10) + 6.0} L 1010 {roost_height(1010) + 6.0}"/>
    for place, sleeper in @lineup key sleeper.name {
      bird = play.current.bird(sleeper) else continue
      is_named_low = place % 2 == 1 and @spacing < room_for_a_large_name
      <Sleeper bird={bird} at={seat(place, @spacing)} scale={@scale} is_named_low={is_named_low}/>
    }
    for index, arrow in @tonight.arrows key index {
      <Upset
        from={seat(arrow.from, @spacing) + @overhead}
        to={seat(arrow.to, @spacing) + @overhead}
        label={words.roost_arrow(@lineup[arrow.from], @lineup[arrow.to], @society.results)}
      />
    }
    if @in_hutch is some(bird) {
      <g class="hutch" role="group" aria-label="The hutch">
        <coop.Hutch/>
        <Sleeper bird={bird} at={coop.hutch_perch} scale={min(1.5, @scale)}/>
      </g>
    }
  </svg>
}

// A hen who has a quarrel in the flock sits up, glaring. A newcomer isn't of the flock yet, so she
// sleeps soundly, and has no nest.
view Sleeper(bird: Bird, at: Point, scale: F64, is_named_low: Bool = false) {
  live is_awake = bird.status != :newcomer and not play.current.is_at_peace(bird.hen)
  live font_size = min(10.0 + scale * 6.0, scale * 15.6)

  <g transform="{translation(at)} scale({-scale} {scale})">
    <Figure
      hen={bird.hen}
      pose={if @is_awake { :glaring } else { :asleep }}
      is_ruffled={bird.has_need(:calm)}
      patches={bird.patches}
      is_crowned={play.top_hen == bird.hen}
    />
  </g>
  <text class="name" class.low={is_named_low} x={at.x} y={at.y + 42.0} font-size={@font_size}>
    {bird.hen.label}
  </text>
  if @is_awake {
    <text class="grudge" x={at.x - 20.0 * scale} y={at.y - grudge_height * scale}>"Hmph!"</text>
  }
  if bird.status != :newcomer { <Nest bird={bird} x={at.x}/> }
}

view Nest(bird: Bird, x: F64) {
  <g class="nest" transform="translate({x} 518)">
    <ellipse class="bedding" cy="18" rx="30" ry="10"/>
    if play.current.basket().has(bird.hen) {
      <g transform="scale(1.45)"><Egg hen={bird.hen}/></g>
    } else {
      <path class="no-egg" transform="scale(1.45)" d={egg_outline}/>
      for line, complaint in words.why_no_egg(bird, play.current) key line {
        <text class="complaint" y={48 + line * 17}>{complaint.label}</text>
      }
    }
  </g>
}

view Upset(from: Point, to: Point, label: Str) {
  // A longer arrow arches higher, but stays under the caption.
  live top = max(100.0, to.y - min(130.0, 30.0 + (from.x - to.x) * 0.2))

  <path
    class="upset"
    role="img"
    aria-label={label}
    d="M {from.x - 18.0} {from.y} C {from.x - 18.0} {@top} {to.x} {@top} {to.x} {to.y} m -7 -12 l 7 12 l 10 -10"
  />
}
