// Today's eggs, with an empty place for each hen who hasn't laid.
import ../art/hen { Egg, egg_outline }
import ../play

pub view Basket() {
  live eggs = play.current.basket()
  live places = play.current.flock().size

  <section class="basket" class.full={@eggs.size == @places} aria-label="Today's basket">
    <svg viewBox="-125 -62 250 102" role="group" aria-label="Eggs">
      <ellipse rx="112" ry="15" cy="-6" fill="#e9cd7a" stroke="#96683c" stroke-width="5"/>
      for place in reverse 0..@places {
        <g transform={spot_in_basket(place)}>
          if @eggs.get(place) is some(layer) {
            name = "{layer.label}'s {layer.egg} egg"
            <g class="egg" role="img" aria-label={name} data-tip={name}><Egg hen={layer}/></g>
          } else {
            <path class="missing" d={egg_outline}/>
          }
        </g>
      }
      <path class="wicker" d="M -114 -5 Q 0 16 114 -5 L 98 29 Q 0 46 -98 29 z"/>
      <path class="weave" d="M -105 8 Q 0 27 105 8 M -92 21 Q 0 37 98 20"/>
      <path class="rim" d="M -114 -5 Q 0 16 114 -5"/>
    </svg>
    <p><strong>"{@eggs.size} of {@places}"</strong>" eggs today"</p>
  </section>
}

const eggs_in_a_row = 6

// The second row of eggs is heaped behind the first.
fn spot_in_basket(place: Int) -> Text {
  (row, column) = (place / eggs_in_a_row, place % eggs_in_a_row)
  "translate({column * 31 - 81 + row * 11} {-12 - row * 19}) rotate({column * 7 - 17})"
}
