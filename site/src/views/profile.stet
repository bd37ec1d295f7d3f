// One hen's page of the notebook: how her day is going, and what she makes of each of the others.
import icons { Icon }
import ../art/hen { Egg, Figure, Portrait }
import ../play
import ../reading
import ../rules/bird { Bird, full_bath, full_meal }
import ../rules/hens { Hen }
import ../rules/memory { Stance }
import ../words

pub view Profile(bird: Bird) {
  live is_top = play.top_hen == bird.hen

  <button class="ghost small" on.click={reading.turn_to(:hens)}>
    <Icon name={icons.arrow_left}/>"All hens"
  </button>
  <header class="profile">
    <svg viewBox="-46 -80 106 84" aria-hidden="true">
      <Figure
        hen={bird.hen}
        is_ruffled={bird.has_need(:calm)}
        patches={bird.patches}
        is_crowned={@is_top}
      />
      <g transform="translate(44 -11) scale(0.7)"><Egg hen={bird.hen}/></g>
    </svg>
    <div>
      <div class="row">
        <h2>{bird.hen.label}</h2>
        if @is_top { <span class="badge warning">"Top hen"</span> }
      </div>
      <p>"{bird.hen.breed}. {words.fighting_style(bird.hen.style)}"</p>
    </div>
  </header>
  if bird.status == :newcomer {
    <p>"She has all she needs in the pen, but won't lay there."</p>
  } else {
    <div class="needs">
      <label>"Fed" <progress max={full_meal} value={bird.eaten}></progress></label>
      <label>"Bathed" <progress max={full_bath} value={bird.bathed}></progress></label>
      <p class.ruffled={bird.has_need(:calm)}>
        if bird.has_need(:calm) { "Needs {bird.ruffle} min on a perch" } else { "Feathers smooth" }
      </p>
    </div>
  }
  <p class="patches">
    <span>{words.patches(bird.patches)}</span>
    if bird.is_sore() { <span class="badge danger">"sore"</span> }
  </p>
  if bird.status == :resting {
    <p class="pen">"She's in the pen, and won't eat, bathe, preen or lay until she's back."</p>
  } else if bird.status != :newcomer {
    <PenButton hen={bird.hen}/>
  }
  if not play.current.is_night() and not play.current.yard.all_of(:screen).is_empty() {
    <p class="hint">"The shade in the yard is what screens hide from her."</p>
  }
  <Opinions hen={bird.hen} stance={:challenges} heading="She challenges"/>
  <Opinions hen={bird.hen} stance={:yields} heading="She yields to"/>
}

view PenButton(hen: Hen) {
  live obstacle = play.current.obstacle_to_pen()

  <p class="pen">
    <button class="small" disabled={@obstacle is not none} on.click={play.put_in_pen(hen)}>
      "Put her in the pen"
    </button>
    if @obstacle is some(obstacle) { <span>{words.why_no_pen(obstacle)}</span> }
  </p>
}

view Opinions(hen: Hen, stance: Stance, heading: Str) {
  live society = play.current.society
  live everyone = play.current.birds.map(bird => bird.hen)
  live others = @everyone.filter(other => other != hen and @society.stance(hen, other) == stance)

  <h3>
    {heading} if @others.is_empty() { " nobody" }
  </h3>
  <ul class="opinions stance-{stance.name}">
    for other in @others key other.name {
      <li>
        <Portrait hen={other}/>
        <div>
          <strong>{other.label}</strong>
          if @society.are_at_odds(hen, other) { <span class="badge danger">"at odds"</span> }
          <small>{words.reason(@society.opinion(hen, other))}</small>
        </div>
      </li>
    }
  </ul>
}
