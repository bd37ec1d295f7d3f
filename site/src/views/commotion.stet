// What's drawn over the hens to show what they want, who has clashed, and who saw it.
import ../art/fixtures { Miniature }
import ../art/hen { Egg }
import ../name_layout
import ../play
import ../rules/bird { Bird }
import ../rules/diary { Meeting }
import ../rules/geometry { Point }
import ../rules/hens { Hen }
import ./actors { feet_of, translation }

const minutes_shown = 30

pub view Commotion() {
  for bird in actors.outdoors {
    <g class="follower" transform={translation(feet_of(bird))}><Wish bird={bird}/></g>
  }
  <Names/>
  for index, entry in play.current.diary key index {
    age = F64(play.current.minute - entry.minute) / F64(minutes_shown)
    if age < 1.0 and entry.happening is :met(meeting) {
      <g class="clash" opacity={min(1.0, 3.0 - 3.0 * age)}><Clash meeting={meeting}/></g>
    }
  }
}

// The yard is drawn small on a phone, so its names are larger.
fn size_for_names() -> F64 {
  if Window.matches_media("(max-width: 44rem)") { 21.0 } else { 13.0 }
}

// Names don't glide as the hens do, since two might then cross on the way.
view Names() {
  var font_size = size_for_names()

  // Hens who are standing still have first pick, so that a passer-by doesn't jog their names.
  live hens = actors.outdoors.sorted_by(it => not it.has_arrived()).map(it => (it.hen, feet_of(it)))
  live names = name_layout.lay_out(@hens, @font_size)

  task follow_window {
    loop {
      await Window.wait_for(["resize"])
      @font_size = size_for_names()
    }
  }

  <g class="names" font-size={@font_size}>
    for name in @names {
      <text
        class="name"
        transform={translation(name.at)}
        textLength={name.length}
        lengthAdjust="spacingAndGlyphs"
      >
        {name.hen.label}
      </text>
    }
  </g>
}

// A thought bubble with the thing that she's waiting for, or the egg that she's off to lay.
view Wish(bird: Bird) {
  if bird.errand.purpose == :lay {
    <Bubble><g transform="scale(0.7)"><Egg hen={bird.hen}/></g></Bubble>
  } else if bird.errand.purpose == :wait
      and not bird.is_in_pen()
      and bird.needs().first() is some(need) {
    <Bubble><g transform="scale(0.75)"><Miniature kind={need.met_by}/></g></Bubble>
  }
}

view Bubble(children: view()) {
  <g transform="translate(0 -92)">
    <circle class="bubble" cy="21" r="3"/>
    <ellipse class="bubble" rx="20" ry="15"/>
    children()
  </g>
}

fn head_of(hen: Hen) -> Point? {
  bird = try play.current.bird(hen)
  feet_of(bird) + Point(if bird.faces_left { -22 } else { 22 }, -55)
}

view Clash(meeting: Meeting) {
  for witness in meeting.encounter.witnesses key witness.name {
    eye = head_of(witness) else continue
    // She may have wandered behind a screen since she saw it.
    if play.current.bird(witness) is some(bird)
        and play.current.yard.is_in_sight(bird.at, meeting.at) {
      <path class="gaze" d="M {eye.x} {eye.y} L {meeting.at.x} {meeting.at.y - 40.0}"/>
    }
    <g class="witness" transform={translation(eye.along(meeting.at, 26))}>
      <path class="bubble" d="M -11 0 Q 0 -13 11 0 Q 0 13 -11 0"/>
      <circle r="3.5"/>
    </g>
  }
  match meeting.encounter.manner {
    :squabble => <Flurry at={meeting.at} loser={meeting.encounter.loser}/>
    :stare_down => <text class="cry stare" x={meeting.at.x} y={meeting.at.y - 80.0}>
      "stare-down"
    </text>
    :gave_way => if head_of(meeting.encounter.winner) is some(head) {
      <text class="cry" x={head.x} y={head.y - 20.0}>"Mine!"</text>
    }
  }
}

view Flurry(at: Point, loser: Hen) {
  <g class="hen-{loser.name}" transform={translation(at)}>
    for x in [-48, -18, 14, 46] { <circle class="dust" cx={x} cy="-10" r="14"/> }
    for angle in [-75, -35, 10, 45, 80] {
      <g transform="translate(0 -35) rotate({angle})">
        <path class="feather" d="M 0 0 q -8 -10 0 -20 q 8 10 0 20 v 4"/>
      </g>
    }
    <text class="cry squawk" y="-92">"SQUAWK!"</text>
  </g>
}
