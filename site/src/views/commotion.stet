// What's drawn over the hens to show what they want, who has clashed, and who saw it.
import ../art/fixtures { Miniature }
import ../art/hen { Egg }
import ../art/placing { translation }
import ../play
import ../rules/bird { Bird }
import ../rules/diary { Meeting }
import ../rules/game { Game }
import ../rules/geometry { Point }
import ../rules/hens { Hen }
import ./actors { feet_of, head_of }

const minutes_shown = 30

// A meeting stays in the picture for a while, and then fades. `entry` is its place in the diary.
pub data Recent { key entry: Int, meeting: Meeting, opacity: F64 }

pub live clashes = recent_meetings(play.current)

fn recent_meetings(game: Game) -> List<Recent> {
  var recent = List<Recent>()
  for index, entry in game.diary {
    age = F64(game.minute - entry.minute) / F64(minutes_shown)
    if age < 1.0 and entry.happening is :met(meeting) {
      recent.push(Recent { entry: index, meeting, opacity: min(1.0, 3.0 - 3.0 * age) })
    }
  }

  recent
}

pub view Commotion() {
  for bird in actors.outdoors {
    <g class="follower" transform={translation(feet_of(bird))}><Wish bird={bird}/></g>
  }
  for it in @clashes {
    <g class="clash" opacity={it.opacity}><Clash meeting={it.meeting}/></g>
  }
}

// A thought bubble with the thing that she's waiting for, or the egg that she's off to lay.
view Wish(bird: Bird) {
  if bird.errand.purpose == :lay {
    <Bubble><g transform="scale(0.7)"><Egg hen={bird.hen}/></g></Bubble>
  } else if bird.errand.purpose == :wait
      and not bird.is_in_pen()
      and bird.needs().first() is some(need) {
    <Bubble><g transform="scale(0.75)"><Miniature kind={need.met_by}/></g></Bubble>
  }
}

view Bubble(children: view()) {
  <g transform="translate(0 -92)">
    <circle class="bubble" cy="21" r="3"/>
    <ellipse class="bubble" rx="20" ry="15"/>
    children()
  </g>
}

view Clash(meeting: Meeting) {
  for witness in meeting.encounter.witnesses key witness.name {
    eye = head_of(witness) else continue
    // She may have wandered behind a screen since she saw it.
    if play.current.bird(witness) is some(bird)
        and play.current.yard.is_in_sight(bird.at, meeting.at) {
      <path class="gaze" d="M {eye.x} {eye.y} L {meeting.at.x} {meeting.at.y - 40.0}"/>
    }
    <g class="witness" transform={translation(eye.along(meeting.at, 26))}>
      <path class="bubble" d="M -11 0 Q 0 -13 11 0 Q 0 13 -11 0"/>
      <circle r="3.5"/>
    </g>
  }
  if meeting.encounter.manner == :squabble {
    <Flurry at={meeting.at} loser={meeting.encounter.loser}/>
  }
}

view Flurry(at: Point, loser: Hen) {
  <g class="hen-{loser.name}" transform={translation(at)}>
    for x in [-48, -18, 14, 46] { <circle class="dust" cx={x} cy="-10" r="14"/> }
    for angle in [-75, -35, 10, 45, 80] {
      <g transform="translate(0 -35) rotate({angle})">
        <path class="feather" d="M 0 0 q -8 -10 0 -20 q 8 10 0 20 v 4"/>
      </g>
    }
  </g>
}
