// The names, cries and labels in the yard, which are laid out together so that none touches
// another. They don't glide as the hens do, since two might then cross on the way.
import ../art/placing { translation }
import ../play
import ../rules/diary { Meeting }
import ../rules/geometry { Point }
import ../word_layout { Placed, Word, Wording }
import ./actors { feet_of, head_of }
import ./commotion

// A phone is a window of up to 44rem. clock.css and night.css have the same width, since a media
// query can't use a variable, and phone.tests checks that all three agree.
fn is_window_narrow() -> Bool { Window.matches_media("(max-width: 44rem)") }

var is_phone = is_window_narrow()

task follow_window {
  loop {
    await Window.wait_for(["resize"])
    @is_phone = is_window_narrow()
  }
}

// Hens who are standing still have first pick, so that a passer-by doesn't jog their names.
live hens = actors.outdoors.sorted_by(it => not it.has_arrived()).map(it => (it.hen, feet_of(it)))
live cries = commotion.clashes.filter_map(it => cry_at(it.meeting, it.opacity))

live labels = play.current.yard.rivalries()
  .map(line => Word { wording: :too_close, home: line.from.halfway_to(line.to) + Point(0, 5) })

live placed = word_layout.lay_out(@hens, @cries + @labels, @is_phone)

fn cry_at(meeting: Meeting, opacity: F64) -> Word? {
  (wording, home) = match meeting.encounter.manner {
    :squabble => (Wording.squawk, meeting.at - Point(0, 92))
    :stare_down => (Wording.stare_down, meeting.at - Point(0, 80))
    :gave_way => (Wording.mine, (try head_of(meeting.encounter.winner)) - Point(0, 20))
  }

  Word { wording, home, opacity }
}

// These lie on the ground with their red lines, under the hens and the fixtures.
pub view Labels() {
  for index, it in @placed.filter(it => it.word.wording == :too_close) key index {
    <Lettering placed={it}/>
  }
}

pub view NamesAndCries() {
  <g class="names">
    for index, it in @placed.filter(it => it.word.wording != :too_close) key index {
      <Lettering placed={it}/>
    }
  </g>
}

view Lettering(placed: Placed) {
  live wording = placed.word.wording

  <text
    class.name={@wording is :name(_)}
    class.cry={@wording is :mine | :stare_down | :squawk}
    class.squawk={@wording == :squawk}
    class.rivalry-label={@wording == :too_close}
    transform={translation(placed.space.at)}
    font-size={placed.space.font_size}
    textLength={placed.space.length}
    lengthAdjust="spacingAndGlyphs"
    opacity={placed.word.opacity}
  >
    {@wording.spelling().text}
  </text>
}
