// What the keeper writes down during a day.
import json { Json }
import ./encounters { Encounter }
import ./geometry { Point }
import ./hens { Hen }

// What brought two hens together.
pub type Cause = jealousy | first_meeting | rematch

pub data Meeting { encounter: Encounter, cause: Cause, at: Point }

// A hen has left the pen once the gate is opened, whether she was a newcomer or resting.
pub type Happening = met(Meeting) | laid(Hen) | arrived(Hen) | left_pen(Hen) | put_in_pen(Hen)
pub Happening is Json { left_pen as "moved_in" }

pub fn Happening.subject(self) -> Hen {
  match self {
    :met(meeting) => meeting.encounter.winner
    :laid(hen) | :arrived(hen) | :left_pen(hen) | :put_in_pen(hen) => hen
  }
}

pub fn Happening.is_squabble(self) -> Bool {
  self is :met(meeting) and meeting.encounter.manner == :squabble
}

pub fn Happening.is_squabble_lost_by(self, hen: Hen) -> Bool {
  self is :met(meeting) and meeting.encounter.manner == :squabble and meeting.encounter.loser == hen
}

pub spec fn Happening.is_meeting_known_to(self, hen: Hen) -> Bool {
  self is :met(meeting)
    and (meeting.encounter.involves(hen) or meeting.encounter.witnesses.has(hen))
}

pub data Entry { minute: Int, happening: Happening }
