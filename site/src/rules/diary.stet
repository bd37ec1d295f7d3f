// What the keeper writes down during a day.
import ./encounters { Encounter }
import ./geometry { Point }
import ./hens { Hen }

// What brought two hens together.
pub type Cause = food | bath | first_meeting | rematch

pub data Meeting { encounter: Encounter, cause: Cause, at: Point }

pub type Happening = met(Meeting) | laid(Hen) | arrived(Hen) | moved_in(Hen)

pub data Entry { minute: Int, happening: Happening }
