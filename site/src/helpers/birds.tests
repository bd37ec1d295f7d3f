// Helpers that make a Bird.
import ../rules/bird { Bird, Errand, full_bath, full_meal }
import ../rules/geometry { Point }
import ../rules/hens { Hen }

// She's fed and bathed, and stands here for a few minutes.
pub fn content_at(hen: Hen, at: Point) -> Bird {
  errand = Errand { purpose: :scratch, to: at, minutes: 9 }
  Bird { hen, at, errand, eaten: full_meal, bathed: full_bath }
}

pub fn standing(hen: Hen, at: Point) -> Bird {
  Bird { hen, at, errand: Errand { purpose: :wait, to: at, minutes: 9 } }
}
