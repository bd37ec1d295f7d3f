// Helpers that make a Bird.
import ../rules/bird { Bird, Errand, Purpose, full_bath, full_meal }
import ../rules/geometry { Point }
import ../rules/hens { Hen }

// She has reached this spot, and stays for some minutes. She hasn't eaten or bathed today, unless
// she's content.
pub fn standing(
  hen: Hen,
  at: Point,
  purpose: Purpose = :scratch,
  minutes: Int = 9,
  fixture: Int? = none,
  is_content: Bool = false,
) -> Bird {
  bird = Bird { hen, at, errand: Errand { purpose, to: at, minutes, fixture } }
  if is_content { Bird { ..bird, eaten: full_meal, bathed: full_bath } } else { bird }
}
