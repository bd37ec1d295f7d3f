// Puts a drawing where it belongs in a picture.
import ../rules/geometry { Point }

// The `transform` that moves a drawing from the origin to this point.
pub fn translation(to: Point) -> Text { "translate({to.x.round_to(1)} {to.y.round_to(1)})" }
