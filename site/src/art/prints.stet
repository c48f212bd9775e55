// Draws hoofprints, for the track and for the strip.
import ../rules/sling { Load }
import ../rules/vector { Vector, at }
import ./pen { Pen }

// A step of its own is dark. One that the sling helped has the sling's color, and the more help it
// had the fainter it is.
fn ink(load: Load) -> Text {
  if load == 0 {
    "#4a2511"
  } else {
    "rgb(24 128 138 / {0.95 - 0.6 * F64(min(load, 1000)) / 1000.0})"
  }
}

// A cloven print, which points along +x and is about 1 long.
pub fn draw_print(pen: Pen, load: Load) {
  color = ink(load)
  for side in [-1.0, 1.0] {
    pen.taper(color, at(-0.28, 0.22 * side), 0.19, at(0.45, 0.13 * side), 0.06)
  }
}
