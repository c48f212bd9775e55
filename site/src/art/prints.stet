// Draws hoofprints, for the track and for the strip.
import browser
import math { pi }
import ../rules/sling { Load }
import ../rules/vector { Vector, at }
import ../rules/walk { Ending, Walk }
import ./pen { Pen }

// A step of its own is dark. One that the sling helped has the sling's color, and the more help it
// had the fainter it is.
fn ink(load: Load) -> Text {
  if load == 0 {
    "#4a2511"
  } else {
    "rgb(24 128 138 / {0.95 - 0.6 * F64(min(load, 1000)) / 1000.0})"
  }
}

// A cloven print, which points along +x and is about 1 long.
pub fn draw_print(pen: Pen, load: Load) {
  color = ink(load)
  for side in [-1.0, 1.0] {
    pen.taper(color, at(-0.28, 0.22 * side), 0.19, at(0.45, 0.13 * side), 0.06)
  }
}

// Draws a whole walk on a narrow canvas, with the start at the bottom and the bottle at the top.
pub fn draw_trail_upward(canvas: HTMLCanvasElement, walk: Walk) {
  pen = Pen.of(canvas) else return
  (middle, height) = (F64(canvas.client_width) / 2.0, F64(canvas.client_height))
  (start, meter) = (height - 6.0, (height - 12.0) / 10.0)
  for print in walk.prints {
    // The hind hooves land a little wider, so that they don't hide the prints of the fore.
    aside =
      (if print.leg.is_left { -1.0 } else { 1.0 }) * (if print.leg.is_fore { 3.2 } else { 8.6 })
    place = at(middle + aside, start - meter * print.x)
    pen.placed(place, () => draw_print(pen, print.load), angle: -pi / 2.0, scale: 6.8)
  }

  if walk.ending() == Ending.fell {
    place = at(middle, start - meter * F64(walk.distance()) / 100.0)
    for arm in [at(4.0, 4.0), at(4.0, -4.0)] { pen.line("#c2402a", 2.5, place - arm, place + arm) }
  }
}
