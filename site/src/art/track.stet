// Draws the ground that the calf walks on, the posts along it, and the bottle at its end.
import browser
import ../rules/ground { Ground }
import ../rules/vector { Vector, at }
import ./camera { Camera, scatter }
import ./pen { Pen, points }
import ./savanna { draw_tuft }

// Distances are measured to the calf's middle, so the teat is a neck's length past the last post.
pub const teat = at(10.7, 0.88)

pub table colors(ground: Ground) -> (Literal, Literal, Literal) {
  :straw  => ("#ecc55f", "#cf9f3c", "#fbe9a6")
  :grass  => ("#9db85a", "#74963f", "#bccf78")
  :mud    => ("#8b6847", "#6a4b32", "#b2a08c")
  :stones => ("#b9ae9c", "#8f8575", "#dad2c2")
}

pub fn draw_track(pen: Pen, camera: Camera, ground: Ground) {
  (surface, shade, _) = colors(ground)
  draw_band(pen, camera, ground, surface, 0.075)
  draw_band(pen, camera, ground, shade, -0.2)
  for slot in camera.slots(0.07) { draw_litter(pen, ground, slot) }

  for meters in 0..=10 { draw_post(pen, meters) }

  draw_bottle(pen)
}

// Fills from a line that follows the ground's bumps down to the bottom of the picture.
fn draw_band(pen: Pen, camera: Camera, ground: Ground, color: Str, top: F64) {
  var edge = camera.slots(0.04).map(slot => {
    x = 0.04 * F64(slot)
    at(x, top + 0.6 * ground.height(x) + 0.006 * (9.0 * x).sin())
  })

  edge.extend([at(camera.right() + 0.2, camera.bottom()), at(camera.left - 0.2, camera.bottom())])
  pen.polygon(color, edge)
}

fn draw_litter(pen: Pen, ground: Ground, slot: Int) {
  (_, shade, highlight) = colors(ground)
  color = if scatter(slot, 20) < 0.5 { shade } else { highlight }
  (x, size) = (0.07 * (F64(slot) + scatter(slot, 21)), scatter(slot, 22))
  place = at(x, 0.07 - 0.42 * scatter(slot, 23))
  match ground {
    :straw => for turn in [-0.5, 0.3] {
      stalk = at(0.07, 0.0).turned(turn + size - 0.5)
      pen.line(color, 0.008, place - stalk, place + stalk)
    }
    :grass => draw_tuft(pen, color, place, 0.035 + 0.04 * size)
    :mud => if size > 0.5 {
      pen.oval(color, place - at(0.0, 0.02), 0.16 * size - 0.04, 0.012 * size)
    }
    :stones => {
      // Half of the stones lie just where the hooves will meet them.
      stone = if slot.floor_mod(2) == 0 { at(x, ground.height(x) - 0.03 * size) } else { place }
      pen.oval(shade, stone - at(0.0, 0.012), 0.03 + 0.05 * size, 0.02 + 0.022 * size)
      pen.oval(highlight, stone - at(0.005, 0.002), 0.022 + 0.045 * size, 0.012 + 0.018 * size)
    }
  }
}

fn draw_post(pen: Pen, meters: Int) {
  sign = at(F64(meters), -0.255)
  pen.line("#6b4a2e", 0.018, sign, sign - at(0.0, 0.12))
  pen.line("#fdf3e1", 0.09, sign - at(0.065, 0.0), sign + at(0.065, 0.0))
  pen.label("#3a2418", "{meters} m", sign, 0.06)
}

fn draw_bottle(pen: Pen) {
  foot = at(teat.x + 0.27, 0.05)
  pen.line("#6b4a2e", 0.045, foot, at(foot.x, 1.1))
  pen.placed(teat, () => {
    pen.taper("#d9705a", at(0.0, 0.0), 0.012, at(0.06, 0.0), 0.022)
    pen.line("#7fa3ab", 0.125, at(0.15, 0.0), at(0.37, 0.0))
    pen.line("#ffffff", 0.1, at(0.15, 0.0), at(0.33, 0.0))
    pen.polygon("#1f7a80", points([(0.06, -0.045), (0.1, -0.045), (0.1, 0.045), (0.06, 0.045)]))
    for x in [0.17, 0.21, 0.25] { pen.line("#9db7bd", 0.005, at(x, 0.045), at(x, 0.015)) }

    pen.line("#5b4030", 0.022, at(0.295, -0.062), at(0.295, 0.062))
  }, angle: 0.4)
}
