// Draws everything behind the track. The sun rises as the calf's hour goes by.
import browser
import ../rules/vector { Vector, at }
import ./camera { Camera, scatter }
import ./pen { Pen, points }

const horizon = 0.5

// A color as it is at dawn, and as it is an hour later.
data Tint { dawn: Int, morning: Int }

const high_sky = Tint { dawn: 0x8f8fc4, morning: 0x74b6dc }
const middle_sky = Tint { dawn: 0xf2b5a8, morning: 0xbfe0e8 }
const low_sky = Tint { dawn: 0xffe0a6, morning: 0xf9f1d2 }
const mountain = Tint { dawn: 0xc9a0b4, morning: 0xa3bccd }
const hills = Tint { dawn: 0xcfa397, morning: 0xa9bda6 }
const far_plain = Tint { dawn: 0xf0d3a0, morning: 0xeadfae }
const near_plain = Tint { dawn: 0xe6cb8e, morning: 0xdcd290 }
const far_trees = Tint { dawn: 0xb08c84, morning: 0x8fa383 }
const near_trees = Tint { dawn: 0x7d6a5c, morning: 0x647f52 }

fn Tint.color(self, daylight: F64) -> Text {
  channels = [16, 8, 0].map(shift => {
    (from, to) = (F64((@dawn >> shift) & 255), F64((@morning >> shift) & 255))
    (from + (to - from) * daylight).to_fixed(0)
  })

  "rgb({channels.join(" ")})"
}

// `daylight` is from 0 at the calf's birth to 1 at the end of its hour.
pub fn draw_savanna(pen: Pen, camera: Camera, daylight: F64) {
  wash(pen, camera, horizon, camera.top(), [low_sky, middle_sky, high_sky], daylight)
  draw_sun(pen, at(camera.left + 0.8 * camera.width, horizon + 0.2 + 0.7 * daylight))
  in_layer(pen, camera, 0.02, view => draw_clouds(pen, view))
  in_layer(pen, camera, 0.02, _ => draw_mountain(pen, mountain.color(daylight)))
  in_layer(pen, camera, 0.06, view => draw_hills(pen, view, hills.color(daylight)))
  wash(pen, camera, camera.bottom(), horizon, [near_plain, near_plain, far_plain], daylight)
  in_layer(pen, camera, 0.14, view => draw_herds(pen, view, far_trees.color(daylight)))
  in_layer(pen, camera, 0.38, view => draw_trees(pen, view, near_trees.color(daylight)))
  in_layer(pen, camera, 0.65, view => draw_tussocks(pen, view))
}

fn in_layer(pen: Pen, camera: Camera, nearness: F64, draw: fn(Camera)) {
  (origin, view) = camera.layer(nearness)
  pen.placed(origin, () => draw(view))
}

fn wash(pen: Pen, camera: Camera, from: F64, to: F64, tints: [Tint], daylight: F64) {
  gradient = pen.context.create_linear_gradient(0, from, 0, to)
  for i, tint in tints {
    gradient.add_color_stop(F64(i) / F64(tints.size - 1), tint.color(daylight))
  }

  pen.context.fill_style = gradient
  pen.context.fill_rect(camera.left - 0.1, from - 0.01, camera.width + 0.2, to - from + 0.02)
}

fn draw_sun(pen: Pen, center: Vector) {
  for radius in [0.42, 0.3, 0.21] { pen.disc("rgb(255 244 205 / 0.2)", center, radius) }

  pen.disc("#fff8dc", center, 0.14)
}

fn draw_clouds(pen: Pen, camera: Camera) {
  for slot in camera.slots(1.5) {
    start = at(1.5 * F64(slot) + 0.5 * scatter(slot, 1), 1.05 + 0.5 * scatter(slot, 2))
    pen.line("rgb(255 245 235 / 0.3)", 0.06, start, start + at(0.55, 0.0))
    pen.line("rgb(255 245 235 / 0.3)", 0.045, start + at(0.22, 0.053), start + at(0.7, 0.053))
  }
}

fn draw_mountain(pen: Pen, color: Str) {
  pen.placed(at(-1.3, horizon), () => {
    pen.polygon(color, points([
      (-1.6, 0.0), (-0.7, 0.22), (-0.24, 0.5), (-0.05, 0.52), (0.18, 0.5), (0.55, 0.27),
      (0.72, 0.3), (1.0, 0.14), (1.6, 0.0),
    ]))
    pen.polygon("rgb(255 246 240 / 0.75)", points([
      (-0.37, 0.42), (-0.24, 0.5), (-0.05, 0.52), (0.18, 0.5), (0.31, 0.42), (0.17, 0.44),
      (0.1, 0.39), (0.0, 0.44), (-0.12, 0.38), (-0.2, 0.44),
    ]))
  })
}

fn draw_hills(pen: Pen, camera: Camera, color: Str) {
  var skyline = camera.slots(0.1).map(slot => {
    x = 0.1 * F64(slot)
    at(x, horizon + 0.07 + 0.04 * (1.7 * x).sin() + 0.02 * (4.1 * x + 1.0).sin())
  })

  skyline.extend([at(camera.right() + 0.3, horizon - 0.01), at(camera.left - 0.3, horizon - 0.01)])
  pen.polygon(color, skyline)
}

// The herd that the calf will join one day grazes among the farthest trees.
fn draw_herds(pen: Pen, camera: Camera, color: Str) {
  for slot in camera.slots(0.42) {
    place =
      at(0.42 * (F64(slot) + 0.6 * scatter(slot, 3)), horizon - 0.02 - 0.06 * scatter(slot, 4))
    if slot.floor_mod(4) == 1 {
      pen.placed(place, () => draw_acacia(pen, color), scale: 0.2 + 0.1 * scatter(slot, 5))
    } else if scatter(slot, 6) < 0.6 {
      pen.placed(place, () => draw_grazer(pen, color, scatter(slot, 7) < 0.5), scale: 0.075)
    }
  }
}

fn draw_grazer(pen: Pen, color: Str, is_alert: Bool) {
  head = if is_alert { at(0.6, 1.15) } else { at(0.7, 0.25) }
  pen.oval(color, at(0.0, 0.7), 0.48, 0.2)
  for x in [-0.38, -0.26, 0.26, 0.36] { pen.line(color, 0.08, at(x, 0.6), at(x, 0.0)) }

  pen.line(color, 0.17, at(0.35, 0.75), head)
  pen.line(color, 0.13, head, head + at(0.17, -0.1))
  pen.line(color, 0.05, head, head + at(-0.05, 0.35))
}

fn draw_trees(pen: Pen, camera: Camera, color: Str) {
  for slot in camera.slots(3.4) {
    place = at(3.4 * F64(slot) + 1.6, 0.3 + 0.05 * scatter(slot, 8))
    pen.placed(place, () => draw_acacia(pen, color), scale: 0.65 + 0.3 * scatter(slot, 9))
  }
}

fn draw_acacia(pen: Pen, color: Str) {
  fork = at(0.02, 0.36)
  pen.taper(color, at(0.0, 0.0), 0.032, fork, 0.02)
  for x in [-0.42, -0.1, 0.2, 0.46] { pen.curve(color, 0.02, fork, at(x * 0.3, 0.56), at(x, 0.76)) }

  pen.oval(color, at(-0.36, 0.79), 0.32, 0.05)
  pen.oval(color, at(0.36, 0.8), 0.36, 0.055)
  pen.oval(color, at(0.0, 0.86), 0.5, 0.07)
}

fn draw_tussocks(pen: Pen, camera: Camera) {
  for slot in camera.slots(0.3) {
    root = at(0.3 * (F64(slot) + scatter(slot, 10)), 0.12 + 0.14 * scatter(slot, 11))
    draw_tuft(pen, "rgb(150 125 60 / 0.35)", root, 0.05 + 0.04 * scatter(slot, 12))
  }
}

pub fn draw_tuft(pen: Pen, color: Str, root: Vector, height: F64) {
  pen.polygon(
    color,
    points([
      (-0.25, 0.0), (-0.55, 0.7), (-0.1, 0.2), (0.05, 1.0), (0.12, 0.2), (0.6, 0.75), (0.28, 0.0),
    ]).map(corner => root + corner * height),
  )
}
