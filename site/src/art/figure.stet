// Draws the calf, in meters.
import ../rules/gait { Leg }
import ../rules/vector { Vector, at }
import ./pen { Pen, points }
import ./pose { Limb, Pose, mix }

pub data Coat { fur: Text, back: Text, far_fur: Text, pale: Text, dark: Text, ear: Text }

pub const tawny = Coat {
  fur: "#d9924a",
  back: "#c27a38",
  far_fur: "#a5662f",
  pale: "#fdf3e1",
  dark: "#3a2418",
  ear: "#96553c",
}

// A member of the herd, in a race.
pub const slate = Coat {
  fur: "#6f7fb3",
  back: "#596899",
  far_fur: "#4c5985",
  pale: "#e6eaf7",
  dark: "#232946",
  ear: "#3f4970",
}

// The old gait is a pale shadow of the calf.
const mist = "rgb(255 255 255 / 0.42)"
const nothing = "transparent"

pub const ghostly = Coat {
  fur: mist,
  back: nothing,
  far_fur: mist,
  pale: nothing,
  dark: nothing,
  ear: nothing,
}

const trunk = points([
  (-0.37, 0.15), (-0.15, 0.15), (0.05, 0.115), (0.3, 0.16), (0.37, -0.02), (0.24, -0.13),
  (-0.05, -0.115), (-0.22, -0.06), (-0.36, -0.07),
])

const saddle = points([
  (-0.33, 0.14), (-0.15, 0.15), (0.05, 0.115), (0.27, 0.15), (0.2, 0.06), (-0.05, 0.045),
  (-0.3, 0.07),
])

const belly = points([(-0.24, -0.03), (0.0, -0.05), (0.3, -0.06), (0.2, -0.132), (-0.05, -0.12)])
const stripe = points([(-0.23, 0.015), (0.0, -0.015), (0.23, -0.03), (0.2, -0.065), (-0.06, -0.06)])

const skull = points([
  (-0.09, 0.055), (0.0, 0.108), (0.085, 0.055), (0.15, 0.012), (0.155, -0.058), (0.06, -0.062),
  (-0.07, -0.075),
])

const muzzle =
  points([(0.09, -0.015), (0.152, -0.003), (0.151, -0.058), (0.04, -0.064), (0.0, -0.05)])

const leaf = points([(-0.02, 0.0), (0.06, 0.058), (0.2, 0.004), (0.2, -0.004), (0.06, -0.048)])

// The calf faces right, so its left legs are the far ones. The sling goes between the two pairs.
pub fn draw_calf(pen: Pen, pose: Pose, coat: Coat, draw_sling: fn()) {
  for leg in Leg.all.filter(leg => leg.is_left) { draw_leg(pen, leg, pose, coat.far_fur, coat) }

  pen.placed(pose.center, () => draw_body(pen, pose, coat), angle: pose.pitch)
  for leg in Leg.all.filter(leg => not leg.is_left) { draw_leg(pen, leg, pose, coat.fur, coat) }

  draw_sling()
}

fn draw_leg(pen: Pen, leg: Leg, pose: Pose, fur: Str, coat: Coat) {
  Limb { hip, knee, hoof } = pose.limbs[Int(leg)]
  ankle = mix(hoof, knee, 0.17)
  if leg.is_fore {
    elbow = mix(hip, knee, 0.4) - at(0.012, 0.0)
    pen.taper(fur, hip + at(0.0, 0.02), 0.06, elbow, 0.032)
    pen.taper(fur, elbow, 0.032, knee, 0.016)
  } else {
    stifle = mix(hip, knee, 0.36) + at(0.055, 0.0)
    pen.taper(fur, hip + at(0.0, 0.02), 0.088, stifle, 0.045)
    pen.taper(fur, stifle, 0.045, knee, 0.016)
  }

  pen.disc(fur, knee, 0.023)
  pen.taper(fur, knee, 0.015, ankle, 0.012)
  pen.disc(fur, ankle, 0.017)
  pen.taper(coat.dark, mix(hoof, knee, 0.11), 0.014, hoof + at(0.008, 0.012), 0.017)
}

fn draw_body(pen: Pen, pose: Pose, coat: Coat) {
  tail = at(-0.34, 0.095)
  tip = tail + at(-0.09, -0.06).turned(pose.wag + 0.5 * pose.droop)
  pen.taper(coat.dark, tail, 0.012, tip, 0.02)
  pen.oval(coat.pale, at(-0.325, 0.03), 0.05, 0.085)
  pen.blob(coat.fur, trunk)
  pen.blob(coat.back, saddle)
  pen.blob(coat.pale, belly)
  pen.blob(coat.dark, stripe)

  pen.taper(coat.pale, at(0.285, 0.02), 0.07, pose.head + at(0.005, -0.04), 0.04)
  pen.taper(coat.fur, at(0.25, 0.05), 0.085, pose.head + at(-0.02, -0.01), 0.044)
  pen.placed(pose.head, () => draw_head(pen, pose, coat), angle: pose.nod, scale: 1.15)
}

fn draw_head(pen: Pen, pose: Pose, coat: Coat) {
  draw_ear(pen, at(-0.015, 0.06), 1.95 + 1.0 * pose.droop, coat.far_fur, coat.back)
  pen.blob(coat.fur, skull)
  pen.blob(coat.pale, muzzle)
  pen.curve(coat.back, 0.02, at(0.02, 0.078), at(0.07, 0.056), at(0.12, 0.02))
  pen.oval(coat.dark, at(0.143, -0.008), 0.017, 0.014, angle: -0.5)
  pen.curve(coat.dark, 0.004, at(0.14, -0.037), at(0.115, -0.047), at(0.095, -0.035))
  draw_eye(pen, at(0.028, 0.018), pose.is_eye_open, coat)
  draw_ear(pen, at(-0.045, 0.04), 2.55 + 1.1 * pose.droop, coat.fur, coat.ear)
}

fn draw_ear(pen: Pen, root: Vector, angle: F64, outside: Str, inside: Str) {
  pen.placed(root, () => {
    pen.blob(outside, leaf)
    pen.placed(at(0.03, 0.0), () => pen.blob(inside, leaf), scale: 0.66)
  }, angle: angle)
}

fn draw_eye(pen: Pen, eye: Vector, is_open: Bool, coat: Coat) {
  pen.oval(coat.pale, eye, 0.034, 0.028, angle: -0.2)
  if not is_open {
    pen.curve(coat.dark, 0.007, eye - at(0.022, 0.0), eye - at(0.0, 0.02), eye + at(0.022, 0.0))
    return
  }

  pen.oval(coat.dark, eye, 0.025, 0.022, angle: -0.2)
  pen.disc(coat.pale, eye + at(0.008, 0.008), 0.0065)
}
