// Draws the sling, and the hand that holds it.
import ../rules/sling { Load, Support }
import ../rules/vector { Vector, at }
import ./pen { Pen, points }
import ./pose { Pose }

// How far the hand rises for each point of support, in meters.
pub const hand_travel = 0.0055

const cloth = "#1f7a80"
const hem = "#f6d9a0"
const rope = "#5b4030"
const skin = "#8a5636"

const band = points([(-0.07, 0.15), (0.07, 0.15), (0.125, -0.115), (0.0, -0.132), (-0.115, -0.1)])

pub fn hand_position(pose: Pose, support: Support) -> Vector {
  if support == 0 {
    at(pose.center.x - 0.8, 1.35)
  } else {
    at(pose.center.x - 0.02, 1.0 + hand_travel * F64(support))
  }
}

pub fn draw_rig(pen: Pen, pose: Pose, support: Support, load: Load) {
  hand = hand_position(pose, support)
  if support == 0 { return draw_idle_rig(pen, hand) }
  ring = pose.center + at(0.0, 0.25).turned(pose.pitch)

  // A rope that bears nothing hangs in a loop, so that you can see when the calf is on its own.
  slack = if load == 0 { at(-0.2, -0.16) } else { Vector {} }
  pen.curve(rope, 0.008 + min(F64(load), 1000.0) * 0.00001, hand, (hand + ring) / 2.0 + slack, ring)
  pen.placed(pose.center, () => draw_band(pen), angle: pose.pitch)
  draw_hand(pen, hand)
}

// The sling is off, and dangles behind the calf.
fn draw_idle_rig(pen: Pen, hand: Vector) {
  pen.line(rope, 0.008, hand, hand - at(0.0, 0.25))
  pen.placed(hand - at(0.0, 0.45), () => draw_band(pen), scale: 0.8)
  draw_hand(pen, hand)
}

fn draw_band(pen: Pen) {
  ring = at(0.0, 0.25)
  pen.line(rope, 0.008, ring, at(-0.06, 0.15))
  pen.line(rope, 0.008, ring, at(0.06, 0.15))
  pen.polygon(cloth, band)
  pen.line(hem, 0.008, at(-0.052, 0.14), at(-0.093, -0.098))
  pen.line(hem, 0.008, at(0.052, 0.14), at(0.102, -0.11))
  for y in [0.09, 0.01, -0.07] {
    pen.polygon(hem, [at(0.0, y + 0.024), at(0.018, y), at(0.0, y - 0.024), at(-0.018, y)])
  }

  pen.disc("#e0b04c", ring, 0.02)
  pen.disc(rope, ring, 0.009)
}

fn draw_hand(pen: Pen, grip: Vector) {
  pen.placed(grip, () => {
    pen.taper(skin, at(-0.005, 0.06), 0.04, at(-0.06, 0.24), 0.042)
    pen.polygon("#4f6b3a", points([(-0.105, 0.155), (0.015, 0.195), (-0.26, 1.3), (-0.48, 1.25)]))
    pen.line("#68864d", 0.04, at(-0.1, 0.165), at(0.005, 0.2))
    pen.line("#b98a55", 0.03, at(-0.11, 0.0), at(0.11, 0.0))
    pen.oval(skin, at(0.0, 0.045), 0.058, 0.05)
    for x in [-0.042, -0.014, 0.014, 0.042] {
      pen.line("#74462b", 0.03, at(x, 0.02), at(x, -0.012))
      pen.line(skin, 0.024, at(x, 0.03), at(x, -0.011))
    }
  })
}
