// The calf's body is a rigid trunk on four springy legs. Nothing here knows how to walk: the legs
// just swing as the gait tells them to, and the ground pushes back. Forces are for a mass of 1.
import math { pi }
import ./gait { Gait, Leg }
import ./ground { Ground }
import ./sling { Load }
import ./vector { Vector, at, progress }

pub const ticks_a_second = 120

// The calf stands for this long before its first step.
pub const pause_seconds = 0.5
const leg_length = 0.6

// How far the shoulders are in front of the body's center, and the hips behind it.
pub const half_length = 0.24

const tick = 1.0 / F64(ticks_a_second)
const gravity = 9.81
const half_width = 0.09
const pitch_inertia = 0.09
const roll_inertia = 0.035
const step_height = 0.11
const belly_depth = 0.15

// Stepping follows the gait, and holds the seconds since the walk began.
pub type Effort = limp | standing | stepping(F64)

pub data Hoof {
  // Where the leg is reaching. Its knee bends by however far that's below the ground.
  reach: Vector,
  depth: F64 = 0.0,
  // How much of its strength the leg is using. At 1, it's giving way.
  strain: F64 = 0.0,
}

pub fn Hoof.is_down(self) -> Bool { @depth > 0.0 }

pub data Body {
  position: Vector,
  velocity: Vector = Vector {},
  // Angles are in radians. Pitch raises the nose, and roll the left side.
  pitch: F64 = 0.0,
  pitch_rate: F64 = 0.0,
  roll: F64 = 0.0,
  roll_rate: F64 = 0.0,
  hooves: [Hoof; 4],
}

// The sum of what's pushing and twisting the trunk.
data Push { force: Vector = Vector {}, pitch: F64 = 0.0, roll: F64 = 0.0 }

// A calf that has just been set on its feet at the start.
pub fn Body.new() -> Body {
  fore = Hoof { reach: at(half_length, -0.05), depth: 0.05 }
  hind = Hoof { reach: at(-half_length, -0.05), depth: 0.05 }
  Body { position: at(0.0, leg_length - 0.05), hooves: [fore, fore, hind, hind] }
}

// It's down once its chest or its rump is too low to get up from, or it has tipped sideways.
pub fn Body.has_fallen(self) -> Bool {
  @position.y - half_length * @pitch.sin().abs() < 0.36 or @roll.abs() > 0.6
}

// Moves the body on by one tick. `load` is the only way in which the sling can act on it.
pub fn Body.advance(edit self, gait: Gait, effort: Effort, ground: Ground, load: Load) {
  claim before Body.hang(_, borne, _) { borne == load }

  var push = Push { force: at(-ground.drag * @velocity.x, -gravity) }
  for leg in Leg.all { @place_leg(leg, gait, effort, ground, edit push) }
  @hang(load, edit push)
  @rest_belly(ground, edit push)

  // The calf's own sense of balance is weak, but it has some.
  push.pitch -= 0.15 * ground.damping * @pitch_rate
  push.roll -= 0.12 * ground.damping * @roll_rate + 2.4 * @roll

  @velocity = @velocity + push.force * tick
  @pitch_rate += push.pitch / pitch_inertia * tick
  @roll_rate += push.roll / roll_inertia * tick
  @position = @position + @velocity * tick
  @pitch = (@pitch + @pitch_rate * tick).clamp(-0.9, 0.9)
  @roll = (@roll + @roll_rate * tick).clamp(-0.9, 0.9)
}

fn Body.place_leg(
  edit self,
  leg: Leg,
  gait: Gait,
  effort: Effort,
  ground: Ground,
  edit push: Push,
) {
  along = if leg.is_fore { half_length } else { -half_length }
  across = if leg.is_left { half_width } else { -half_width }
  swing = if effort is :stepping(seconds) { @swing(gait, leg, seconds) } else { Vector {} }
  hip = @position + at(along * @pitch.cos(), along * @pitch.sin() + across * @roll)
  reach = hip + swing - at(0.0, leg_length)

  before = @hooves[Int(leg)]
  var hoof = Hoof { reach, depth: ground.height(reach.x) - reach.y }
  if hoof.is_down() and effort is not :limp {
    // A loose leg gives way under a small part of the calf's weight.
    strength = 1.0 + 8.0 * gait.stiffness(leg)
    lift = min(spring_force(gait.stiffness(leg), hoof.depth, before.depth), strength)
    slip = (reach.x - before.reach.x) / tick
    thrust = (-14.0 * slip).clamp(-ground.grip * lift, ground.grip * lift)

    hoof.strain = lift / strength
    push.force = push.force + at(thrust, lift)
    push.pitch += (along + 0.5 * swing.x) * lift + 0.25 * @position.y * thrust
    push.roll += (across + 0.5 * @position.y * @roll) * lift
  }

  @hooves[Int(leg)] = hoof
}

fn spring_force(stiffness: F64, depth: F64, depth_before: F64) -> F64 {
  spring = 200.0 + 100.0 * stiffness
  sinking = (depth - depth_before) / tick * progress(depth, 0.0, 0.02)
  max(0.0, spring * depth + 0.3 * spring.sqrt() * sinking)
}

// Where a hoof is, from the place where it would stand. It sweeps back along the ground, and then
// comes forward in an arc. The calf eases into its stride.
fn Body.swing(self, gait: Gait, leg: Leg, seconds: F64) -> Vector {
  eagerness = progress(seconds, pause_seconds, 1.3)

  // Legs that are folded under a sagging body have no room to swing.
  reach = half_stride(gait, leg) * eagerness * progress(@position.y, 0.3, 0.52)
  (phase, on_ground) = (gait.phase(leg, seconds), gait.share_on_ground())
  if phase < on_ground { return at(reach * (1.0 - 2.0 * phase / on_ground), 0.0) }

  // The hoof is already moving back as it lands, so that it doesn't stub the ground.
  t = (phase - on_ground) / (1.0 - on_ground)
  follow_through = min(1.5, (1.0 - on_ground) / on_ground) * t * (1.0 - t) * (1.0 - 2.0 * t)
  forward = t * t * (3.0 - 2.0 * t) - follow_through
  at(reach * (2.0 * forward - 1.0), step_height * eagerness * max(0.0, (pi * t).sin()).sqrt())
}

// A loose leg swings farther than a stiff one. That's why a calf learns to lean: while the sling
// carries its weight, the gaits that get farthest are those that couldn't hold it up.
fn half_stride(gait: Gait, leg: Leg) -> F64 {
  (stiffness, tempo) = (gait.stiffness(leg), gait.strides_a_second())
  (0.4 - 0.5 * stiffness / (1.0 + 1.5 * stiffness)) / (1.0 + 0.05 * tempo * tempo)
}

// The sling steadies the trunk as well as lifting it, and both in proportion to its load.
fn Body.hang(self, load: Load, edit push: Push) {
  // A sling that bears nothing doesn't even steady the calf.
  claim if load == 0 { identical(push, old push) }

  if load == 0 { return }
  lift = gravity * F64(load) / 1000.0
  push.force.y += lift
  push.pitch -= lift * (0.25 * @pitch + 0.04 * @pitch_rate)
  push.roll -= lift * (0.3 * @roll + 0.04 * @roll_rate)
}

fn Body.rest_belly(self, ground: Ground, edit push: Push) {
  for along in [half_length, -half_length] {
    height = @position.y + along * @pitch.sin() - belly_depth
    depth = ground.height(@position.x + along) - height
    if depth <= 0.0 { continue }

    lift = max(0.0, 400.0 * depth - 14.0 * (@velocity.y + along * @pitch_rate))
    push.force = push.force + at(-4.0 * @velocity.x, lift)
    push.pitch += along * lift
  }
}
