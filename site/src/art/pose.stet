// Works out where each part of the calf is drawn. The simulation has only a trunk and four hooves,
// so the knees, the head and the trembling are added here.
import ../rules/body { Body, half_length }
import ../rules/gait { Leg }
import ../rules/vector { Vector, at, progress }
import ../rules/walk { Ending }
import ../stage/actor { Actor }
import ./track { teat }

const bone_length = 0.302

pub data Limb { hip: Vector, knee: Vector, hoof: Vector }

pub data Pose {
  center: Vector,
  pitch: F64,
  limbs: List<Limb>,
  // Where the head is, from the trunk's center, and how far its nose is tipped up.
  head: Vector,
  nod: F64,
  // This is 0 for ears that are pricked, and 1 for ears that hang.
  droop: F64,
  wag: F64,
  is_eye_open: Bool,
}

pub fn mix(from: Vector, to: Vector, amount: F64) -> Vector { from + (to - from) * amount }

// `seconds` is any steady clock, and `weariness` is from 0 to 1.
pub fn Pose.of(actor: Actor, seconds: F64, weariness: F64) -> Pose {
  if actor.is_asleep { return asleep(actor.body, seconds) }
  body = actor.body
  is_drinking = actor.ending() == Ending.reached_bottle
  slump = max(lowness(body), 0.6 * weariness)
  bob = at(0.006 * (seconds * 1.7).sin(), 0.006 * (seconds * 2.3).sin() - 0.02 * body.velocity.y)
  stretch = progress(body.velocity.x, 0.5, 3.0)
  head = mix(at(0.39 + 0.05 * stretch, 0.37 - 0.05 * stretch), at(0.5, 0.17), slump) + bob
  thirst = if is_drinking { progress(actor.still_seconds(), 0.0, 0.3) - lowness(body) } else { 0.0 }
  Pose {
    center: body.position,
    pitch: body.pitch,
    limbs: Leg.all.map(leg => limb(actor, leg, seconds)),
    head: mix(
      head,
      (teat - at(0.145, -0.01) - body.position).turned(-body.pitch),
      max(thirst, 0.0),
    ),
    nod: if is_drinking { 0.15 + 0.05 * (seconds * 14.0).sin() } else { -0.25 - 0.5 * body.pitch },
    droop: max(lowness(body), weariness),
    wag: if is_drinking { 0.7 * (seconds * 24.0).sin() } else { 0.2 * (seconds * 3.0).sin() },
    is_eye_open: seconds.floor_mod(3.7) > 0.12
      and not (is_drinking and actor.still_seconds() > 0.4),
  }
}

// It folds its legs under it as it sinks, and rests its chin on the ground.
fn asleep(body: Body, seconds: F64) -> Pose {
  center = body.position + at(0.0, 0.004 * (seconds * 2.5).sin() - 0.012)
  Pose {
    center,
    pitch: 0.0,
    limbs: Leg.all.map(leg => {
      forward = if leg.is_fore { 1.0 } else { -1.0 }
      hip = center + at(forward * half_length, 0.0)
      knee = at(hip.x + forward * lowness(body) * 0.2, max(0.03, hip.y - bone_length))
      Limb { hip, knee, hoof: at(hip.x - forward * lowness(body) * 0.1, 0.0) }
    }),
    head: mix(at(0.39, 0.37), at(0.48, 0.04), lowness(body)),
    nod: -0.3,
    droop: 0.35,
    wag: 0.0,
    is_eye_open: false,
  }
}

// This is 0 for a calf that's standing, and 1 for one that's on its belly.
fn lowness(body: Body) -> F64 { progress(body.position.y, 0.47, 0.17) }

fn limb(actor: Actor, leg: Leg, seconds: F64) -> Limb {
  body = actor.body
  forward = if leg.is_fore { 1.0 } else { -1.0 }
  aside = if leg.is_left { 0.04 } else { -0.02 }
  hip = body.position + at(forward * half_length + aside, 0.0).turned(body.pitch)

  // As the calf sinks, its legs slide out from under it.
  splay = forward * lowness(body) * (if leg.is_left { 0.42 } else { 0.54 })
  reach = reach_of(actor, leg) + at(splay + aside, 0.0)
  hoof = at(reach.x, max(reach.y, actor.ground.height(reach.x)))

  // A leg shakes when it's close to giving way.
  strain = progress(body.hooves[Int(leg)].strain, 0.6, 1.0) * (1.0 - actor.gait.stiffness(leg))
  shake = 0.014 * strain * (1.0 - lowness(body)) * (seconds * 31.0 + 2.1 * F64(Int(leg))).sin()
  knee = knee_between(hip, hoof, forward) + at(shake, 0.0)
  Limb { hip, knee: at(knee.x, max(knee.y, 0.025)), hoof }
}

// When a walk ends in mid-stride, each hoof takes a moment to come back under its hip.
fn reach_of(actor: Actor, leg: Leg) -> Vector {
  now = actor.body.hooves[Int(leg)].reach
  walk = actor.walk else return now
  last = walk.body.hooves[Int(leg)].reach - walk.body.position + actor.body.position
  mix(last, now, progress(actor.still_seconds(), 0.0, 0.25))
}

// A foreleg's knee points forward, and a hind leg's hock points back.
fn knee_between(hip: Vector, hoof: Vector, forward: F64) -> Vector {
  span = hoof - hip
  length = max(span.length(), 0.001)
  bend = max(0.0002, bone_length * bone_length - length * length / 4.0).sqrt()
  hip + span / 2.0 + at(-span.y, span.x) * (forward * bend / length)
}

test "a bent leg keeps the length of its bones, and bends the right way" {
  (hip, hoof) = (at(0.0, 0.5), at(0.1, 0.0))
  knee = knee_between(hip, hoof, 1.0)
  expect (knee - hip).length().is_near(bone_length, 1e-9)
  expect (knee - hoof).length().is_near(bone_length, 1e-9)
  expect knee.x > 0.1 and knee_between(hip, hoof, -1.0).x < 0.0
}
