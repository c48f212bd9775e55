// A gait is all that the calf knows about walking: when each leg moves, and how stiff it's held.
import json { Json }
import random { Rng }

// The most that one variation can change a trait by.
pub const largest_nudge = 10

pub type Level = Int where 0 <= it <= 100
pub type Nudge = Int where -largest_nudge <= it <= largest_nudge
pub type Boldness = Int where 2 <= it <= largest_nudge

pub table Leg | label: Str   | is_fore: Bool | is_left: Bool {
  left_fore   | "left fore"  | true          | true
  right_fore  | "right fore" | true          | false
  left_hind   | "left hind"  | false         | true
  right_hind  | "right hind" | false         | false
}

pub data Gait is Json {
  // How many strides it takes in a second.
  tempo: Level,
  // How much of each stride a hoof spends on the ground.
  contact: Level,
  fore_stiffness: Level,
  hind_stiffness: Level,
  // How far through its stride each leg begins, in hundredths, in the order of Leg.
  beats: [Level; 4],
}

// A small change to a gait, with a nudge for each of its traits.
pub data Variation is Json {
  tempo: Nudge = 0,
  contact: Nudge = 0,
  fore_stiffness: Nudge = 0,
  hind_stiffness: Nudge = 0,
  beats: [Nudge; 4] = [0; 4],
}

// A newborn is slow and floppy, and its legs keep no time with each other.
pub fn Gait.newborn(edit rng: Rng) -> Gait {
  Gait {
    tempo: 5 + rng.below(10),
    contact: 70 + rng.below(20),
    fore_stiffness: 3 + rng.below(5),
    hind_stiffness: 3 + rng.below(5),
    beats: [rng.below(100), rng.below(100), rng.below(100), rng.below(100)],
  }
}

pub fn Gait.strides_a_second(self) -> F64 { 0.5 + 0.025 * F64(@tempo) }

pub fn Gait.share_on_ground(self) -> F64 { 0.3 + 0.0055 * F64(@contact) }

// From 0 for a leg that's quite loose, to 1 for one that's locked.
pub fn Gait.stiffness(self, leg: Leg) -> F64 {
  F64(if leg.is_fore { @fore_stiffness } else { @hind_stiffness }) / 100.0
}

// How far through its stride a leg is, from 0 to 1. A stride begins as the hoof comes down.
pub fn Gait.phase(self, leg: Leg, seconds: F64) -> F64 {
  strides = seconds * @strides_a_second() + F64(@beats[Int(leg)]) / 100.0
  strides - strides.floor()
}

spec fn is_near(a: Int, b: Int) -> Bool { a - b <= 10 and b - a <= 10 }

// Beats go round, so 99 is next to 0.
pub spec fn Gait.is_close_to(self, other: Gait) -> Bool {
  is_near(@tempo, other.tempo)
    and is_near(@contact, other.contact)
    and is_near(@fore_stiffness, other.fore_stiffness)
    and is_near(@hind_stiffness, other.hind_stiffness)
    and every leg in 0..4 {
      any lap in -1..=1 { is_near(@beats[leg] + 100 * lap, other.beats[leg]) }
    }
}

pub fn Gait.varied(self, by: Variation) -> Gait {
  // Every variation is small.
  claim result.is_close_to(self)

  Gait {
    tempo: nudged(@tempo, by.tempo),
    contact: nudged(@contact, by.contact),
    fore_stiffness: nudged(@fore_stiffness, by.fore_stiffness),
    hind_stiffness: nudged(@hind_stiffness, by.hind_stiffness),
    beats: [
      shifted(@beats[0], by.beats[0]),
      shifted(@beats[1], by.beats[1]),
      shifted(@beats[2], by.beats[2]),
      shifted(@beats[3], by.beats[3]),
    ],
  }
}

fn nudged(level: Level, nudge: Nudge) -> Level { (level + nudge).clamp(0, 100) }

fn shifted(beat: Level, nudge: Nudge) -> Level { (beat + nudge).floor_mod(100) }

// Nudges up to three traits, each by no more than `boldness`.
pub fn Variation.random(edit rng: Rng, boldness: Boldness) -> Variation {
  var variation = Variation {}
  for _ in 0..3 {
    size = 2 + rng.below(boldness - 1)
    nudge: Nudge = if rng.chance(0.5) { size } else { -size }
    match rng.below(8) {
      0 => variation.tempo = nudge
      1 => variation.contact = nudge
      2 => variation.fore_stiffness = nudge
      3 => variation.hind_stiffness = nudge
      other => variation.beats[other - 4] = nudge
    }
  }

  variation
}
