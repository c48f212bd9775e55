// The calf learns by trial and error. Only this file can change its gait.
import json { Json }
import random
import ./gait { Boldness, Gait, Variation, largest_nudge }
import ./ground { Ground }
import ./walk { Conditions, Outcome, outcome_of }

// These are on the calf's clock, which runs only while it walks or naps.
pub const hour_seconds = 3600
pub const walk_seconds = 15
pub const nap_seconds = 180

// With less energy than this, the calf's variations get smaller.
pub const drowsy_energy = 40

pub type Energy = Int where 0 <= it <= 100

const names: List<Text> = [
  "Pili", "Tamu", "Kito", "Zuri", "Bahati", "Neema", "Jua", "Wimbo", "Upepo", "Asali", "Nyota",
]

// How the gait that was tried and the calf's usual one each did, under the same conditions.
// `is_kept` says that the tried one won.
pub data Verdict { tried: Outcome, usual: Outcome, is_kept: Bool }

pub type Calf {
  // The seed decides the gait that it's born with, and the variations that occur to it.
  pub readonly seed: u32,
  pub readonly gait: Gait,
  pub readonly tries: Size = 0,
  pub readonly seconds: Size = 0,
  pub readonly energy: Energy = 100,
  // The variation from its last try, if that was kept. It often has another go at the same.
  hunch: Variation? = none,
}

pub Calf is Json

pub fn Calf.new(seed: u32) -> Calf {
  var rng = random.new(seed)
  Calf { seed, gait: Gait.newborn(edit rng) }
}

pub fn Calf.name(self) -> Text { names[Int(@seed) % names.size] }

pub fn Calf.is_worn_out(self) -> Bool { @energy == 0 }

pub fn Calf.can_nap(self) -> Bool { @energy < 100 }

fn Calf.boldness(self) -> Boldness {
  2 + (largest_nudge - 2) * min(@energy, drowsy_energy) / drowsy_energy
}

// What it will try next. This stays the same until it finishes a walk or naps.
pub fn Calf.next_variation(self) -> Variation {
  var rng = random.stream(@seed, @tries + 1)
  if @hunch is some(hunch) and @energy >= drowsy_energy and rng.chance(0.6) { return hunch }
  Variation.random(edit rng, @boldness())
}

pub fn Calf.next_gait(self) -> Gait {
  claim result.is_close_to(@gait)

  @gait.varied(@next_variation())
}

// Tries the next variation.
pub fn Calf.practice(edit self, conditions: Conditions) -> Verdict? {
  spec tried = outcome_of(old @next_gait(), conditions)
  spec usual = outcome_of(old @gait, conditions)
  spec is_better = tried.score() > usual.score()

  // It keeps the new gait if that scores better under the same support and ground, and only then.
  claim if old @is_worn_out() {
    result is none and identical(self, old self)
  } else {
    result == Verdict { tried, usual, is_kept: is_better }
      and @gait == (if is_better { old @next_gait() } else { old @gait })
  }

  // Practice never leaves it stopping farther from the bottle than it did. If it got there, it
  // still does, and not a tick later.
  claim outcome_of(@gait, conditions).distance >= usual.distance
  claim if usual.ending == :reached_bottle {
    now = outcome_of(@gait, conditions)
    now.ending == :reached_bottle and now.ticks <= usual.ticks
  }

  variation = @next_variation()
  verdict = try @try_gait(@gait.varied(variation), conditions)
  if verdict.is_kept { @hunch = variation }
  verdict
}

// This is the only way in which its gait changes. The old gait is scored afresh each time, since a
// score that it earned with another support or on other ground says nothing about these.
pub fn Calf.try_gait(edit self, candidate: Gait, conditions: Conditions) -> Verdict? {
  if @is_worn_out() { return none }
  (tried, usual) = (outcome_of(candidate, conditions), outcome_of(@gait, conditions))
  is_kept = tried.score() > usual.score()
  if is_kept { @gait = candidate }
  @hunch = none
  @tries += 1
  @spend_walk(tried, conditions)
  Verdict { tried, usual, is_kept }
}

// Walks the gait that it has with no sling, to see what it has really learned.
pub fn Calf.walk_alone(edit self, ground: Ground) -> Outcome? {
  claim @gait == old @gait
  claim (result is none) == old @is_worn_out()
  claim if result is some(outcome) {
    outcome == outcome_of(@gait, Conditions { support: 0, ground })
  }

  if @is_worn_out() { return none }
  conditions = Conditions { support: 0, ground }
  outcome = outcome_of(@gait, conditions)
  @spend_walk(outcome, conditions)
  outcome
}

// A nap gives back energy and takes time, and changes nothing else.
pub spec fn is_after_nap(before: Calf, after: Calf) -> Bool {
  identical(after, Calf { ..before, energy: 100, seconds: after.seconds })
    and after.seconds == before.seconds + (if before.can_nap() { nap_seconds } else { 0 })
}

pub fn Calf.nap(edit self) {
  claim is_after_nap(old self, self)

  if not @can_nap() { return }
  @energy = 100
  @seconds += nap_seconds
}

fn Calf.spend_walk(edit self, outcome: Outcome, conditions: Conditions) {
  @seconds += walk_seconds
  @energy = max(0, @energy - effort(outcome, conditions))
}

// It's tiring to carry its own weight, to wade through mud, and to fall on anything but straw.
fn effort(outcome: Outcome, conditions: Conditions) -> Size {
  carrying = if outcome.sling_percent < 50 { 3 } else { 2 }
  wading = if conditions.ground == :mud { 1 } else { 0 }
  falling = if outcome.ending == :fell and conditions.ground != :straw { 3 } else { 0 }
  carrying + wading + falling
}
