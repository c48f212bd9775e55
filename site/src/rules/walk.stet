// A walk is one go at reaching the bottle. It has no randomness, so the same gait under the same
// conditions always walks the same way.
import json { Json }
import ./body { Body, pause_seconds, ticks_a_second }
import ./gait { Gait, Leg }
import ./ground { Ground }
import ./sling { Load, Support }

part proofs/walk

pub const bottle_centimeters = 1000
pub const longest_seconds = 8
const longest_ticks = longest_seconds * ticks_a_second

pub type Centimeters = Int where 0 <= it <= bottle_centimeters
pub type Ticks = Int where 0 <= it <= longest_ticks

pub data Conditions is Json { support: Support, ground: Ground }

pub type Ending = fell | out_of_time | reached_bottle
pub Ending is Json

// `load` is the most that the sling bore since the print before.
pub data Hoofprint { leg: Leg, x: F64, load: Load }

pub data Outcome is Json {
  ending: Ending,
  distance: Centimeters,
  ticks: Ticks,
  // The sling's average share of the calf's weight. It's rounded up, so 0 means none at all.
  sling_percent: Int,
}

pub fn Outcome.is_unaided(self) -> Bool { @sling_percent == 0 }

// The advice and the report both call this leaning.
pub fn Outcome.is_carried(self) -> Bool { @sling_percent >= 65 }

// How long it took, in whole hundredths of a second. Times are judged as they're shown, in these.
pub fn Outcome.hundredths(self) -> Int {
  claim result * ticks_a_second <= @ticks * 100 < (result + 1) * ticks_a_second

  @ticks * 100 / ticks_a_second
}

// Farther is better. Of two walks that reach the bottle, the one with fewer hundredths is better.
pub fn Outcome.score(self) -> Int {
  @distance + (if @ending == :reached_bottle { 100 * longest_seconds - @hundredths() } else { 0 })
}

pub proof fn scores_rank_walks(a: Outcome, b: Outcome) {
  require if a.ending == :reached_bottle { a.distance == bottle_centimeters } else { true }
  require if b.ending == :reached_bottle { b.distance == bottle_centimeters } else { true }

  spec a_wins = a.score() > b.score()
  claim if a.distance != b.distance { a_wins == (a.distance > b.distance) }
  claim if a.ending == :reached_bottle and b.ending == :reached_bottle {
    a_wins == (a.hundredths() < b.hundredths())
  }

  // Short of the bottle, neither the time nor a fall breaks a tie.
  claim if a.distance == b.distance and a.ending != :reached_bottle { not a_wins }
}

// The body of a calf that has walked a tick for each of these loads, and had no other help.
pub spec fn body_under(gait: Gait, ground: Ground, loads: [Load]) -> Body {
  require loads.size <= Int.max_value()

  load = loads.last() else return Body()
  earlier = loads[..loads.size - 1]
  var body = body_under(gait, ground, earlier)
  body.advance(gait, :stepping(F64(earlier.size) / F64(ticks_a_second)), ground, load)
  body
}

spec fn has_arrived(body: Body) -> Bool { centimeters_covered(body) == bottle_centimeters }

spec fn is_over(body: Body, ticks: Int) -> Bool {
  body.has_fallen() or has_arrived(body) or ticks >= longest_ticks
}

// Whether these are the loads of a sling that's held still, on a walk that hasn't run past its end.
pub spec fn is_steady(gait: Gait, conditions: Conditions, loads: [Load]) -> Bool {
  require loads.size <= Int.max_value()

  load = loads.last() else return true
  earlier = loads[..loads.size - 1]
  body = body_under(gait, conditions.ground, earlier)
  is_steady(gait, conditions, earlier)
    and not is_over(body, earlier.size)
    and load == sling.load(conditions.support, body.position.y, body.velocity.y)
}

fn centimeters_covered(body: Body) -> Centimeters {
  (body.position.x * 100.0).floor().to_int_clamped(0, bottle_centimeters)
}

pub type Walk {
  pub readonly gait: Gait,
  pub readonly ground: Ground,
  pub readonly body: Body,
  // What the sling bore at each tick so far.
  pub readonly loads: List<Load> = [],
  pub readonly prints: List<Hoofprint> = [],
  load_since_print: Load = 0,
}
  // No help is off the record: the loads that are written here account for all that the body did.
  claim identical(@body, body_under(@gait, @ground, @loads))
  // No hoofprint shows help from the sling unless the walk has that on record.
  claim if @loads.sum() == 0 {
    @load_since_print == 0 and @prints.all(print => print.load == 0)
  }

pub fn Walk.new(gait: Gait, ground: Ground) -> Walk { Walk { gait, ground, body: Body() } }

pub fn Walk.seconds(self) -> F64 { F64(@loads.size) / F64(ticks_a_second) }

pub fn Walk.distance(self) -> Centimeters { centimeters_covered(@body) }

// Whether it's a walk of that gait on that ground, with that support at every tick so far.
pub spec fn Walk.follows(self, gait: Gait, conditions: Conditions) -> Bool {
  @gait == gait and @ground == conditions.ground and is_steady(gait, conditions, @loads)
}

// This is none while the walk is still going.
pub fn Walk.ending(self) -> Ending? {
  claim (result == Ending.fell) == @body.has_fallen()
  claim (result == Ending.reached_bottle) == (has_arrived(@body) and not @body.has_fallen())
  claim (result is none) == not is_over(@body, @loads.size)

  if @body.has_fallen() { return :fell }
  if @distance() == bottle_centimeters { return :reached_bottle }
  if @loads.size >= longest_ticks { return :out_of_time }
  none
}

// Moves on by one tick. The support is given each time, since the sling can move during a walk.
pub fn Walk.advance(edit self, support: Support) {
  // Whatever the sling bears is put on record, and nothing is ever taken off.
  claim @loads == old @loads + [sling.load(support, old @body.position.y, old @body.velocity.y)]
  claim @gait == old @gait and @ground == old @ground
  spec held = Conditions { support, ground: old @ground }
  claim if old @follows(@gait, held) and old @ending() is none { @follows(@gait, held) }

  load = sling.load(support, @body.position.y, @body.velocity.y)
  before = @seconds()
  @body.advance(@gait, :stepping(before), @ground, load)
  @loads.push(load)
  step_load = max(@load_since_print, load)
  @load_since_print = step_load

  for leg in Leg.all {
    hoof = @body.hooves[Int(leg)]
    if hoof.is_down() and is_planted_between(@gait, leg, before, @seconds()) {
      @prints.push(Hoofprint { leg, x: hoof.reach.x, load: step_load })
      @load_since_print = 0
    }
  }
}

// A hoof leaves one print in each stride, soon after it lands. Going by the gait's timing means
// that a leg that's too weak to lift clear of the ground still leaves prints.
fn is_planted_between(gait: Gait, leg: Leg, from: F64, to: F64) -> Bool {
  from >= pause_seconds and gait.phase(leg, from) < 0.15 <= gait.phase(leg, to)
}

// How the walk has gone so far.
pub fn Walk.outcome(self) -> Outcome {
  // A walk is unaided just when the sling bore nothing, at any moment of any step.
  claim result.is_unaided() == (every load in @loads { load == 0 })
  claim if result.is_unaided() {
    every print in @prints { print.load == 0 }
  }

  // It tells how the walk ended, how far it got and how long it took.
  claim if @ending() is some(ending) { result.ending == ending }
  claim result.distance == @distance()
  claim if result.ending == :reached_bottle { result.distance == bottle_centimeters }
  claim if @loads.size <= longest_ticks { result.ticks == @loads.size }

  Outcome {
    ending: @ending() else :out_of_time,
    distance: @distance(),
    ticks: min(@loads.size, longest_ticks),
    sling_percent: @loads.sum().ceil_div(10 * max(@loads.size, 1)),
  }
}

// A whole walk, with the sling held still.
pub fn finished(gait: Gait, conditions: Conditions) -> Walk {
  claim result.follows(gait, conditions) and result.ending() is not none
  claim terminates

  var walk = Walk(gait, conditions.ground)
  while walk.ending() is none { walk.advance(conditions.support) }

  walk
}

pub fn outcome_of(gait: Gait, conditions: Conditions) -> Outcome {
  // It's the outcome of any walk of that gait, to the end, with that support and on that ground.
  claim every walk: Walk {
    if walk.follows(gait, conditions) and walk.ending() is not none { result == walk.outcome() }
  }

  whole = finished(gait, conditions)
  prove every walk: Walk {
    if walk.follows(gait, conditions) and walk.ending() is not none { walk.loads == whole.loads }
  } by {
    if walk.follows(gait, conditions) and walk.ending() is not none {
      if walk.loads.size <= whole.loads.size {
        steady_walks_agree(gait, conditions, walk.loads, whole.loads)
      } else {
        steady_walks_agree(gait, conditions, whole.loads, walk.loads)
      }
    }
  }

  whole.outcome()
}

// Whether a gait gets to the bottle with no sling, on some ground.
pub spec fn arrives_alone(gait: Gait) -> Bool { arrives_alone_within(gait, longest_ticks) }

pub spec fn arrives_alone_within(gait: Gait, ticks: Int) -> Bool {
  any ground: Ground {
    outcome = outcome_of(gait, Conditions { support: 0, ground })
    outcome.ending == :reached_bottle and outcome.ticks <= ticks
  }
}

// Nobody is told that the calf did something by itself unless it would do just the same with no
// sling at all. And a walk with no sling is always its own.
pub proof fn unaided_needs_no_sling(gait: Gait, conditions: Conditions) {
  spec no_sling = Conditions { support: 0, ground: conditions.ground }
  claim if outcome_of(gait, conditions).is_unaided() {
    outcome_of(gait, conditions) == outcome_of(gait, no_sling)
  }

  claim outcome_of(gait, no_sling).is_unaided()

  sling_can_come_off(gait, conditions, finished(gait, conditions).loads)
}
