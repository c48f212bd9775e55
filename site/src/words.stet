// Puts the calf's doings into words.
import ./rules/calf { hour_seconds }
import ./rules/gait { Gait, Leg }
import ./rules/hour { Entry }
import ./rules/member { Lift }
import ./rules/walk { Outcome }

fn hundredths(count: Int) -> Text { "{count / 100}.{(count % 100).zero_pad(2)}" }

pub fn clock(seconds: Int) -> Text { "{seconds / 60}:{(seconds % 60).zero_pad(2)}" }

pub fn age(seconds: Int) -> Text {
  if seconds <= hour_seconds {
    "{clock(seconds)} of 60:00"
  } else {
    "{clock(seconds)}, past the hour"
  }
}

pub fn how_far(outcome: Outcome) -> Text {
  match outcome.ending {
    :fell if outcome.distance == 0 => "fell at the start"
    :fell => "fell at {hundredths(outcome.distance)} m"
    :out_of_time => "walked {hundredths(outcome.distance)} m"
    :reached_bottle => "reached the bottle in {hundredths(outcome.hundredths())} s"
  }
}

pub fn how_helped(outcome: Outcome) -> Text {
  if outcome.is_unaided() { "unaided" } else { "with {outcome.sling_percent}% on the sling" }
}

// The time if it reached the bottle, and otherwise the distance. Neither is rounded in its favor,
// from the hundredths that it was judged in.
pub fn briefly(outcome: Outcome) -> Text {
  (count, unit) = if outcome.ending == :reached_bottle {
    (outcome.hundredths() + 9, "s")
  } else {
    (outcome.distance, "m")
  }

  "{count / 100}.{count / 10 % 10} {unit}"
}

// The time if it reached the bottle, and otherwise the distance, to the hundredth.
pub fn exactly(outcome: Outcome) -> Text {
  if outcome.ending == :reached_bottle {
    "{hundredths(outcome.hundredths())} s"
  } else {
    "{hundredths(outcome.distance)} m"
  }
}

// Says what a member's chart shows.
pub fn sling_history(lifts: [Lift]) -> Text {
  (first, last) = (lifts.first() else return "No walks kept", lifts[lifts.size - 1])
  heights = if lifts.all(lift => lift.support == first.support) {
    "at {first.support}"
  } else {
    "first at {first.support} and last at {last.support}"
  }

  "{lifts.size.with_noun("walk", "walks")} kept, with the sling {heights}"
}

pub fn story(entry: Entry) -> Text {
  (outcome, ground) = (entry.outcome, entry.conditions.ground)
  "At {clock(entry.seconds)} on {ground.name}, it {how_far(outcome)}, {how_helped(outcome)}."
}

// Says how one gait differs from another, as in "quicker steps, stiffer forelegs".
pub fn difference(from: Gait, to: Gait) -> Text {
  var changes = [
    either(to.tempo - from.tempo, "quicker steps", "slower steps"),
    either(to.contact - from.contact, "longer footfalls", "shorter footfalls"),
    either(to.fore_stiffness - from.fore_stiffness, "stiffer forelegs", "looser forelegs"),
    either(to.hind_stiffness - from.hind_stiffness, "stiffer hind legs", "looser hind legs"),
  ].filter_map(change => change)
  for leg in Leg.all {
    // Beats go round, so this takes the short way from one to the other.
    lead = (to.beats[Int(leg)] - from.beats[Int(leg)] + 50).floor_mod(100) - 50
    if either(lead, "{leg.label} sooner", "{leg.label} later") is some(change) {
      changes.push(change)
    }
  }

  if changes.is_empty() { "the same again" } else { changes.join(", ") }
}

fn either(change: Int, more: Str, less: Str) -> Text? {
  if change > 0 { more } else if change < 0 { less } else { none }
}
