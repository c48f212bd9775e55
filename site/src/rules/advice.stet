// What an old hand would tell the keeper. It goes by what the keeper could see, which is mostly how
// the calf walks under the conditions that it has now.
import ./calf { drowsy_energy, hour_seconds }
import ./hour { Hour }
import ./milestone { Milestone }
import ./walk { Conditions, arrives_alone, outcome_of, unaided_needs_no_sling }

pub table Advice | text: Str {
  begin          | "Press Practice. The calf will try small changes to its gait, and keep those that get it farther."
  begun          | "The calf tries small changes to its gait, and keeps those that get it farther."
  nap_now        | "It’s worn out, and won’t walk again until it has had a nap."
  nap_soon       | "It’s getting drowsy, and its variations are growing timid. A nap would help."
  raise          | "It goes down before it can learn anything. Raise the sling until it can take some steps."
  leaning        | "The sling is doing the work, so loose legs win, and they won’t hold it up alone. Lower the sling."
  skill_at_risk  | "It can get to the bottle without you, but here the sling is doing the work, and practice can cost it that. Lower the sling."
  keep_going     | "Its legs have real work to do here. Let it practice, and speed things up if you like."
  firming        | "It gets there, but it’s still shaky. Hold the sling here until it’s quick, while its legs firm up."
  lower          | "It has the knack of this. Lower the sling by five or so, and let it practice again."
  take_off       | "The sling hardly touches it, but one touch is enough to count as help. Try it with the sling off."
  own_legs       | "It’s on its own legs now. More practice will make it quicker, and grass is the place to run."
  both_grounds   | "It has run! Now see whether it can reach the bottle alone over stones, and through mud."
  over_stones    | "It has run! Now see whether it can reach the bottle alone over stones."
  through_mud    | "It has run! Now see whether it can reach the bottle alone through mud."
  done_early     | "There’s nothing left for you to teach. It’s ready for the herd, though until 60:00 practice can still better its trial."
  done           | "There’s nothing left for you to teach. It’s ready for the herd."
}

// Whether the advice tells the keeper to try for that milestone.
spec fn sends_after(advice: Advice, goal: Milestone) -> Bool {
  match advice {
    :own_legs => goal == :run
    :both_grounds => goal is :stones | :mud
    :over_stones => goal == :stones
    :through_mud => goal == :mud
    else => false
  }
}

pub fn advise(hour: Hour, conditions: Conditions, is_practicing: Bool = false) -> Advice {
  // It never treats a calf as weaned if it can't get to the bottle without the sling.
  claim if result is :own_legs | :both_grounds | :over_stones | :through_mud | :done_early | :done {
    arrives_alone(hour.calf.gait)
  }

  // What it says of a carried calf's legs is what they'd do with no sling.
  claim if result == :leaning { not arrives_alone(hour.calf.gait) }
  claim if result == :skill_at_risk { arrives_alone(hour.calf.gait) }

  // It never sends a calf after a milestone that it has.
  claim every goal: Milestone {
    if sends_after(result, goal) { not hour.has_met(goal) }
  }

  // It leaves a ground out only if that one's milestone has been earned.
  claim if result == :over_stones { hour.has_met(:mud) }
  claim if result == :through_mud { hour.has_met(:stones) }

  // It offers a better trial just while there's time for one.
  claim if result is :done_early | :done { (result == :done_early) == (hour.calf.seconds < 3600) }

  // It doesn't ask for practice that has already begun.
  claim if is_practicing { result != :begin }

  calf = hour.calf
  if calf.is_worn_out() { return :nap_now }
  if calf.energy < drowsy_energy { return :nap_soon }
  if calf.tries == 0 {
    return if is_practicing { :begun } else { :begin }
  }

  ready: Advice = if calf.seconds < hour_seconds { :done_early } else { :done }
  if hour.has_met_all() and hour.could_meet(:bottle) { return ready }

  usual = outcome_of(calf.gait, conditions)
  if usual.ending == :fell and usual.distance < 100 { return :raise }
  if usual.is_carried() {
    return if hour.could_meet(:bottle) { :skill_at_risk } else { :leaning }
  }

  if usual.ending != :reached_bottle { return :keep_going }
  if usual.sling_percent > 5 {
    // A calf that's hurried off the sling gets to the bottle, but seldom learns to run.
    is_shaky = conditions.ground == :grass and usual.hundredths() > 520
    return if usual.sling_percent < 40 and is_shaky { :firming } else { :lower }
  }

  if not usual.is_unaided() { return :take_off }
  proof unaided_needs_no_sling(calf.gait, conditions)
  if not hour.has_met(:run) { return :own_legs }
  match (hour.has_met(:stones), hour.has_met(:mud)) {
    (false, false) => :both_grounds
    (false, true) => :over_stones
    (true, false) => :through_mud
    (true, true) => ready
  }
}
