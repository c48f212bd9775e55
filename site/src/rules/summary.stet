// How the hour turned out.
import json { Json }
import ./calf { hour_seconds }
import ./ground { Ground }
import ./hour { Hour }
import ./walk { Conditions, arrives_alone, arrives_alone_within, outcome_of }

// An untested calf comes with the ground to let it go on.
pub type Summary =
  | runner
  | slowed
  | walker
  | lapsed
  | untested(Ground)
  | leaner
  | plodder
  | beginner

pub Summary is Json

// A title follows the calf's name.
pub table Summary.title(self) -> Str {
  :runner               => "can run"
  :slowed               => "has had a run of its own"
  :walker               => "can walk to its bottle"
  :lapsed               => "has lost the knack"
  :untested(_)          => "has never shown what it can do"
  :leaner               => "has learned to lean"
  :plodder or :beginner => "is still finding its legs"
}

pub table Summary.moral(self) -> Text {
  :runner           => "You helped just enough, and then you got out of the way."
  :slowed           => "It still gets to the bottle without you, though the gait that it has now is too slow for a run."
  :walker           => "A run isn’t far off. Calves that spend longer in a low sling grow firmer, quicker legs."
  :lapsed           => "It once got to the bottle by itself, but the gait that it has now can’t get there without you."
  :untested(ground) => "It has yet to reach the bottle with no help. Let go on {ground.name}, and it may surprise you."
  :leaner           => "It looks sure of itself in the sling, but that gait can’t reach the bottle without you."
  :plodder          => "It stays up now, and needs more practice to get as far as the bottle."
  :beginner         => "It needs a sling that’s high enough to keep it up, and plenty of practice there."
}

// The report suggests the first of these on which the calf would get to the bottle.
const grounds_to_suggest: List<Ground> = [:grass, :straw, :mud, :stones]

pub fn has_report(hour: Hour) -> Bool { hour.calf.seconds >= hour_seconds or hour.has_met_all() }

spec fn would_arrive(hour: Hour, ground: Ground) -> Bool {
  outcome_of(hour.calf.gait, Conditions { support: 0, ground }).ending == :reached_bottle
}

pub fn summarize(hour: Hour) -> Summary {
  // It credits a run, or a walk to the bottle, just when the diary shows that unaided.
  spec has_run = any entry in hour.diary { entry.meets(:run) }
  spec has_arrived = any entry in hour.diary {
    entry.outcome.is_unaided() and entry.outcome.ending == :reached_bottle
  }

  claim (result is :runner | :slowed | :walker | :lapsed) == has_arrived
  claim (result is :runner | :slowed) == (has_run and arrives_alone(hour.calf.gait))

  // What it says that the calf can do, the calf can do now, with no sling.
  claim if result == :runner { arrives_alone_within(hour.calf.gait, 601) }
  claim if result is :slowed | :walker { arrives_alone(hour.calf.gait) }

  // Nor does it deny a skill that the calf has, or overlook one that it has yet to show.
  claim if result == :slowed { not arrives_alone_within(hour.calf.gait, 601) }
  claim if result is :lapsed | :leaner { not arrives_alone(hour.calf.gait) }
  claim (result is :untested(_)) == (arrives_alone(hour.calf.gait) and not has_arrived)

  // If it says to let go on a ground, the calf gets to the bottle there.
  claim if result is :untested(ground) { would_arrive(hour, ground) }

  // That's the first that works of grass, straw, mud and stones.
  claim if result is :untested(:straw | :mud | :stones) { not would_arrive(hour, :grass) }
  claim if result is :untested(:mud | :stones) { not would_arrive(hour, :straw) }
  claim if result is :untested(:stones) { not would_arrive(hour, :mud) }

  // A calf that hasn't got there alone, and couldn't, is judged by the last walk that it kept. A
  // higher sling is asked for only if it isn't leaning, and hasn't learned to stay up.
  spec needs_help = not has_arrived and not arrives_alone(hour.calf.gait)
  spec last_kept = hour.diary.last_where(entry => entry.kind == :kept)
  spec leans = last_kept is some(kept)
    and (kept.outcome.ending == :reached_bottle or kept.outcome.sling_percent >= 65)
  spec stays_up = last_kept is some(kept) and kept.outcome.ending != :fell
  claim (result == :leaner) == (needs_help and leans)
  claim (result == :beginner) == (needs_help and not leans and not stays_up)

  if hour.has_met(:bottle) {
    if not hour.could_meet(:bottle) { return :lapsed }
    if not hour.has_met(:run) { return :walker }
    return if hour.could_meet(:run) { :runner } else { :slowed }
  }

  for ground in grounds_to_suggest {
    alone = outcome_of(hour.calf.gait, Conditions { support: 0, ground })
    if alone.ending == :reached_bottle { return :untested(ground) }
  }

  learned = hour.diary.last_where(entry => entry.kind == :kept) else return :beginner
  if learned.outcome.ending == :reached_bottle or learned.outcome.is_carried() { return :leaner }
  if learned.outcome.ending == :fell { :beginner } else { :plodder }
}

// The position in the diary of its best unaided walk, if any got it past the start.
pub fn best_alone(hour: Hour) -> Size? {
  claim if result is some(i) {
    i < hour.diary.size and hour.diary[i].outcome.is_unaided() and hour.diary[i].outcome.score() > 0
  }

  claim every entry in hour.diary {
    if entry.outcome.is_unaided() and entry.outcome.score() > 0 {
      result is some(i) and hour.diary[i].outcome.score() >= entry.outcome.score()
    }
  }

  var best: Size? = none, best_score = 0
  for i, entry in hour.diary {
    invariant if best is some(at) {
      at < i and hour.diary[at].outcome.score() == best_score
    } else {
      best_score == 0
    }

    if entry.outcome.is_unaided() and entry.outcome.score() > best_score {
      best = i
      best_score = entry.outcome.score()
    }
  }

  best
}
