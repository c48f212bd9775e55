// A member is what the herd remembers of a calf: how it was helped, and how it did in its trial.
import json { Json }
import ./calf { Calf }
import ./gait { Gait }
import ./ground { Ground }
import ./hour { Hour }
import ./sling { Support }
import ./summary { Summary, summarize }
import ./walk { Conditions, Outcome, outcome_of }

// Where the sling was in a walk that was kept, and when that walk ended.
pub data Lift is Json { seconds: Size, support: Support }

// No function changes a member, and only this file can make one.
pub type Member {
  pub readonly number: Size,
  pub readonly seed: u32,
  pub readonly twin_of: Size? = none,
  // What its report said when it joined.
  pub readonly summary: Summary,
  // The gait of its trial, and what that did on each ground, in the order of Ground.
  pub readonly gait: Gait,
  results: [Outcome; 4],
  pub readonly lifts: List<Lift>,
}

pub Member is Json

pub fn Member.new(hour: Hour, number: Size) -> Member {
  claim result.number == number and result.is_record_of(hour)

  gait = hour.trial_gait()
  Member {
    number,
    seed: hour.calf.seed,
    twin_of: hour.twin_of,
    summary: summarize(hour),
    gait,
    results: [alone(gait, :straw), alone(gait, :grass), alone(gait, :mud), alone(gait, :stones)],
    lifts: hour.kept_in_time()
      .map(kept => Lift { seconds: kept.seconds, support: kept.conditions.support }),
  }
}

fn alone(gait: Gait, ground: Ground) -> Outcome {
  outcome_of(gait, Conditions { support: 0, ground })
}

// Whether it's that calf, and its results are what the calf's trial gait does with no sling.
pub spec fn Member.is_record_of(self, hour: Hour) -> Bool {
  @seed == hour.calf.seed
    and @twin_of == hour.twin_of
    and @gait == hour.trial_gait()
    and every ground: Ground {
      @result_on(ground) == outcome_of(@gait, Conditions { support: 0, ground })
    }
}

pub fn Member.label(self) -> Text { "{Calf(@seed).name()} {@number}" }

// Twins share a name, so this still works once the elder has left the herd.
pub fn Member.twin_label(self) -> Text? { "{Calf(@seed).name()} {try @twin_of}" }

pub fn Member.result_on(self, ground: Ground) -> Outcome { @results[Int(ground)] }

fn Member.arrivals(self) -> Int { @results.count(walk => walk.ending == :reached_bottle) }

fn Member.distance(self) -> Int { @results.sum(walk => walk.distance) }

// Each time is cut to whole hundredths before they're added up.
fn Member.time(self) -> Int {
  @results.sum(walk => if walk.ending == :reached_bottle { walk.hundredths() } else { 0 })
}

pub spec fn Member.outranks(self, other: Member) -> Bool {
  if @arrivals() != other.arrivals() { return @arrivals() > other.arrivals() }
  if @distance() != other.distance() { return @distance() > other.distance() }
  if @time() != other.time() { return @time() < other.time() }
  @number < other.number
}

// Whoever has the lesser of these ranks higher.
pub fn Member.standing(self) -> (Int, Int, Int, Int) {
  (-@arrivals(), -@distance(), @time(), @number)
}
