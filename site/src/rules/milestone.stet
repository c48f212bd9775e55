// The things that a calf can achieve in its first hour. It has to do each one by itself.
import ./ground { Ground }
import ./walk { Outcome }

pub table Milestone | title: Str         | goal: Str {
  first_steps       | "First steps"      | "Cover 1 m"
  upright           | "On its feet"      | "End a walk without falling"
  bottle            | "The bottle"       | "Go all 10 m"
  stones            | "Sure-footed"      | "Reach the bottle over stones"
  mud               | "Mudlark"          | "Reach the bottle through mud"
  run               | "A run of its own" | "Reach the bottle in 5 s or less"
}

pub fn Milestone.is_met(self, outcome: Outcome, ground: Ground) -> Bool {
  claim if result { outcome.is_unaided() }

  // 601 ticks are 5.008 s, which shows as 5.00 s and counts as that. 602 show as 5.01 s.
  claim if self == :run and outcome.is_unaided() {
    result == (outcome.ending == :reached_bottle and outcome.ticks <= 601)
  }

  has_arrived = outcome.ending == :reached_bottle
  outcome.is_unaided() and match self {
    :first_steps => outcome.distance >= 100
    :upright => outcome.ending != :fell
    :bottle => has_arrived
    :stones => has_arrived and ground == :stones
    :mud => has_arrived and ground == :mud
    :run => has_arrived and outcome.hundredths() <= 500
  }
}

// Two milestones are for reaching the bottle on one ground each. Any ground will do for the rest.
pub proof fn milestones_need_their_ground(outcome: Outcome, ground: Ground, other: Ground) {
  spec did_it_alone = outcome.is_unaided() and outcome.ending == :reached_bottle
  claim Milestone.mud.is_met(outcome, ground) == (did_it_alone and ground == :mud)
  claim Milestone.stones.is_met(outcome, ground) == (did_it_alone and ground == :stones)
  claim every milestone: Milestone {
    milestone is :mud | :stones
      or milestone.is_met(outcome, ground) == milestone.is_met(outcome, other)
  }
}

fn met_by(outcome: Outcome, ground: Ground) -> List<Milestone> {
  Milestone.all.filter(milestone => milestone.is_met(outcome, ground))
}

test "each milestone needs just what its goal says" {
  fall = Outcome { ending: :fell, distance: 99, ticks: 300, sling_percent: 0 }
  expect met_by(fall, :mud) == []
  expect met_by(Outcome { ..fall, distance: 100 }, :mud) == [:first_steps]
  expect met_by(Outcome { ..fall, ending: :out_of_time }, :stones) == [:upright]

  walk = Outcome { ending: :reached_bottle, distance: 1000, ticks: 602, sling_percent: 0 }
  expect met_by(walk, :grass) == [:first_steps, :upright, :bottle]
  expect met_by(walk, :mud) == [:first_steps, :upright, :bottle, :mud]
  expect met_by(Outcome { ..walk, ticks: 601 }, :stones)
    == [:first_steps, :upright, :bottle, :stones, :run]
  expect met_by(Outcome { ..walk, ticks: 600, sling_percent: 1 }, :stones) == []
}
