import ./calf { hour_seconds, on_grass }
import ./hour { train_hour, well_taught }

// Plays until `seconds`, as a keeper who looks at the advice after every five tries and obeys it.
pub fn advised(seed: u32, seconds: Int) -> Hour {
  var hour = Hour(seed), conditions = on_grass(60)
  while hour.calf.seconds < seconds {
    advice = advise(hour, conditions)
    if advice is :nap_now | :nap_soon { hour.nap() }
    if hour.calf.tries % 5 == 0 { follow(advice, edit conditions) }
    _ = hour.practice(conditions)
  }

  hour
}

// A calf that has just reached its last milestone.
pub fn accomplished() -> Hour {
  var hour = advised(0, 1770)
  _ = hour.walk_alone(:mud)
  hour
}

// That calf, once it has practiced in a high sling until `seconds`.
pub fn spoiled(seconds: Int) -> Hour {
  var hour = accomplished()
  while hour.calf.seconds < seconds { train_hour(edit hour, 95, 1) }

  hour
}

fn follow(advice: Advice, edit conditions: Conditions) {
  match advice {
    :raise => conditions.support = min(100, conditions.support + 10)
    :leaning | :skill_at_risk | :lower => conditions.support = max(0, conditions.support - 5)
    :take_off => conditions.support = 0
    :both_grounds | :over_stones => conditions.ground = :stones
    :through_mud => conditions.ground = :mud
    else => {}
  }
}

test "a keeper who follows the advice gets most calves running within the hour" {
  set_time_limit(120s)
  hours = List.filled_by(20, seed => advised(u32(seed), hour_seconds))
  expect hours.count(hour => hour.has_met(:bottle)) >= 18
  expect hours.count(hour => hour.has_met(:run)) >= 14
}

test "the advice suits the height of the sling" {
  var hour = Hour(2)
  expect advise(hour, on_grass(0)) == :begin
  train_hour(edit hour, 60, 1)
  expect [0, 60, 100].map(support => advise(hour, on_grass(support)))
    == [:raise, :keep_going, :leaning]

  var taught = well_taught()
  taught.nap()
  expect [0, 22, 40].map(support => advise(taught, on_grass(support)))
    == [:own_legs, :take_off, :lower]

  var shaky = Hour(1)
  for support in [55, 48] { train_hour(edit shaky, support, 20) }

  shaky.nap()
  expect outcome_of(shaky.calf.gait, on_grass(48)).hundredths() > 600
  expect advise(shaky, on_grass(48)) == :firming
}

test "the advice puts a nap before anything else" {
  var hour = Hour(2)
  for _ in 0..10 { _ = hour.walk_alone(:grass) }

  expect advise(hour, on_grass(60)) == :begin
  _ = hour.walk_alone(:grass)
  expect advise(hour, on_grass(60)) == :nap_soon
  for _ in 0..6 { _ = hour.walk_alone(:grass) }

  expect advise(hour, on_grass(60)) == :nap_now
}

test "a calf that has learned to lean isn't ready for the herd, whatever it did before" {
  var hour = accomplished()
  hour.nap()
  expect advise(hour, on_grass(95)) == :done_early

  hour = spoiled(3600)
  hour.nap()
  expect hour.has_met_all() and outcome_of(hour.calf.gait, on_grass(0)).ending == :fell
  expect advise(hour, on_grass(95)) == :leaning
}

test "a calf that's ready for the herd is offered a better trial only before 60:00" {
  var hour = accomplished()
  while hour.calf.seconds < 3300 {
    _ = hour.walk_alone(:straw)
    hour.nap()
  }

  while hour.calf.seconds < 3585 { _ = hour.walk_alone(:straw) }

  expect hour.calf.seconds == 3585 and advise(hour, on_grass(0)) == :done_early
  _ = hour.walk_alone(:straw)
  expect advise(hour, on_grass(0)) == :done
}
