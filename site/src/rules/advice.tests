import ../tests/calves {
  accomplished, advised, leaner_with_every_milestone, on_grass, train, trained, well_taught,
}
import ./calf { hour_seconds }

test "a keeper who follows the advice gets most calves running within the hour" {
  set_time_limit(120s)
  hours = List.filled_by(20, seed => advised(u32(seed), hour_seconds))
  expect hours.count(hour => hour.has_met(:bottle)) >= 18
  expect hours.count(hour => hour.has_met(:run)) >= 14
}

test "the advice suits the height of the sling" {
  var hour = Hour(2)
  expect advise(hour, on_grass(0)) == :begin
  _ = train(edit hour, 60, 1)
  expect [0, 60, 100].map(support => advise(hour, on_grass(support)))
    == [:raise, :keep_going, :leaning]

  var taught = well_taught()
  taught.nap()
  expect [0, 22, 40].map(support => advise(taught, on_grass(support)))
    == [:own_legs, :take_off, :lower]

  var shaky = trained(1, [55, 48], 20)
  shaky.nap()
  expect outcome_of(shaky.calf.gait, on_grass(48)).hundredths() > 600
  expect advise(shaky, on_grass(48)) == :firming
}

test "the advice puts a nap before anything else" {
  var hour = Hour(2)
  for _ in 0..10 { _ = hour.walk_alone(:grass) }

  expect advise(hour, on_grass(60)) == :begin
  _ = hour.walk_alone(:grass)
  expect advise(hour, on_grass(60)) == :nap_soon
  for _ in 0..6 { _ = hour.walk_alone(:grass) }

  expect advise(hour, on_grass(60)) == :nap_now
}

test "a calf that has learned to lean isn't ready for the herd, whatever it did before" {
  var hour = accomplished()
  hour.nap()
  expect advise(hour, on_grass(95)) == :done_early

  hour = leaner_with_every_milestone(3600)
  hour.nap()
  expect hour.has_met_all() and outcome_of(hour.calf.gait, on_grass(0)).ending == :fell
  expect advise(hour, on_grass(95)) == :leaning
}

test "a calf that's ready for the herd is offered a better trial only before 60:00" {
  var hour = accomplished()
  while hour.calf.seconds < 3300 {
    _ = hour.walk_alone(:straw)
    hour.nap()
  }

  while hour.calf.seconds < 3585 { _ = hour.walk_alone(:straw) }

  expect hour.calf.seconds == 3585 and advise(hour, on_grass(0)) == :done_early
  _ = hour.walk_alone(:straw)
  expect advise(hour, on_grass(0)) == :done
}
