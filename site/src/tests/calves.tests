// The calves and the herds that tests share, and the ways of raising them. A calf comes as an Hour.
import ../rules/advice { Advice, advise }
import ../rules/calf { Verdict, drowsy_energy, hour_seconds }
import ../rules/ground { Ground }
import ../rules/herd { Herd }
import ../rules/hour { Hour }
import ../rules/sling { Support }
import ../rules/walk { Conditions }

pub fn on_grass(support: Support) -> Conditions { Conditions { support, ground: :grass } }

// The calf naps if it's drowsy, which gives no verdict, and otherwise makes a try.
fn nap_or_try(edit hour: Hour, conditions: Conditions) -> Verdict? {
  if hour.calf.energy >= drowsy_energy { return hour.practice(conditions) }
  hour.nap()
  none
}

// Goes on until the clock is at `until` or later, so the last thing may be a nap.
pub fn hold(take hour: Hour, support: Support, ground: Ground, until: Int = hour_seconds) -> Hour {
  while hour.calf.seconds < until { _ = nap_or_try(edit hour, Conditions { support, ground }) }

  hour
}

// Goes on until it has made that many tries on grass, so the last thing is always a try.
pub fn train(edit hour: Hour, support: Support, tries: Int) -> List<Verdict> {
  var verdicts = List<Verdict>()
  while verdicts.size < tries {
    if nap_or_try(edit hour, on_grass(support)) is some(verdict) { verdicts.push(verdict) }
  }

  verdicts
}

// A newborn that has spent its whole hour in one sling on one ground.
pub fn held(seed: u32, support: Support, ground: Ground) -> Hour {
  hold(Hour(seed), support, ground)
}

// A newborn that has made that many tries in each of these slings in turn.
pub fn trained(seed: u32, supports: [Support], tries: Int) -> Hour {
  var hour = Hour(seed)
  for support in supports { _ = train(edit hour, support, tries) }

  hour
}

// A newborn that naps when the advice says so. The rest of it is obeyed after every five tries.
pub fn advised(seed: u32, seconds: Int) -> Hour {
  var hour = Hour(seed), conditions = on_grass(60)
  while hour.calf.seconds < seconds {
    advice = advise(hour, conditions)
    if advice is :nap_now | :nap_soon { hour.nap() }
    if hour.calf.tries % 5 == 0 { obey(advice, edit conditions) }
    _ = hour.practice(conditions)
  }

  hour
}

fn obey(advice: Advice, edit conditions: Conditions) {
  match advice {
    :raise => conditions.support = min(100, conditions.support + 10)
    :leaning | :skill_at_risk | :lower => conditions.support = max(0, conditions.support - 5)
    :take_off => conditions.support = 0
    :both_grounds | :over_stones => conditions.ground = :stones
    :through_mud => conditions.ground = :mud
    else => {}
  }
}

// That calf, once it has been let go on one ground until it has no energy left.
pub fn worn_out(take hour: Hour, ground: Ground) -> Hour {
  while not hour.calf.is_worn_out() { _ = hour.walk_alone(ground) }

  hour
}

// That calf, once it has been let go one more time.
pub fn after_letting_go(take hour: Hour, ground: Ground) -> Hour {
  _ = hour.walk_alone(ground)
  hour
}

// That calf, once it has passed the time in naps and walks alone. It could do with another nap.
pub fn aged(take hour: Hour, seconds: Int) -> Hour {
  while hour.calf.seconds < seconds {
    hour.nap()
    _ = hour.walk_alone(:grass)
  }

  hour
}

// A newborn that has been let go once, and fell.
pub fn fallen(seed: u32) -> Hour { after_letting_go(Hour(seed), :grass) }

// Kito has come down to a low sling, and could reach the bottle without it.
pub fn well_taught() -> Hour { trained(2, [55, 48, 42, 36], 20) }

// Pili has just reached its last milestone, at 29:45.
pub fn accomplished() -> Hour { after_letting_go(advised(0, 1770), :mud) }

fn held_until_forty(seed: u32) -> Hour { hold(Hour(seed), 30, :grass, until: 40 * 60) }

// A newborn that's held at 30 until 40:00, and then let go on grass.
pub fn let_go_at_forty(seed: u32) -> Hour { after_letting_go(held_until_forty(seed), :grass) }

// Jua runs at 40:15, and has lost that to the mud by 55:00.
pub fn muddied() -> Hour { hold(let_go_at_forty(105), 0, :mud, until: 55 * 60) }

// Neema has a quick gait at 33:15, and is at 95 from 40:00 until 55:00. It has no milestone.
pub fn carried_and_never_let_go() -> Hour {
  hold(held_until_forty(104), 95, :grass, until: 55 * 60)
}

// Pili has all six milestones, and then practices at 95 until its clock is at `seconds`.
pub fn leaner_with_every_milestone(seconds: Int) -> Hour {
  hold(accomplished(), 95, :grass, until: seconds)
}

// Bahati runs at 40:15, and can only lean by 60:00, so it falls in its trial.
pub fn leaner_before_its_trial() -> Hour { hold(let_go_at_forty(103), 95, :grass) }

// Wimbo walks well at 60:00 and learns to lean only afterward, so its trial is a good one.
pub fn leaner_after_its_trial() -> Hour {
  var hour = after_letting_go(held(106, 30, :grass), :grass)
  _ = train(edit hour, 95, 60)
  hour
}

// They join in this order.
pub fn herd_of(hours: [Hour]) -> Herd {
  var herd = Herd()
  for hour in hours { herd.join(hour) }

  herd
}

// Tamu 1 falls at the start on every ground.
pub fn herd_of_tamu() -> Herd { herd_of([fallen(100)]) }

// Neema 1 reaches the bottle on every ground.
pub fn herd_of_neema() -> Herd { herd_of([held(104, 30, :grass)]) }

// These go from two that only fall to two that always arrive. It takes all of the ranking's four
// tests to put them in order.
pub fn herd_of_nine() -> Herd {
  calves: List<(u32, Support)> = [
    (104, 85), (100, 10), (101, 30), (122, 30), (100, 30), (109, 30), (120, 30), (104, 30),
    (103, 30),
  ]
  herd_of(calves.map(((seed, support)) => held(seed, support, :grass)))
}

// Those nine and three more, of whom Tamu 2 is the next to leave.
pub fn full_herd() -> Herd {
  var herd = herd_of_nine()
  for seed in [105, 108, 112] { herd.join(held(u32(seed), 30, :grass)) }

  herd
}
