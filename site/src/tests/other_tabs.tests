// What another tab's walks, naps and newborns do to this tab's walk, offer, sling and ground.
import test_tabs { BrowserTab, css, wait }
import ../rules/hour { Hour, trail_at }
import ../words
import ./calves {
  after_letting_go, carried_and_never_let_go, herd_of_neema, herd_of_tamu, hold, muddied, on_grass,
  well_taught, worn_out,
}
import ./helpers {
  bring, choose_trail, doing, news, offer, open_slowly, open_with, open_with_herd, practice_quickly,
  raise_twin, row, saved, say_yes, sling_and_ground, store_hour, text, wait_for_try,
}

with test_tabs

test "two tabs share one calf, and the one that hears of a try stops its own" {
  (first, second) = (open_with(Hour(2)), open_slowly())
  first.click("Practice")
  wait(1s)
  second.click("Practice")
  wait(9s)
  expect text(first, "#clock") == "0:15 of 60:00" and text(second, "#clock") == "0:15 of 60:00"
  expect first.is_visible("Pause") and second.is_visible("Practice")
}

test "a walk isn't counted for a calf that another tab has changed, even if this tab missed that" {
  set_time_limit(120s)
  taught = well_taught()
  tab = open_with(Hour(2))
  tab.click("10×")
  tab.click(each("Let go", "Practice"))
  store_hour(tab, taught, is_heard: false)
  wait(2s)
  expect saved(tab) == taught and tab.count(css(".toast")) == 0
  expect doing(tab).contains("is waiting") and text(tab, "#clock") == words.age(taught.calf.seconds)
}

test "a calf's walk isn't counted for its twin, even by a tab that missed the birth" {
  twin = Hour(100, birth: 1, twin_of: 1)
  tab = open_with(Hour(100))
  tab.click("10×")
  tab.click(each("Let go", "Practice"))
  store_hour(tab, twin, is_heard: false)
  wait(2s)
  expect saved(tab) == twin
}

test "nobody wins if another tab has worn the calf out meanwhile" {
  set_time_limit(120s)
  tab = open_with_herd(Hour(100), herd_of_neema())
  tab.click("Race Neema 1")
  hour = worn_out(Hour(100), :grass)
  store_hour(tab, hour, is_heard: false)
  wait(6s)
  expect not news(tab).contains("Neema 1 wins") and saved(tab) == hour
}

test "a twin that's raised in another tab gets nothing from its elder's trail" {
  set_time_limit(120s)
  (first, second) = (open_with(muddied()), open_slowly())
  choose_trail(first, "40:15")
  choose_trail(second, "40:15")
  first.click(bring)
  wait(1s)
  say_yes(second)
  raise_twin(second, "Jua 1")
  wait(9s)
  for tab in [first, second] {
    expect saved(tab) == Hour(105, birth: 2, twin_of: 1) and text(tab, "#clock") == "0:00 of 60:00"
    expect tab.count(css(".trail")) == 0 and offer(tab) == ""
    expect row(tab, 1, ".trial") == "5.28 s|5.15 s|5.63 s|5.17 s"
  }
}

test "a tab that missed a walk, or the birth of a twin with the same trails, counts nothing" {
  set_time_limit(120s)
  (hour, is_twin) = (hold(Hour(2), 60, :grass, until: 150), each(false, true))
  var other = hold(Hour(2, birth: if is_twin { 1 } else { 0 }), 60, :grass, until: 150)
  if not is_twin { _ = other.practice(on_grass(0)) }

  tab = open_with(hour)
  choose_trail(tab, words.clock(hour.diary[0].seconds))
  tab.click(bring)
  store_hour(tab, other, is_heard: false)
  wait(9s)
  expect other.diary == hour.diary and saved(tab) == other
  expect offer(tab) == "" and news(tab) == "" and doing(tab) == "Kito is waiting."
}

test "an offer outlasts another tab's nap, and two tabs that both take it count one walk" {
  set_time_limit(120s)
  var hour = muddied()
  (first, second) = (open_with(hour), open_slowly())
  choose_trail(first, "40:15")
  second.click("Nap")
  choose_trail(second, "40:15")
  for tab in [first, second] { tab.click(bring) }

  wait(9s)
  hour.nap()
  _ = hour.bring_back(trail_at(hour, "40:15"))
  expect saved(first) == hour and offer(first) == "" and offer(second) == ""
}

test "a nap in one tab keeps what the calf learned in another" {
  set_time_limit(120s)
  var hour = Hour(2)
  (first, second) = (open_with(hour), open_slowly())
  practice_quickly(first)
  wait_for_try(first, 4)
  second.click("Nap")
  wait(2s)
  for _ in 0..4 { _ = hour.practice(on_grass(60)) }

  hour.nap()
  expect saved(first) == hour and hour.calf.gait != Hour(2).calf.gait
  expect text(first, "#clock") == "4:00 of 60:00" and text(second, "#clock") == "4:00 of 60:00"
}

test "a nap in another tab stops a gait on its way back, and leaves the trail's sling and offer" {
  set_time_limit(120s)
  first = open_with(carried_and_never_let_go())
  second = open_slowly()
  choose_trail(first, "33:15")
  first.click(bring)
  wait(1s)
  second.click("Nap")
  expect sling_and_ground(first) == "30 Grass" and text(first, "#clock") == "58:00 of 60:00"
  expect offer(first) == "Trail of 33:15" and doing(first) == "Neema is waiting."
}

test "a nap in another tab leaves the sling and the ground of a calf that's waiting" {
  set_time_limit(120s)
  (first, second) = (open_with(muddied()), open_slowly())
  first.click("Stones")
  first.type("Sling height", "100")
  second.click("Nap")
  expect sling_and_ground(first) == "100 Stones" and text(first, "#clock") == "58:00 of 60:00"
}

// Its first trail was left at 60 on grass, and its last at 70 on straw.
fn beginner(birth: Size = 0) -> Hour {
  hold(hold(Hour(2, birth: birth), 60, :grass, until: 30), 70, :straw, until: 150)
}

fn open_on_stones() -> BrowserTab {
  tab = open_with_herd(beginner(), herd_of_tamu())
  tab.click("10×")
  tab.click("Stones")
  tab.type("Sling height", "100")
  tab
}

type Activity = waiting | practicing | after_a_try | alone | racing | replaying | bringing_back

fn begin(tab: BrowserTab, activity: Activity) {
  match activity {
    :waiting => {}
    :practicing | :after_a_try => tab.click("Practice")
    :alone => tab.click("Let go")
    :racing => tab.click("Race Tamu 1")
    :replaying | :bringing_back => tab.click(css("li:first-child > .trail"))
  }

  if activity == :bringing_back { tab.press("b") }
  while activity == :after_a_try and saved(tab) == beginner() { wait(250ms) }

  if activity == :after_a_try { tab.click("Mud") }
}

test "whatever this tab is doing, and whenever it learns of a nap, its sling and ground stay" {
  set_time_limit(120s)
  tab = open_on_stones()
  begin(tab, each(Activity.all))
  chosen = sling_and_ground(tab)
  var hour = saved(tab) else panic("nothing is saved")
  hour.nap()
  store_hour(tab, hour, is_heard: each(true, false))
  wait(9s)
  expect sling_and_ground(tab) == chosen

  // A tab that missed the nap finds out when it next saves.
  tab.press("l")
  wait(4s)
  expect sling_and_ground(tab) == chosen and tab.count(css(".nap")) == 1
}

test "after another tab's walk or new calf, they're as a reload would have them, nap or no nap" {
  set_time_limit(120s)
  (hour, expected) = each(
    (hold(beginner(), 80, :mud, until: 240), "80 Mud"),
    (after_letting_go(beginner(), :mud), "70 Straw"),
    (Hour(2, birth: 1), "60 Grass"),
    (beginner(birth: 1), "70 Straw"),
  )

  var other = copy hour
  if each(false, true) { other.nap() }
  tab = open_on_stones()
  store_hour(tab, other)
  expect sling_and_ground(tab) == expected
}

test "a nap that follows another tab's walk leaves what was chosen in between" {
  set_time_limit(120s)
  (first, second) = (open_on_stones(), open_slowly())
  second.click("Let go")
  wait(4s)
  expect sling_and_ground(first) == "70 Straw"
  first.click("Mud")
  second.click("Nap")
  expect sling_and_ground(first) == "70 Mud" and first.count(css(".nap")) == 1
}
