// What another tab's doings do to this one's sling and ground.
import test_tabs { BrowserTab, css, wait }
import ../rules/hour { Hour }
import ./calves { after_letting_go, carried_and_never_let_go, herd_of_tamu, hold, muddied }
import ./helpers {
  choose_trail, doing, offer, open_slowly, open_with, open_with_herd, saved, sling_and_ground,
  store_hour, text,
}

with test_tabs

test "a nap in another tab stops a gait on its way back, and leaves the trail's sling and offer" {
  set_time_limit(120s)
  first = open_with(carried_and_never_let_go())
  second = open_slowly()
  choose_trail(first, "33:15")
  first.click("Bring this gait back")
  wait(1s)
  second.click("Nap")
  expect sling_and_ground(first) == "30 Grass" and text(first, "#clock") == "58:00 of 60:00"
  expect offer(first) == "Trail of 33:15" and doing(first) == "Neema is waiting."
}

test "a nap in another tab leaves the sling and the ground of a calf that's waiting" {
  set_time_limit(120s)
  (first, second) = (open_with(muddied()), open_slowly())
  first.click("Stones")
  first.type("Sling height", "100")
  second.click("Nap")
  expect sling_and_ground(first) == "100 Stones" and text(first, "#clock") == "58:00 of 60:00"
}

// Its first trail was left at 60 on grass, and its last at 70 on straw.
fn beginner(birth: Size = 0) -> Hour {
  hold(hold(Hour(2, birth: birth), 60, :grass, until: 30), 70, :straw, until: 150)
}

fn open_on_stones() -> BrowserTab {
  tab = open_with_herd(beginner(), herd_of_tamu())
  tab.click("10×")
  tab.click("Stones")
  tab.type("Sling height", "100")
  tab
}

type Activity = waiting | practicing | after_a_try | alone | racing | replaying | bringing_back

fn begin(tab: BrowserTab, activity: Activity) {
  match activity {
    :waiting => {}
    :practicing | :after_a_try => tab.click("Practice")
    :alone => tab.click("Let go")
    :racing => tab.click("Race Tamu 1")
    :replaying | :bringing_back => tab.click(css("li:first-child > .trail"))
  }

  if activity == :bringing_back { tab.press("b") }
  while activity == :after_a_try and saved(tab) == beginner() { wait(250ms) }

  if activity == :after_a_try { tab.click("Mud") }
}

test "whatever this tab is doing, and whenever it learns of a nap, its sling and ground stay" {
  set_time_limit(120s)
  tab = open_on_stones()
  begin(tab, each(Activity.all))
  chosen = sling_and_ground(tab)
  var hour = saved(tab) else panic("nothing is saved")
  hour.nap()
  store_hour(tab, hour, is_heard: each(true, false))
  wait(9s)
  expect sling_and_ground(tab) == chosen

  // A tab that missed the nap finds out when it next saves.
  tab.press("l")
  wait(4s)
  expect sling_and_ground(tab) == chosen and tab.count(css(".nap")) == 1
}

test "after another tab's walk or new calf, they're as a reload would have them, nap or no nap" {
  set_time_limit(120s)
  (hour, expected) = each(
    (hold(beginner(), 80, :mud, until: 240), "80 Mud"),
    (after_letting_go(beginner(), :mud), "70 Straw"),
    (Hour(2, birth: 1), "60 Grass"),
    (beginner(birth: 1), "70 Straw"),
  )

  var other = copy hour
  if each(false, true) { other.nap() }
  tab = open_on_stones()
  store_hour(tab, other)
  expect sling_and_ground(tab) == expected
}

test "a nap that follows another tab's walk leaves what was chosen in between" {
  set_time_limit(120s)
  (first, second) = (open_on_stones(), open_slowly())
  second.click("Let go")
  wait(4s)
  expect sling_and_ground(first) == "70 Straw"
  first.click("Mud")
  second.click("Nap")
  expect sling_and_ground(first) == "70 Mud" and first.count(css(".nap")) == 1
}
