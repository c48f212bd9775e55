// When the report comes, and what it shows. Its lessons are in report_lesson.tests.
import test_tabs { BrowserTab, becomes_true, css, wait }
import ../rules/hour { Hour }
import ../rules/milestone { Milestone }
import ../words
import ./calves {
  accomplished, advised, leaner_before_its_trial, leaner_with_every_milestone, muddied,
}
import ./helpers {
  bring, doing, members, news, open_with, practice_quickly, saved, store_hour, text,
}

with test_tabs

// A calf that has only fallen and napped, 17 times each and then `falls` more.
fn idle_hour(falls: Int) -> Hour {
  var hour = Hour(2)
  for _ in 0..17 {
    _ = hour.walk_alone(:straw)
    hour.nap()
  }

  for _ in 0..falls { _ = hour.walk_alone(:straw) }

  hour
}

test "practice stops for the report when the hour is up, and can go on afterward" {
  tab = open_with(idle_hour(17))
  expect text(tab, "#clock") == "59:30 of 60:00"
  tab.type("Sling height", "0")
  practice_quickly(tab)
  wait(2s)
  expect text(tab, "#report-title") == "Kito is still finding its legs"
  expect text(tab, ".report dd") == "2|0|17|None" and not tab.is_visible("Watch its best walk")
  expect text(tab, "#clock") == "60:00 of 60:00"

  tab.click("Stay a little longer")
  tab.click("Let go")
  wait(4s)
  expect text(tab, "#clock") == "60:15, past the hour" and tab.count(css(".report")) == 0
}

test "an hour that ends in a nap is reported when the calf wakes, with its best walk to watch" {
  set_time_limit(120s)
  var hour = advised(0, 3420)
  while hour.calf.seconds < 3420 or not hour.calf.can_nap() { _ = hour.walk_alone(:straw) }

  expect hour.calf.seconds < 3600
  tab = open_with(hour)
  tab.click("Nap")
  expect tab.count(css(".report")) == 0
  wait(5s)
  expect text(tab, "#report-title") == "Pili can run"

  unaided =
    hour.diary.filter(entry => entry.outcome.sling_percent == 0 and entry.outcome.distance == 1000)
  best = unaided.min_by(entry => entry.outcome.hundredths()) else panic("it never got there")
  kept = hour.diary.count(entry => entry.kind == :kept)
  expect text(tab, ".report dd")
    == "{hour.calf.tries}|{kept}|{hour.naps.size + 1}|{words.briefly(best.outcome)}"

  tab.click("Watch its best walk")
  expect doing(tab) == "Replay. {words.story(best)}"
  expect saved(tab)?.calf.gait == hour.calf.gait
}

test "pressing Practice during the nap that ends the hour doesn't put off the report" {
  tab = open_with(idle_hour(17))
  tab.click("10×")
  tab.click("Nap")
  tab.click("Practice")
  wait(3s)
  expect text(tab, "#clock") == "62:30, past the hour" and tab.count(css(".report")) == 1
}

test "whatever is pressed once the hour has ended, the report comes before another try" {
  set_time_limit(120s)
  tab = open_with(idle_hour(18))
  tab.click("10×")
  tab.click(each("Nap", "Let go"))
  wait(1s)
  expect (saved(tab)?.calf.seconds else 0) >= 3600 and tab.count(css(".report")) == 0

  tab.click(each("Practice", "Mud", css("li:last-child > .trail"), "1×"))
  wait(5s)
  expect tab.count(css(".report")) == 1 and saved(tab)?.calf.tries == 0
}

test "the last milestone brings the report early" {
  set_time_limit(120s)
  var hour = advised(0, 1770)
  expect Milestone.all.filter(milestone => not hour.has_met(milestone)) == [:mud]

  tab = open_with(hour)
  tab.click("Mud")
  tab.click("Let go")
  wait(11s)
  expect text(tab, ".report hgroup > *") == "29 minutes old|Pili can run"
}

test "a calf that ran, and then learned to lean, isn't said to run" {
  set_time_limit(120s)
  var hour = leaner_with_every_milestone(3400)
  while hour.calf.seconds < 3585 { _ = hour.walk_alone(:straw) }

  tab = open_with(hour)
  tab.click("Let go")
  wait(9s)
  expect news(tab).starts_with("On its own: fell") and tab.count(css(".report .met")) == 6
  expect text(tab, "#report-title") == "Pili has lost the knack"
}

test "a drag that the report interrupts doesn't stay stuck to the pointer" {
  tab = open_with(idle_hour(17))
  tab.point_at(css("#grip"), 100.0, 150.0)
  tab.pointer_down()
  tab.press("n")
  wait(5s)
  tab.pointer_up()
  tab.click("Stay a little longer")
  tab.point_at(css("#grip"), 100.0, 50.0)
  expect tab.value("Sling height") == "60"
}

test "a report that a reload cut off can be opened, as often as it's asked for" {
  tab = open_with(idle_hour(17))
  expect text(tab, "#clock") == "59:30 of 60:00" and not tab.is_visible("Report")
  tab.click("Nap")
  wait(1s)
  tab.reload()
  expect text(tab, "#clock") == "62:30, past the hour" and tab.is_visible("Report")

  for _ in 0..3 {
    expect tab.count(css(".report")) == 0
    tab.click("Report")
    expect text(tab, ".report hgroup > *") == "62 minutes old|Kito is still finding its legs"
    tab.click("Stay a little longer")
  }
}

test "however an hour comes to the page, it has a Report button just if it's over or all done" {
  set_time_limit(120s)
  tab = open_with(Hour(2))
  for (hour, clock, milestones, has_button) in [
    (idle_hour(18), "59:45", 0, false),
    (idle_hour(19), "60:00", 0, true),
    (advised(0, 1770), "29:30", 5, false),
    (accomplished(), "29:45", 6, true),
    (Hour(0), "0:00", 0, false),
    (leaner_with_every_milestone(1800), "30:00", 6, true),
  ] {
    store_hour(tab, hour)
    expect words.clock(hour.calf.seconds) == clock and tab.count(css(".met")) == milestones
    expect tab.is_visible("Report") == has_button
    tab.reload()
    expect tab.is_visible("Report") == has_button and tab.count(css(".report")) == 0
  }
}

test "Report stops whatever is playing, and changes nothing that's saved" {
  set_time_limit(120s)
  tab = open_with(idle_hour(19))
  for control in [
    css("button", text: "Nap"),
    css("button", text: "Practice"),
    css("li:last-child > .trail"),
  ] {
    tab.click(control)
    wait(1s)
    before = tab.stored(:local, "hour")
    expect doing(tab) != "Kito is waiting."
    tab.click("Report")
    expect tab.count(css(".report")) == 1 and doing(tab) == "Kito is waiting."

    for key in ["p", "l"] { tab.press(key) }

    wait(9s)
    tab.click("Stay a little longer")
    expect tab.stored(:local, "hour") == before and text(tab, "#clock") == "63:00, past the hour"
    expect doing(tab) == "Kito is waiting."
  }
}

test "a walk alone that Report cuts short doesn't count" {
  set_time_limit(120s)
  hour = accomplished()
  tab = open_with(hour)
  tab.click("Let go")
  wait(2s)
  tab.click("Report")
  wait(7s)
  expect text(tab, ".report hgroup > *") == "29 minutes old|Pili can run" and saved(tab) == hour
}

test "a report that's asked for while it's due comes at once, and not again" {
  tab = open_with(idle_hour(17))
  tab.click("Nap")
  tab.click("Report")
  tab.click("Stay a little longer")
  wait(5s)
  expect tab.count(css(".report")) == 0
}

test "the Report button fits a phone" {
  tab = open_with(idle_hour(20))
  for width in [320, 360, 390, 430] {
    tab.resize(width, 700)
    button = tab.bounding_box("Report")
    expect 0.0 <= button.x and button.x + button.width <= F64(width)
    expect not tab.overflows_horizontally(css("html"))
  }
}

test "the report offers a new calf, and stays open unless one comes" {
  set_time_limit(120s)
  tab = open_with(idle_hour(19))
  tab.resize(320, 700)
  tab.click("Report")
  expect not tab.overflows_horizontally(css(".report"))
  tab.click(css(".report button", text: "New calf"))
  tab.click("Stay with Kito")
  expect tab.count(css(".report")) == 1 and saved(tab) == idle_hour(19)

  tab.click(css(".report button", text: "New calf"))
  tab.click("Start again")
  expect tab.count(css(".report")) == 0 and members(tab) == ["Kito 1"]
  expect text(tab, "#clock") == "0:00 of 60:00"
}

test "a short screen shows the report's title and lesson, and each button as it gets the focus" {
  set_time_limit(120s)
  (width, height) = each((390, 700), (320, 480), (740, 360))
  tab = open_with(leaner_before_its_trial())
  tab.resize(width, height)
  tab.click("Report")
  wait(1s)
  (report, footer) = (tab.bounding_box(css(".report")), tab.bounding_box(css(".report footer")))
  for part in ["#report-title", ".report > p"] {
    box = tab.bounding_box(css(part))
    expect box.y >= report.y >= 0.0 and box.y + box.height <= min(footer.y, F64(height))
  }

  for label in ["Stay a little longer", "New calf", "Watch its best walk"] {
    button = css(".report button", text: label)
    box = tab.bounding_box(button)
    expect tab.is_focused(button) and box.y >= report.y and box.y + box.height <= F64(height)
    tab.press("shift+tab")
  }

  // The buttons hide nothing that can't be scrolled to.
  tab.scroll_by(css(".report"), 0.0, 2000.0)
  wait(1s)
  last = tab.bounding_box(css(".report li:last-child"))
  expect last.y >= report.y and last.y + last.height <= tab.bounding_box(css(".report footer")).y
}

// Presses "Watch its best walk", which for Jua is that of 40:15, and looks on while it plays.
fn expect_best_walk_in_sight(tab: BrowserTab, height: Int) {
  tab.click("Watch its best walk")
  for _ in 0..4 {
    wait(1s)
    picture = tab.bounding_box(css("#paddock"))
    expect doing(tab).starts_with("Replay. At 40:15 ")
    expect picture.y > -1.0 and picture.y + picture.height < F64(height) + 1.0
  }
}

// Jua at 58:15, when one more nap would end its hour.
fn nearly_grown() -> Hour {
  var hour = muddied()
  hour.nap()
  _ = hour.walk_alone(:mud)
  hour
}

test "on a phone, the best walk plays in sight after the nap that ends the hour" {
  set_time_limit(120s)
  (width, height) = each((375, 553), (740, 360))
  tab = open_with(nearly_grown())
  tab.resize(width, height)
  expect text(tab, "#clock") == "58:15 of 60:00"
  tab.click("Nap")
  wait(5s)
  expect tab.bounding_box(css("#paddock")).y < -100.0
  expect_best_walk_in_sight(tab, height)
}

test "the best walk plays in sight if practice ends the hour while the hoofprints are on the screen" {
  set_time_limit(120s)
  tab = open_with(nearly_grown())
  tab.resize(390, 700)
  practice_quickly(tab)
  tab.hover(css(".ruler"))
  expect becomes_true(20s, () => tab.count(css(".report")) == 1)
  expect tab.bounding_box(css("#paddock")).y < -100.0
  expect_best_walk_in_sight(tab, 700)
}

test "the best walk plays in sight, wherever the closing report gives the focus back" {
  set_time_limit(120s)
  tab = open_with(nearly_grown())
  tab.resize(740, 360)
  control = each(css("button", text: "How it works"), css("li:last-child > .trail"))
  tab.press_in(control, "n")
  wait(5s)
  expect_best_walk_in_sight(tab, 360)
  offer = tab.bounding_box(bring)
  expect tab.is_focused(control) and offer.y + offer.height <= 360.0
}
