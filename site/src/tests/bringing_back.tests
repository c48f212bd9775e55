// The offer of a chosen trail's gait, and the try that brings it back.
import test_tabs { BrowserTab, css, wait }
import ../rules/hour { trail_at }
import ../words
import ./calves {
  carried_and_never_let_go, herd_of_tamu, leaner_before_its_trial, muddied, well_taught, worn_out,
}
import ./helpers {
  bring, bring_back, choose_trail, doing, let_go, news, offer, open_with, open_with_herd, row,
  saved, say_yes, text, toast, wait_for_end,
}

with test_tabs

fn chart_size(tab: BrowserTab) -> Int { tab.count(css(".lifts circle")) }

test "a run that was lost in the mud comes back, with its sling and its ground" {
  set_time_limit(120s)
  tab = open_with(muddied())
  expect text(tab, "#energy") == "80%" and tab.count(css(".trail")) == 58 and offer(tab) == ""
  expect tab.attribute("Mud", "aria-pressed") == "true"
  choose_trail(tab, "40:15")
  wait(9s)
  expect doing(tab) == "Jua is waiting." and offer(tab) == "Trail of 40:15"

  tab.click(bring)
  expect doing(tab) == "Trying the gait of 40:15 again." and news(tab).starts_with("The pale calf")
  expect tab.attribute("Grass", "aria-pressed") == "true" and text(tab, "#sling-setting") == "Off"
  wait(9s)
  expect news(tab)
    == "The gait of 40:15 is back: reached the bottle in 4.88 s, unaided. "
      + "The one it replaces reached the bottle in 5.15 s."
  expect text(tab, "#clock") == "55:15 of 60:00" and text(tab, "#energy") == "77%"
  expect tab.count(css(".trail")) == 59 and text(tab, ".met b").contains("Mudlark")
  expect doing(tab) == "Jua is waiting." and not tab.is_visible(bring)

  tab.reload()
  let_go(tab)
  expect news(tab) == "On its own: reached the bottle in 4.88 s."
  say_yes(tab)
  expect row(tab, 1, ".title") == "can run" and chart_size(tab) == 58
  expect row(tab, 1, ".trial") == "5.25 s|4.88 s|7.00 s|4.85 s"
}

test "a gait that comes back in the sling earns nothing until the calf is let go" {
  set_time_limit(120s)
  tab = open_with(carried_and_never_let_go())
  expect text(tab, "#energy") == "54%" and tab.value("Sling height") == "95"
  bring_back(tab, "33:15")
  expect news(tab)
    .starts_with("The gait of 33:15 is back: reached the bottle in 4.38 s, with 7% on the sling.")
  expect tab.value("Sling height") == "30" and text(tab, "#energy") == "51%"
  expect tab.count(css(".met")) == 0 and toast(tab) == ""

  tab.click("Let go")
  wait(6s)
  expect news(tab) == "On its own: reached the bottle in 4.63 s."
  expect toast(tab).starts_with("A run of its own!")
}

test "a gait that comes back after 60:00 changes the report, but not the trial" {
  set_time_limit(120s)
  tab = open_with(leaner_before_its_trial())
  tab.click("Report")
  expect text(tab, "#report-title") == "Bahati has lost the knack"
  expect text(tab, ".report dd").starts_with("155|63|")
  tab.click("Stay a little longer")
  bring_back(tab, "40:15")
  expect news(tab).starts_with("The gait of 40:15 is back: reached the bottle in 4.75 s, unaided.")

  tab.click("Report")
  expect text(tab, "#report-title") == "Bahati can run"
  expect text(tab, ".report dd").starts_with("156|64|")
  tab.click("Stay a little longer")
  say_yes(tab)
  expect row(tab, 1, ".trial") == "fell at 0.51 m|fell at 0.64 m|fell at 0.11 m|fell at 1.10 m"
  expect chart_size(tab) == 63
}

test "a gait that comes back at just 60:00 brings the report, and is in time for the trial" {
  set_time_limit(120s)
  var hour = muddied()
  hour.nap()
  for _ in 0..7 { _ = hour.walk_alone(:grass) }

  tab = open_with(hour)
  expect text(tab, "#clock") == "59:45 of 60:00"
  bring_back(tab, "40:15")
  expect text(tab, ".report hgroup > *") == "60 minutes old|Jua can run"
  tab.click("Stay a little longer")
  say_yes(tab)
  expect row(tab, 1, ".trial") == "5.25 s|4.88 s|7.00 s|4.85 s"
}

test "the caption says so if a trail's gait is no better, and the calf keeps the one it has" {
  set_time_limit(120s)
  var hour = well_taught()
  (before, choice) = (hour, hour.choose(0) else panic("no trail"))
  verdict = hour.bring_back(choice) else panic("it isn't offered")
  time = words.clock(choice.trail.seconds)
  tab = open_with(before)
  bring_back(tab, time)
  expect news(tab)
    == "The gait of {time} is no better, so it’s dropped: {words.how_far(choice.trail.outcome)}, "
      + "{words.how_helped(choice.trail.outcome)}. The one that stays {words.how_far(verdict.usual)}."
  expect saved(tab) == hour and hour.calf.gait == before.calf.gait and offer(tab) == ""
}

test "the offer follows the trail that's chosen, and there's none for the present gait" {
  set_time_limit(120s)
  tab = open_with(muddied())
  for (time, offered) in [("40:15", "Trail of 40:15"), ("54:45", ""), ("47:15", "Trail of 47:15")] {
    choose_trail(tab, time)
    expect offer(tab) == offered and tab.is_visible(bring) == (offered != "")
  }
}

test "a walk that's interrupted costs nothing, and leaves the offer" {
  set_time_limit(120s)
  hour = muddied()
  tab = open_with(hour)
  choose_trail(tab, "40:15")
  for keys in [["w"], ["p", "p"], ["l", "w"]] {
    tab.click(bring)
    wait(1s)
    expect doing(tab) == "Trying the gait of 40:15 again."
    for key in keys { tab.press(key) }

    wait(6s)
    expect doing(tab) == "Jua is waiting." and saved(tab) == hour and offer(tab) == "Trail of 40:15"
  }

  tab.click(bring)
  tab.click("Mud")
  wait(6s)
  expect doing(tab) == "Jua is waiting." and saved(tab) == hour and offer(tab) == "Trail of 40:15"
}

test "a gait can't be brought back while the calf is worn out, napping or on its own" {
  set_time_limit(120s)
  tab = open_with(worn_out(muddied(), :mud))
  choose_trail(tab, "40:15")
  wait(9s)
  for (key, state) in [("w", "Jua is worn out."), ("n", "Jua is napping"), ("l", "No sling.")] {
    tab.press(key)
    tab.press_in(bring, "enter")
    expect tab.is_disabled(bring) and tab.is_disabled("Let go") and doing(tab).starts_with(state)
    expect tab.attribute("Mud", "aria-pressed") == "true"
    if key == "n" {
      wait(5s)
      expect tab.is_enabled(bring)
    }
  }

  wait_for_end(tab)
  expect offer(tab) == ""
}

test "bringing a gait back stops practice, and counts once however often it's pressed" {
  set_time_limit(120s)
  var hour = muddied()
  tab = open_with(hour)
  choose_trail(tab, "40:15")
  tab.click("Practice")
  tab.double_click(bring)
  wait(16s)
  _ = hour.bring_back(trail_at(hour, "40:15"))
  expect saved(tab) == hour and doing(tab) == "Jua is waiting."
}

test "the report's best walk can be brought back" {
  set_time_limit(120s)
  tab = open_with(leaner_before_its_trial())
  tab.click("Report")
  tab.click("Watch its best walk")
  expect offer(tab) == "Trail of 40:15"
}

test "a key takes the offer from the strip, if there is one, and keeps the keeper's place" {
  set_time_limit(120s)
  tab = open_with(muddied())
  tab.press("b")
  expect doing(tab) == "Jua is waiting."

  trail = css(".trail[aria-label^='At 40:15 ']")
  tab.press_in(trail, "enter")
  tab.press("b")
  wait(6s)
  expect news(tab).starts_with("The gait of 40:15 is back") and tab.is_focused(trail)
}

test "the offer comes just before the controls, and Tab goes on from there once it has gone" {
  set_time_limit(120s)
  tab = open_with(muddied())
  choose_trail(tab, "40:15")
  tab.press_in("Practice", "shift+tab")
  expect tab.is_focused(bring)
  tab.press("enter")
  wait(6s)
  tab.press("tab")
  expect news(tab).starts_with("The gait of 40:15 is back") and tab.is_focused("Practice")
}

test "on any screen, the offer is in sight under the picture, and moves nothing below it" {
  set_time_limit(120s)
  (width, height) = each((320, 568), (390, 700), (740, 360), (1280, 800))
  tab = open_with(muddied())
  tab.resize(width, height)
  stage_height = tab.bounding_box(css("#stage")).height
  choose_trail(tab, "40:15")
  wait(1s)
  (picture, button) = (tab.bounding_box(css("#paddock")), tab.bounding_box(bring))
  expect picture.y > -1.0 and picture.y + picture.height <= button.y
  expect button.y + button.height <= F64(height) and button.x + button.width <= F64(width)
  expect tab.bounding_box(css("#stage")).height.is_near(stage_height, 0.1)
  expect not tab.overflows_horizontally(css("html"))
}

test "a gait that came back while nothing could be saved runs the next race, and is saved with it" {
  set_time_limit(120s)
  var hour = muddied()
  tab = open_with_herd(hour, herd_of_tamu())
  tab.set_storage_full(true)
  bring_back(tab, "40:15")
  expect saved(tab) == hour

  tab.set_storage_full(false)
  tab.click("Race Tamu 1")
  wait_for_end(tab)
  _ = hour.bring_back(trail_at(hour, "40:15"))
  _ = hour.walk_alone(:grass)
  expect news(tab).starts_with("Jua wins: Jua reached the bottle in 4.88 s") and saved(tab) == hour
}
