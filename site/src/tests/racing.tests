// A race against a member of the herd.
import test_tabs { css, wait }
import ../rules/hour { Hour }
import ./calves { held, herd_of_neema, herd_of_nine, muddied, worn_out }
import ./helpers {
  choose_trail, doing, news, offer, open_with_herd, saved, saved_herd, text, wait_for_end,
}

with test_tabs

test "a race is a walk alone that has a winner, unless the sling moves" {
  set_time_limit(120s)
  var hour = held(103, 30, :grass)
  herd = herd_of_nine()
  tab = open_with_herd(hour, herd)
  tab.click("Race Neema 8")
  expect doing(tab) == "No sling. Bahati is racing Neema 8." and tab.is_disabled("Race Tamu 2")
  wait_for_end(tab)
  expect news(tab)
    == "Bahati wins: Bahati reached the bottle in 4.40 s, and Neema 8 reached the bottle in 4.63 s."

  tab.click("Mud")
  tab.click("Race Neema 8")
  expect not news(tab).contains("wins")
  wait_for_end(tab)
  expect news(tab)
    == "Neema 8 wins: Bahati reached the bottle in 7.22 s, and Neema 8 reached the bottle in 7.17 s."
  _ = hour.walk_alone(:grass)
  _ = hour.walk_alone(:mud)
  expect saved(tab) == hour
    and text(tab, ".met b") == "First steps|On its feet|The bottle|Mudlark|A run of its own"

  tab.click("Race Neema 8")
  wait(1s)
  tab.type("Sling height", "90")
  wait_for_end(tab)
  expect news(tab).starts_with("Nobody wins, since Bahati’s walk doesn’t count: Bahati ")
  expect news(tab).ends_with("% on the sling, and Neema 8 reached the bottle in 7.17 s.")
  expect saved(tab) == hour and saved_herd(tab) == herd
}

test "a member goes on after a newborn has fallen, and earns it nothing" {
  set_time_limit(120s)
  var hour = Hour(100)
  tab = open_with_herd(hour, herd_of_nine())
  tab.click("Race Neema 8")
  wait(4s)
  expect news(tab) == "On its own: fell at the start." and doing(tab).contains("is racing")
  wait_for_end(tab)
  expect news(tab)
    == "Neema 8 wins: Tamu fell at the start, and Neema 8 reached the bottle in 4.63 s."
  _ = hour.walk_alone(:grass)
  expect saved(tab) == hour and tab.count(css(".met")) == 0 and tab.count(css(".toast")) == 0

  tab.click("Race Neema 1")
  wait_for_end(tab)
  expect news(tab) == "It’s a tie: Tamu fell at the start, and Neema 1 fell at the start."
}

test "a calf can't race when it's worn out or napping" {
  set_time_limit(120s)
  tab = open_with_herd(worn_out(Hour(100), :grass), herd_of_neema())
  tab.press_in("Race Neema 1", "enter")
  expect tab.is_disabled("Race Neema 1") and doing(tab) == "Tamu is worn out."
  tab.click("Nap")
  tab.press_in("Race Neema 1", "enter")
  expect tab.is_disabled("Race Neema 1") and doing(tab).contains("is napping")
  wait(5s)
  expect tab.is_enabled("Race Neema 1")
}

test "nobody wins a race that's cut short, and it costs nothing" {
  set_time_limit(120s)
  hour = held(103, 30, :grass)
  tab = open_with_herd(hour, herd_of_neema())
  for control in ["Straw", "Practice"] {
    tab.click("Race Neema 1")
    wait(2s)
    tab.click(control)
    expect news(tab) == "The race with Neema 1 was cut short, so nobody wins."
  }

  expect saved(tab) == hour
}

test "a race that's begun by keyboard comes into view with its caption, and keeps the keeper's place" {
  set_time_limit(120s)
  tab = open_with_herd(Hour(100), herd_of_neema())
  tab.resize(390, 700)
  tab.focus("Race Neema 1")
  expect tab.bounding_box(css("#stage")).y < -100.0
  tab.press("enter")
  wait(1s)
  stage = tab.bounding_box(css("#stage"))
  expect doing(tab).contains("is racing") and stage.y > -1.0 and stage.y + stage.height < 701.0
  wait_for_end(tab)
  expect tab.is_focused("Race Neema 1")
  tab.press("tab")
  expect tab.is_focused("Raise a twin of Neema 1")
}

test "a race that's cut short after the calf has fallen still counts the calf's walk" {
  set_time_limit(120s)
  tab = open_with_herd(Hour(100), herd_of_neema())
  tab.click("Race Neema 1")
  wait(2s)
  tab.click("Straw")
  for pause in [0s, 8s] {
    wait(pause)
    expect doing(tab) == "Tamu is waiting." and news(tab) == "On its own: fell at the start."
  }

  expect text(tab, "#clock") == "0:15 of 60:00" and text(tab, "#energy") == "94%"
  expect tab.count(css(".trail")) == 1
}

test "an offer outlasts a race that a nap cuts short, but not one that's run to its end" {
  set_time_limit(120s)
  tab = open_with_herd(muddied(), herd_of_neema())
  choose_trail(tab, "40:15")
  tab.click("Race Neema 1")
  wait(2s)
  tab.click("Nap")
  expect news(tab) == "The race with Neema 1 was cut short, so nobody wins."
  wait_for_end(tab)
  expect text(tab, "#clock") == "58:00 of 60:00" and offer(tab) == "Trail of 40:15"

  tab.click("Race Neema 1")
  wait_for_end(tab)
  expect news(tab)
    == "Jua wins: Jua reached the bottle in 5.63 s, and Neema 1 reached the bottle in 7.17 s."
  expect text(tab, "#clock") == "58:15 of 60:00" and text(tab, "#energy") == "96%"
  expect offer(tab) == ""
}
