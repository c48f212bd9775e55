// Raising a twin of a member.
import test_tabs { css, wait }
import ./calves { fallen, full_herd, held, hold }
import ./helpers {
  members, open_with, open_with_herd, question, row, saved, say_yes, store_hour, text,
}

with test_tabs

test "a twin that's handled another way lives the hour that its seed would, and outranks its elder" {
  set_time_limit(120s)
  tab = open_with(held(100, 85, :grass))
  say_yes(tab)
  expect row(tab, 1, ".title") == "has learned to lean"
  expect tab.texts(css(".trial")) == List.filled(4, "fell at 0.00 m")

  name = text(tab, "#name")
  tab.click("Raise a twin of Tamu 1")
  expect question(tab)
    == "{name} hasn’t walked yet, so it won’t join the herd. The newborn will be a twin of Tamu 1."
  tab.click("Start again")
  expect text(tab, "#name") == "Tamu" and members(tab) == ["Tamu 1"]
  expect tab.bounding_box(css("#paddock")).y > -1.0

  twin = hold(saved(tab) else panic("nothing is saved"), 30, :grass)
  expect twin.diary == held(100, 30, :grass).diary
  store_hour(tab, twin)
  say_yes(tab)
  expect text(tab, ".member") == "Tamu 2|Tamu 1" and text(tab, ".twin") == "twin of Tamu 1"
  expect row(tab, 1, ".twin") != "" and row(tab, 1, ".trial") == "6.40 s|6.76 s|8.83 m|5.10 s"
}

test "the member that leaves can have a twin, whose row still names it" {
  set_time_limit(120s)
  tab = open_with_herd(fallen(0), full_herd())
  tab.press_in("Raise a twin of Tamu 2", "enter")
  expect question(tab).contains("so Tamu 2 will leave it.")
  tab.press_in("Start again", "enter")
  tab.press("l")
  wait(1s)
  say_yes(tab)
  expect row(tab, 12, ".member") == "Tamu 14" and row(tab, 12, ".twin") == "twin of Tamu 2"
}
