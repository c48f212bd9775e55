// The page as a whole. Each of its subjects has a file in tests/.
import test_tabs { css, open_tab }
import ./rules/hour { Hour }
import ./tests/calves { fallen, herd_of, well_taught }
import ./tests/helpers {
  let_fall, news, open_slowly, open_with, open_with_herd, practice_quickly, saved_herd, text,
  wait_for_try,
}

with test_tabs

test "the page has its title" {
  tab = open_tab("/")
  expect tab.title() == "First Hour on Legs" and tab.is_visible("First Hour on Legs")
}

test "a first hour begins as README.md shows, whichever newborn comes" {
  set_time_limit(120s)
  tab = open_with(Hour(each(u32(0), u32(104), u32(999_999_999))))
  let_fall(tab)
  expect news(tab) == "On its own: fell at the start." and tab.count(css(".trail")) == 1
  expect text(tab, "#clock") == "0:15 of 60:00" and text(tab, "#energy") == "94%"
  tab.click("Nap")
  expect text(tab, "#clock") == "3:15 of 60:00" and text(tab, "#energy") == "100%"
  practice_quickly(tab)
  wait_for_try(tab, 1)
  expect news(tab).starts_with("Try 1 kept: ") or news(tab).starts_with("Try 1 dropped: ")
}

test "the page fits a phone" {
  tab = open_slowly()
  tab.resize(320, 700)
  let_fall(tab)
  expect not tab.overflows_horizontally(css("html"))
}

test "no run of random clicks breaks the page" {
  set_time_limit(120s)
  tab = open_with(well_taught())
  tab.run_random_steps(60)
  expect tab.count(css("#paddock")) == 1
}

test "no run of random clicks breaks the herd" {
  set_time_limit(120s)
  herd = herd_of(List.filled_by(12, seed => fallen(u32(seed))))
  tab = open_with_herd(fallen(100), herd)
  tab.run_random_steps(60)
  after = saved_herd(tab)
  expect after.members.size == 12 and tab.count(css(".member")) == 12
  expect after.members.all(member => member.number > 12 or herd.members.has(member))
}
