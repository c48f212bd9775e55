// What the page says of a save that it can't read.
import json
import test_tabs { BrowserTab, css, wait }
import ../rules/hour { Hour }
import ./helpers { doing, open_slowly, open_with, saved, text }

with test_tabs

const notice = "#unread"
const broken = `{"calf":{"seed":1,"gait":{"tempo":900}}}`

test "a save that can't be read has a notice until the newborn is saved, and is kept aside" {
  set_time_limit(120s)
  tab = open_slowly()
  expect not tab.is_visible(css(notice))
  tab.store(:local, "hour", broken)
  tab.reload()
  wait(30s)
  expect text(tab, "{notice} p")
    == "The saved calf couldn’t be read, so this is a newborn. The old save is being kept aside."
  expect text(tab, "#clock") == "0:00 of 60:00" and tab.stored(:local, "hour") == broken

  tab.click("Let go")
  wait(1s)
  expect saved(tab)?.diary.size == 1 and tab.stored(:local, "hour.unread") == broken
  expect not tab.is_visible(css(notice))
  tab.reload()
  expect not tab.is_visible(css(notice))
}

test "whatever is wrong with a save, the notice comes just when a newborn takes its place" {
  set_time_limit(120s)
  var hour = Hour(2)
  _ = hour.walk_alone(:grass)
  sound = json.encode(hour)
  tab = open_with(hour)
  for damaged in [
    "",
    "null",
    "[]",
    sound.first_bytes(sound.size - 1),
    sound.replace(`"energy":94`, `"energy":101`),
    sound.replace(`"gait"`, `"stride"`),
  ] {
    tab.store(:local, "hour", damaged)
    expect not tab.is_visible(css(notice)) and text(tab, "#clock") == "0:15 of 60:00"
    tab.reload()
    expect tab.is_visible(css(notice)) and text(tab, "#clock") == "0:00 of 60:00"
    expect tab.stored(:local, "hour") == damaged

    tab.store(:local, "hour", sound)
    expect not tab.is_visible(css(notice)) and text(tab, "#clock") == "0:15 of 60:00"
  }
}

fn open_broken() -> BrowserTab {
  tab = open_slowly()
  tab.store(:local, "hour", broken)
  tab.reload()
  tab
}

test "dismissing the notice leaves the old save alone, and the keys still work" {
  tab = open_broken()
  tab.resize(320, 700)
  expect not tab.overflows_horizontally(css("html"))
  tab.click("Dismiss")
  expect not tab.is_visible(css(notice)) and tab.stored(:local, "hour") == broken
  tab.press("p")
  expect doing(tab).starts_with("Trying ") and not tab.is_visible(css(notice))
}

test "the notice stays while the newborn can't be saved" {
  tab = open_broken()
  tab.set_storage_full(true)
  tab.click("Let go")
  wait(1s)
  expect tab.is_visible(css(notice)) and tab.stored(:local, "hour") == broken

  tab.set_storage_full(false)
  tab.click("Nap")
  expect not tab.is_visible(css(notice)) and tab.stored(:local, "hour.unread") == broken
}

test "a tab that keeps its own unsaved calf doesn't call it a newborn" {
  tab = open_with(Hour(2))
  tab.set_storage_full(true)
  tab.click("Let go")
  wait(1s)
  tab.set_storage_full(false)
  tab.store(:local, "hour", broken)
  expect not tab.is_visible(css(notice))
  tab.click("Nap")
  expect text(tab, "#clock") == "3:15 of 60:00" and not tab.is_visible(css(notice))
}
