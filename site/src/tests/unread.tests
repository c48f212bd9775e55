// What the page says of a save that it can't read.
import json
import test_tabs { css, wait }
import ../rules/hour { Hour }
import ./helpers { open_slowly, open_with, saved, text }

with test_tabs

const notice = "#unread"
const broken = `{"calf":{"seed":1,"gait":{"tempo":900}}}`

test "a save that can't be read has a notice until the newborn is saved, and is kept aside" {
  set_time_limit(120s)
  tab = open_slowly()
  expect not tab.is_visible(css(notice))
  tab.store(:local, "hour", broken)
  tab.reload()
  wait(30s)
  expect text(tab, "{notice} p")
    == "The saved calf couldn’t be read, so this is a newborn. The old save is being kept aside."
  expect text(tab, "#clock") == "0:00 of 60:00" and tab.stored(:local, "hour") == broken

  tab.click("Let go")
  wait(1s)
  expect saved(tab)?.diary.size == 1 and tab.stored(:local, "hour.unread") == broken
  expect not tab.is_visible(css(notice))
  tab.reload()
  expect not tab.is_visible(css(notice))
}

test "whatever is wrong with a save, and whenever it comes, the page says so" {
  set_time_limit(120s)
  var hour = Hour(2)
  _ = hour.walk_alone(:grass)
  sound = json.encode(hour)
  tab = open_with(hour)
  for damaged in [
    "",
    "null",
    "[]",
    sound.first_bytes(sound.size - 1),
    sound.replace(`"energy":94`, `"energy":101`),
    sound.replace(`"gait"`, `"stride"`),
  ] {
    tab.store(:local, "hour", damaged)
    expect tab.is_visible(css(notice)) and text(tab, "#clock") == "0:00 of 60:00"
    tab.reload()
    expect tab.is_visible(css(notice)) and tab.stored(:local, "hour") == damaged

    tab.store(:local, "hour", sound)
    expect not tab.is_visible(css(notice)) and text(tab, "#clock") == "0:15 of 60:00"
  }
}
