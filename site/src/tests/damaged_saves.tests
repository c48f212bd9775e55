// What the page says and does when a save can't be read.
import json
import test_tabs { BrowserTab, css, wait }
import ../rules/hour { Hour }
import ./calves { fallen, herd_of_nine, herd_of_tamu, muddied }
import ./helpers {
  doing, herd_text, let_fall, let_fall_unsaved, members, news, open_slowly, open_with,
  open_with_herd, reload_with, saved, saved_herd, say_yes, text,
}

with test_tabs

const notice = "#unread"
const broken = `{"calf":{"seed":1,"gait":{"tempo":900}}}`

test "a save that can't be read gives a newborn" {
  tab = open_slowly()
  reload_with(tab, "hour", broken)
  let_fall(tab)
  expect news(tab) == "On its own: fell at the start."
}

test "a save that can't be read has a notice until the newborn is saved, and is kept aside" {
  set_time_limit(120s)
  tab = open_slowly()
  expect not tab.is_visible(css(notice))
  reload_with(tab, "hour", broken)
  wait(30s)
  expect text(tab, "{notice} p")
    == "The saved calf couldn’t be read, so this is a newborn. The old save is being kept aside."
  expect text(tab, "#clock") == "0:00 of 60:00" and tab.stored(:local, "hour") == broken

  let_fall(tab)
  expect saved(tab)?.diary.size == 1 and tab.stored(:local, "hour.unread") == broken
  expect not tab.is_visible(css(notice))
  tab.reload()
  expect not tab.is_visible(css(notice))
}

test "whatever is wrong with a save, the notice comes just when a newborn takes its place" {
  set_time_limit(120s)
  hour = fallen(2)
  sound = json.encode(hour)
  tab = open_with(hour)
  for damaged in [
    "",
    "null",
    "[]",
    sound.first_bytes(sound.size - 1),
    sound.replace(`"energy":94`, `"energy":101`),
    sound.replace(`"gait"`, `"stride"`),
  ] {
    tab.store(:local, "hour", damaged)
    expect not tab.is_visible(css(notice)) and text(tab, "#clock") == "0:15 of 60:00"
    tab.reload()
    expect tab.is_visible(css(notice)) and text(tab, "#clock") == "0:00 of 60:00"
    expect tab.stored(:local, "hour") == damaged

    tab.store(:local, "hour", sound)
    expect not tab.is_visible(css(notice)) and text(tab, "#clock") == "0:15 of 60:00"
  }
}

fn open_broken() -> BrowserTab {
  tab = open_slowly()
  reload_with(tab, "hour", broken)
  tab
}

test "dismissing the notice leaves the old save alone, and the keys still work" {
  tab = open_broken()
  tab.resize(320, 700)
  expect not tab.overflows_horizontally(css("html"))
  tab.click("Dismiss")
  expect not tab.is_visible(css(notice)) and tab.stored(:local, "hour") == broken
  tab.press("p")
  expect doing(tab).starts_with("Trying ") and not tab.is_visible(css(notice))
}

test "the notice stays while the newborn can't be saved" {
  tab = open_broken()
  tab.set_storage_full(true)
  let_fall(tab)
  expect tab.is_visible(css(notice)) and tab.stored(:local, "hour") == broken

  tab.set_storage_full(false)
  tab.click("Nap")
  expect not tab.is_visible(css(notice)) and tab.stored(:local, "hour.unread") == broken
}

test "a tab that keeps its own unsaved calf doesn't call it a newborn" {
  tab = open_with(Hour(2))
  let_fall_unsaved(tab)
  tab.store(:local, "hour", broken)
  expect not tab.is_visible(css(notice))
  tab.click("Nap")
  expect text(tab, "#clock") == "3:15 of 60:00" and not tab.is_visible(css(notice))
}

const herd_notice = "#unread-herd"

test "a herd that can't be read has a notice until one is saved, is kept aside, and spares the calf" {
  set_time_limit(120s)
  damaged = each("junk", "[]", herd_text(herd_of_tamu()).replace(`"joined":1`, `"joined":0`))
  tab = open_with(fallen(2))
  expect not tab.is_visible(css(herd_notice))
  reload_with(tab, "herd", damaged)
  expect text(tab, "{herd_notice} p")
    == "The saved herd couldn’t be read, so this one is empty. The old save is being kept aside."
  expect text(tab, "#clock") == "0:15 of 60:00" and not tab.is_visible(css(notice))

  tab.click("Nap")
  tab.set_storage_full(true)
  say_yes(tab)
  expect tab.is_visible(css(herd_notice)) and tab.stored(:local, "herd") == damaged

  tab.set_storage_full(false)
  say_yes(tab)
  expect members(tab) == ["Kito 1"] and tab.stored(:local, "herd.unread") == damaged
  expect not tab.is_visible(css(herd_notice))
}

test "a calf that can't be read costs the herd nobody" {
  tab = open_with_herd(Hour(2), herd_of_tamu())
  reload_with(tab, "hour", broken)
  expect tab.is_visible(css(notice)) and not tab.is_visible(css(herd_notice))
  say_yes(tab)
  expect members(tab) == ["Tamu 1"] and tab.stored(:local, "hour.unread") == broken
  expect not tab.is_visible(css(notice))
}

test "a tab that's open when the herd's save is spoiled keeps its herd, and saves it again" {
  tab = open_with_herd(fallen(2), herd_of_tamu())
  tab.store(:local, "herd", "junk", is_heard: each(true, false))
  expect not tab.is_visible(css(herd_notice))
  say_yes(tab)
  expect members(tab) == ["Tamu 1", "Kito 2"] and tab.stored(:local, "herd.unread") == "junk"
}

test "a herd with a damaged name has the notice, and a yes keeps it aside to the letter" {
  set_time_limit(120s)
  (name, misspelled) = each((`"members"`, `"memberz"`), (`"herd"`, `"herx"`))
  damaged = herd_text(herd_of_nine()).replace(name, misspelled)
  tab = open_with(muddied())
  reload_with(tab, "herd", damaged)
  expect tab.is_visible(css(herd_notice)) and not tab.is_visible(css(notice))
  expect text(tab, "#clock") == "55:00 of 60:00" and tab.count(css(".trail")) == 58

  say_yes(tab)
  expect members(tab) == ["Jua 1"] and tab.stored(:local, "herd.unread") == damaged
}

test "a calf with a damaged name has the notice, and a yes or a walk keeps it aside to the letter" {
  set_time_limit(120s)
  (name, misspelled) = each((`"diary"`, `"diarx"`), (`"naps"`, `"napz"`))
  (damaged, herd) = (json.encode(muddied()).replace(name, misspelled), herd_of_nine())
  tab = open_with_herd(Hour(2), herd)
  reload_with(tab, "hour", damaged)
  expect tab.is_visible(css(notice)) and not tab.is_visible(css(herd_notice))
  expect text(tab, "#clock") == "0:00 of 60:00"

  if each(true, false) { say_yes(tab) } else { tab.click("Let go") }
  wait(1s)
  expect saved_herd(tab) == herd and tab.stored(:local, "hour.unread") == damaged
}

test "each damaged herd is kept aside under a key of its own" {
  set_time_limit(120s)
  tab = open_slowly()
  for damaged in ["first", "second", "third"] {
    reload_with(tab, "herd", damaged)
    let_fall(tab)
    say_yes(tab)
  }

  expect tab.stored(:local, "herd.unread") == "first"
  expect tab.stored(:local, "herd.unread.2") == "second"
  expect tab.stored(:local, "herd.unread.3") == "third"
}

test "a yes and a walk each keep a damaged calf aside after those that are there" {
  set_time_limit(120s)
  cut_short = json.encode(muddied()).first_bytes(9000)
  tab = open_slowly()
  tab.store(:local, "hour.unread", cut_short)
  reload_with(tab, "hour", "second")
  say_yes(tab)

  reload_with(tab, "hour", "third")
  let_fall(tab)
  expect tab.stored(:local, "hour.unread") == cut_short
  expect tab.stored(:local, "hour.unread.2") == "second"
  expect tab.stored(:local, "hour.unread.3") == "third"
}
