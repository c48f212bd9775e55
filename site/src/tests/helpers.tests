// What the page's tests share.
import json
import test_tabs { BrowserTab, css, open_tab, wait }
import ../rules/herd { Herd }
import ../rules/hour { Hour }
import ../rules/parting { HerdSave }

// A few frames a second are enough, since a walk is the same at any rate.
pub fn open_slowly() -> BrowserTab {
  tab = open_tab("/")
  tab.set_frame_rate(4)
  tab
}

pub fn open_with(hour: Hour) -> BrowserTab {
  tab = open_slowly()
  tab.store(:local, "hour", json.encode(hour))
  tab.reload()
  tab
}

pub fn herd_text(herd: Herd) -> Text { json.encode(HerdSave { herd }) }

pub fn open_with_herd(hour: Hour, herd: Herd) -> BrowserTab {
  tab = open_slowly()
  tab.store(:local, "hour", json.encode(hour))
  tab.store(:local, "herd", herd_text(herd))
  tab.reload()
  tab
}

pub fn saved_herd(tab: BrowserTab) -> Herd {
  stored = tab.stored(:local, "herd") else return Herd()
  save = json.try_decode<HerdSave>(stored) else panic("the herd can't be read")
  if save.joining is not none { panic("a joining was left unfinished") }
  save.herd
}

// The saved members, in the order that they joined in.
pub fn members(tab: BrowserTab) -> List<Text> {
  saved_herd(tab).members.map(member => member.label())
}

pub fn say_yes(tab: BrowserTab) {
  tab.click("New calf")
  tab.click("Start again")
}

// Waits for a walk alone, or a race, to be over.
pub fn wait_for_end(tab: BrowserTab) {
  while tab.is_disabled("Let go") { wait(1s) }
}

pub fn saved(tab: BrowserTab) -> Hour? { json.try_decode<Hour>(try tab.stored(:local, "hour")) }

pub fn text(tab: BrowserTab, selector: Str) -> Text { tab.texts(css(selector)).join("|") }

pub fn news(tab: BrowserTab) -> Text { text(tab, "#news") }

pub fn doing(tab: BrowserTab) -> Text { text(tab, "#doing") }

// What the toasts say, without their buttons.
pub fn toast(tab: BrowserTab) -> Text { text(tab, ".toast").replace(" ×", "") }

// The texts in one row of the herd's table.
pub fn row(tab: BrowserTab, rank: Int, selector: Str) -> Text {
  text(tab, "#herd tbody tr:nth-child({rank}) {selector}")
}
