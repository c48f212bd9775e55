// The steps and the questions that the page's tests share. Their calves are in calves.tests.
import json
import test_tabs { BrowserTab, css, open_tab, wait }
import ../rules/herd { Herd }
import ../rules/hour { Hour }
import ../rules/parting { HerdSave }

// The label of the offer's button.
pub const bring = "Bring this gait back"

// A few frames a second are enough, since a walk is the same at any rate.
pub fn open_slowly() -> BrowserTab {
  tab = open_tab("/")
  tab.set_frame_rate(4)
  tab
}

pub fn open_with(hour: Hour) -> BrowserTab {
  tab = open_slowly()
  store_hour(tab, hour)
  tab.reload()
  tab
}

pub fn open_with_herd(hour: Hour, herd: Herd) -> BrowserTab {
  tab = open_slowly()
  store_hour(tab, hour)
  store_herd(tab, herd)
  tab.reload()
  tab
}

// The page takes this for another tab's save, or misses it if it isn't heard.
pub fn store_hour(tab: BrowserTab, hour: Hour, is_heard: Bool = true) {
  tab.store(:local, "hour", json.encode(hour), is_heard: is_heard)
}

pub fn store_herd(tab: BrowserTab, herd: Herd, is_heard: Bool = true) {
  tab.store(:local, "herd", herd_text(herd), is_heard: is_heard)
}

pub fn herd_text(herd: Herd) -> Text { json.encode(HerdSave { herd }) }

// Has the page open again with just this text as one of its saves.
pub fn reload_with(tab: BrowserTab, key: Str, save: Str) {
  tab.store(:local, key, save)
  tab.reload()
}

pub fn saved(tab: BrowserTab) -> Hour? { json.try_decode<Hour>(try tab.stored(:local, "hour")) }

pub fn saved_herd(tab: BrowserTab) -> Herd {
  stored = tab.stored(:local, "herd") else return Herd()
  save = json.try_decode<HerdSave>(stored) else panic("the herd can't be read")
  if save.joining is not none { panic("a joining was left unfinished") }
  save.herd
}

// The saved members, in the order that they joined in.
pub fn members(tab: BrowserTab) -> List<Text> {
  saved_herd(tab).members.map(member => member.label())
}

pub fn practice_quickly(tab: BrowserTab) {
  tab.click("10×")
  tab.click("Practice")
}

// Waits until the caption has the verdict on the calf's try of that number.
pub fn wait_for_try(tab: BrowserTab, number: Int) {
  while not news(tab).starts_with("Try {number} ") { wait(250ms) }
}

// Lets go, and waits until that scene is over.
pub fn let_go(tab: BrowserTab) {
  tab.click("Let go")
  wait_for_end(tab)
}

// Waits for a walk alone, or a race, to be over.
pub fn wait_for_end(tab: BrowserTab) {
  while tab.is_disabled("Let go") { wait(1s) }
}

// Lets go of a calf that falls at the start, and waits only until that has counted.
pub fn let_fall(tab: BrowserTab) {
  tab.click("Let go")
  wait(1s)
}

// The same while the storage is full, so that this tab's calf gets ahead of its save.
pub fn let_fall_unsaved(tab: BrowserTab) {
  tab.set_storage_full(true)
  let_fall(tab)
  tab.set_storage_full(false)
}

pub fn choose_trail(tab: BrowserTab, time: Str) {
  tab.click(css(".trail[aria-label^='At {time} ']"))
}

// Brings back the gait of that trail, and waits until that scene is over.
pub fn bring_back(tab: BrowserTab, time: Str) {
  choose_trail(tab, time)
  tab.click(bring)
  while doing(tab).starts_with("Trying") { wait(1s) }
}

pub fn say_yes(tab: BrowserTab) {
  tab.click("New calf")
  tab.click("Start again")
}

pub fn raise_twin(tab: BrowserTab, member: Str) {
  tab.click("Raise a twin of {member}")
  tab.click("Start again")
}

pub fn text(tab: BrowserTab, selector: Str) -> Text { tab.texts(css(selector)).join("|") }

// These are the caption's two lines.
pub fn doing(tab: BrowserTab) -> Text { text(tab, "#doing") }

pub fn news(tab: BrowserTab) -> Text { text(tab, "#news") }

// Which trail is on offer, or "" if none is.
pub fn offer(tab: BrowserTab) -> Text { text(tab, "#offer-trail") }

// What "New calf" says will come of a yes.
pub fn question(tab: BrowserTab) -> Text { text(tab, "dialog.confirm p") }

pub fn sling_and_ground(tab: BrowserTab) -> Text {
  "{tab.value("Sling height")} {text(tab, ".grounds [aria-pressed=true]")}"
}

// What the toasts say, without their buttons.
pub fn toast(tab: BrowserTab) -> Text { text(tab, ".toast").replace(" ×", "") }

// The texts in one row of the herd's table.
pub fn row(tab: BrowserTab, rank: Int, selector: Str) -> Text {
  text(tab, "#herd tbody tr:nth-child({rank}) {selector}")
}
