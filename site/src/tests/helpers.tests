// What the page's tests share.
import json
import test_tabs { BrowserTab, css, open_tab }
import ../rules/hour { Hour }

// A few frames a second are enough, since a walk is the same at any rate.
pub fn open_slowly() -> BrowserTab {
  tab = open_tab("/")
  tab.set_frame_rate(4)
  tab
}

pub fn open_with(hour: Hour) -> BrowserTab {
  tab = open_slowly()
  tab.store(:local, "hour", json.encode(hour))
  tab.reload()
  tab
}

pub fn saved(tab: BrowserTab) -> Hour? { json.try_decode<Hour>(try tab.stored(:local, "hour")) }

pub fn text(tab: BrowserTab, selector: Str) -> Text { tab.texts(css(selector)).join("|") }

pub fn news(tab: BrowserTab) -> Text { text(tab, "#news") }

pub fn doing(tab: BrowserTab) -> Text { text(tab, "#doing") }
