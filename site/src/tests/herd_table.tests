// What the herd's table shows.
import test_tabs { BrowserTab, css }
import ../rules/hour { Hour }
import ./calves { advised, fallen, full_herd, held, herd_of, herd_of_nine, leaner_after_its_trial }
import ./helpers { open_slowly, open_with, open_with_herd, row, say_yes, text }

with test_tabs

test "an empty herd says how to fill it, and every tab then sees who has joined" {
  (first, second) = (open_with(fallen(100)), open_slowly())
  expect text(first, "#herd p").contains("“New calf” puts it in the herd")
  expect first.count(css("#herd tr")) == 0

  say_yes(first)
  expect text(first, ".member") == "Tamu 1" and text(second, ".member") == "Tamu 1"
  expect not text(first, "#herd p").contains("New calf")
  expect first.name_of(css(".lifts")) == "No walks kept"
}

test "the rows are in order of rank, with each result to the hundredth and its fall marked" {
  set_time_limit(120s)
  tab = open_with_herd(Hour(2), herd_of_nine())
  expect text(tab, ".member")
    == "Bahati 9|Neema 8|Nyota 6|Tamu 5|Nyota 7|Tamu 4|Kito 3|Neema 1|Tamu 2"
  expect text(tab, "#herd th").starts_with("Calf|Straw|Grass|Mud|Stones|")
  expect row(tab, 4, ".rank").ends_with("4")
    and row(tab, 4, ".trial") == "6.40 s|6.76 s|8.83 m|5.10 s"
  expect row(tab, 6, ".trial") == "6.46 s|fell at 4.96 m|fell at 1.31 m|fell at 0.54 m"
  expect row(tab, 8, ".title") == "has learned to lean"
}

test "a calf that lost the knack after 60:00 has that title, and the trial and chart of its hour" {
  set_time_limit(120s)
  tab = open_with(leaner_after_its_trial())
  say_yes(tab)
  tab.reload()
  expect row(tab, 1, ".title") == "has lost the knack"
  expect row(tab, 1, ".trial") == "5.40 s|4.54 s|7.50 s|4.54 s"
  expect tab.name_of(css(".lifts")) == "57 walks kept, with the sling at 30"
  expect plotted(tab, 1).map(((_, support)) => support) == List.filled(57, 30)
}

// The time and the height that each dot stands for, going by where it is in its chart's frame.
fn plotted(tab: BrowserTab, rank: Int) -> List<(Int, Int)> {
  frame = tab.bounding_box(css("#herd tr:nth-child({rank}) .lifts rect"))
  tab.bounding_boxes(css("#herd tr:nth-child({rank}) .lifts circle")).map(dot => {
    across = (dot.x + dot.width / 2.0 - frame.x) / frame.width
    up = 1.0 - (dot.y + dot.height / 2.0 - frame.y) / frame.height
    ((3600.0 * across).round().to_int_clamped(), (100.0 * up).round().to_int_clamped())
  })
}

test "every chart has the whole hour across and the whole sling up, however soon its calf joined" {
  set_time_limit(120s)
  hours = [advised(0, 1770), held(100, 85, :grass)]
  tab = open_with_herd(Hour(2), herd_of(hours))
  for i, hour in hours {
    kept = hour.diary.filter(entry => entry.kind == :kept)
    expect plotted(tab, i + 1)
      == kept.map(entry => (Int(entry.seconds), Int(entry.conditions.support)))
  }

  expect tab.name_of(css("#herd tr:first-child .lifts")).ends_with("first at 60 and last at 0")
}

test "a full herd fits any screen, with nothing to scroll sideways" {
  set_time_limit(120s)
  tab = open_with_herd(Hour(2), full_herd())
  expect tab.count(css(".member")) == 12
  for width in [320, 390, 768, 769, 900, 1121] {
    tab.resize(width, 700)
    expect not tab.overflows_horizontally(css("html, #herd, #herd div, #herd td"))
  }
}
