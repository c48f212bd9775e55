// The controls for the sling, the ground and the speed, with the keys and the help.
import test_tabs { css, open_blank_tab, wait }
import ./calves { muddied }
import ./helpers { choose_trail, doing, news, open_slowly, open_with, text, wait_for_end }

with test_tabs

const grip = "#grip"

test "dragging raises and lowers the sling, until the pointer lets go" {
  tab = open_slowly()

  // The picture is 2.1 m high, and the hand rises 5.5 mm for each point.
  point = tab.bounding_box(css(grip)).height / 2.1 * 0.0055
  tab.point_at(css(grip), 100.0, 150.0)
  tab.pointer_down()
  tab.point_at(css(grip), 100.0, 150.0 - 20.0 * point)
  expect tab.value("Sling height") == "80"
  tab.point_at(css(grip), 100.0, 150.0 + 90.0 * point)
  expect text(tab, "#sling-setting") == "Off"

  tab.pointer_up()
  tab.point_at(css(grip), 100.0, 50.0)
  expect text(tab, "#sling-setting") == "Off"
}

test "a click on the calf doesn't spoil its try" {
  tab = open_slowly()
  tab.click("Practice")
  tab.click(css(grip))
  expect doing(tab).starts_with("Trying ")
}

test "a second finger can't take the sling, and a canceled touch lets go of it" {
  tab = open_blank_tab()
  tab.add_touch_screen()
  tab.visit("/")
  tab.finger_down(css(grip), 80.0, 150.0)
  tab.finger_down(css(grip), 120.0, 150.0, finger: 2)
  tab.finger_move(css(grip), 120.0, 20.0, finger: 2)
  expect tab.value("Sling height") == "60"

  tab.cancel_touch()
  tab.finger_down(css(grip), 80.0, 150.0)
  tab.finger_move(css(grip), 80.0, 20.0)
  expect tab.value("Sling height") == "100"
}

test "the keys do what the help says, and obey the same limits as the buttons" {
  tab = open_slowly()
  tab.press("n")
  expect text(tab, "#clock") == "0:00 of 60:00"
  for key in ["w", "w", "s", "p"] { tab.press(key) }

  expect tab.value("Sling height") == "65" and doing(tab).starts_with("Trying ")
  tab.press("l")
  wait(1s)
  expect news(tab) == "On its own: fell at the start."
  tab.press("n")
  tab.press("l")
  expect doing(tab).contains("is napping") and text(tab, "#clock") == "3:15 of 60:00"
}

test "the hour doesn't run on while the help is being read" {
  tab = open_slowly()
  tab.click("Practice")
  tab.click("How it works")
  expect tab.is_visible("Raise the sling") and tab.has_text(css("dialog"), "The herd holds 12")
  expect tab.has_text(css("dialog"), "and then “Bring this gait back”")
  tab.press("p")
  wait(9s)
  tab.click("Back to the calf")
  expect text(tab, "#clock") == "0:00 of 60:00" and not tab.is_visible("Raise the sling")
}

test "the help opens at its top on a phone" {
  tab = open_slowly()
  tab.resize(390, 600)
  tab.click("How it works")
  expect tab.bounding_box(css("#help-title")).y > 0.0
}

test "the keys stop the sling at its top and at its bottom" {
  tab = open_slowly()
  tab.type("Sling height", "98")
  for _ in 0..2 {
    tab.press("w")
    expect text(tab, "#sling-setting") == "100"
  }

  tab.type("Sling height", "3")
  tab.press("s")
  expect text(tab, "#sling-setting") == "Off"
  tab.press("w")
  expect text(tab, "#sling-setting") == "5"
}

test "the words under the grounds are those of the one that's chosen" {
  tab = open_slowly()
  for (label, hint) in [
    ("Straw", "Slow but steadying, and falls are soft."),
    ("Grass", "Firm and fast. The place to run."),
    ("Mud", "Slippery, and tiring to wade through."),
    ("Stones", "Uneven. It takes good balance."),
  ] {
    tab.click(label)
    expect text(tab, ".grounds + small") == hint
  }
}

test "the speed hurries neither a walk alone nor a replay" {
  set_time_limit(120s)
  tab = open_with(muddied())
  for control in ["10×", "Grass", "Let go"] { tab.click(control) }

  wait(4s)
  expect text(tab, "#clock") == "55:00 of 60:00"
  wait(2s)
  expect text(tab, "#clock") == "55:15 of 60:00"
  expect news(tab) == "On its own: reached the bottle in 5.15 s."

  wait_for_end(tab)
  choose_trail(tab, "40:15")
  wait(7s)
  expect doing(tab).starts_with("Replay. At 40:15 ")
  wait(2s)
  expect doing(tab) == "Jua is waiting."
}
