// Dropping anchor, between friends and against Rufus, by the sign's buttons and by key.
import test_tabs { css, role, wait }
import ./helpers {
  berths, click_night, open_voyage, point_at_night, point_at_sail, race_a_friend,
  race_a_friend_at_the_month, slide_to_night, touch_night, wait_for_catch,
}

with test_tabs

test "Mango's anchor holds her canoe, and the race goes on until Taro drops his" {
  set_time_limit(120s)
  tab = race_a_friend_at_the_month()
  is_by_key = each(false, true)
  click_night(tab, "29 August")
  if is_by_key { tab.press("e") } else { tab.click("Drop Mango's anchor") }
  tab.press("right")
  wait(1500ms)
  expect tab.texts(role(:timer)) == ["19"] and tab.is_disabled("Drop Mango's anchor")
  for key in ["e", "w", "a", "s", "d"] {
    tab.press(key)
    expect berths(tab) == ["29 August", "3 July"]
  }

  point_at_sail(tab, :mango)
  tab.pointer_down()
  point_at_night(tab, "21 October")
  tab.pointer_up()
  expect berths(tab) == ["29 August", "3 July"]
  click_night(tab, "22 October")
  expect berths(tab) == ["29 August", "22 October"]
  if is_by_key { tab.press("l") } else { tab.click("Drop Taro's anchor") }
  expect tab.is_visible("Time sweeps forward…")
  wait_for_catch(tab)
  expect tab.texts(css(".total")) == ["0 buckets", "4 buckets"]

  tab.click("Sail on to Plum Shoals")
  wait(2s)
  tab.click("Launch the canoes")
  for key in ["d", "right"] { tab.press(key) }
  expect tab.is_enabled("Drop Mango's anchor") and tab.is_enabled("Drop Taro's anchor")
}

test "an anchor waits for its canoe and the clock, and a canoe scores without one" {
  set_time_limit(120s)
  tab = race_a_friend_at_the_month()
  tab.press("l")
  click_night(tab, "18 October")
  click_night(tab, "24 October")
  tab.click("How to play")
  for key in ["e", "l", "escape"] { tab.press(key) }
  expect tab.is_enabled("Drop Mango's anchor") and tab.is_enabled("Drop Taro's anchor")
  tab.press("l")
  expect tab.is_enabled("Drop Mango's anchor") and tab.is_disabled("Drop Taro's anchor")
  wait(19_900ms)
  expect tab.texts(role(:timer)) == ["1"]
  wait_for_catch(tab)
  expect tab.texts(css(".total")) == ["3 buckets", "3 buckets"]
}

test "an anchor stops a tow, and sends taps and the arrow buttons to the other friend" {
  set_time_limit(120s)
  tab = race_a_friend()
  click_night(tab, "29 August")
  point_at_night(tab, "21 October")
  tab.pointer_down()
  tab.press("l")
  point_at_night(tab, "21 May")
  tab.pointer_up()
  expect berths(tab) == ["29 August", "21 October"] and tab.texts(css(".turn")) == ["Mango"]
  tab.click("A night later")
  expect berths(tab) == ["30 August", "21 October"]
  click_night(tab, "21 May")
  expect berths(tab) == ["21 May", "21 October"]
}

test "just the anchored canoe shows an anchor, on the wall and in the lagoon" {
  set_time_limit(120s)
  tab = race_a_friend()
  for key in ["d", "right", "l"] { tab.press(key) }
  for drawing in [".canoe", ".outrigger"] {
    expect tab.count(css("{drawing}.side-mango .anchor")) == 0
    expect tab.count(css("{drawing}.side-taro .anchor")) == 1
  }
}

test "a finger drops Mango's anchor while another is towing Taro" {
  set_time_limit(120s)
  tab = race_a_friend()
  click_night(tab, "29 August")
  touch_night(tab, "21 May", finger: 1)
  tab.finger_down("Drop Mango's anchor", 20.0, 10.0, finger: 2)
  tab.finger_move("Drop Mango's anchor", 20.0, -30.0, finger: 2)
  tab.finger_up(finger: 2)
  expect tab.is_enabled("Drop Mango's anchor")  // She slid off it.
  tab.finger_down("Drop Mango's anchor", 20.0, 10.0, finger: 2)
  tab.finger_up(finger: 2)
  slide_to_night(tab, "21 October", finger: 1)
  expect tab.is_disabled("Drop Mango's anchor") and berths(tab) == ["29 August", "21 October"]
}

test "against Rufus, one press drops both anchors, and the friends' keys drop none" {
  set_time_limit(120s)
  tab = open_voyage()
  tab.click("Launch the canoes")
  click_night(tab, "20 October")
  wait(4500ms)
  for key in ["e", "l"] { tab.press(key) }
  click_night(tab, "21 October")
  tab.click("Drop anchors")
  expect tab.is_visible("Time sweeps forward…")
  wait_for_catch(tab)
  expect tab.texts(css(".verdict")) == ["You fill 5 buckets!"]
}
