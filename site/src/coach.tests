import test_tabs { BrowserTab, css, role, wait }
import ./helpers {
  Setup, berths, click_night, drag_edge, drawn_tiles, open_voyage, open_with, point_at_night,
  point_at_sail, race_a_friend, race_a_friend_at_the_month, race_to, slide_to_night,
  spot_under_the_line, tile_under, touch_night, wait_for_catch,
}
import ./nights { night_of }

with test_tabs

fn own_canoe(tab: BrowserTab) -> Int? { tile_under(tab, drawn_tiles(tab), ".canoe.side-mango") }

test "doing just what the sign says wins five buckets" {
  set_time_limit(120s)
  tab = open_voyage()
  drag_edge(tab, -10.5)
  tab.pointer_up()
  expect tab.texts(css(".coach strong")) == ["2 October", "23 October"]
  (x, y) = spot_under_the_line(tab)
  tab.click("Launch the canoes")
  tab.point_at(css(".wall"), x, y)
  tab.pointer_down()
  tab.pointer_up()
  wait_for_catch(tab)
  expect tab.texts(css(".coach > h3, .coach > p")) == [
    "You fill 5 buckets!",
    "The palolo rose on 21 October. Here they rise on the first night from 1 October onward when the moon is 22 nights old.",
  ]
}

// Folds until the plumb line drops, and returns where it points.
fn follow_the_sign(tab: BrowserTab) -> (F64, F64) {
  for _ in 0..36 {
    if tab.count(css(".plumb")) == 0 { tab.click("Shorter rows") }
  }

  spot_under_the_line(tab)
}

test "the sign's advice wins on every reef of a voyage, by mouse or by a finger on a phone" {
  set_time_limit(480s)
  (voyage, is_phone) = each((-1, false), (49_198, true))
  tab = open_voyage(voyage)
  tab.set_reduced_motion(true)
  if is_phone { tab.resize(360, 740) }
  for onward in [
    "Sail on to Plum Shoals",
    "Sail on to Kettle Bank",
    "Sail on to Far Indigo",
    "See the final tally",
  ] {
    wait(1s)
    (x, y) = follow_the_sign(tab)
    tab.click("Launch the canoes")
    if is_phone {
      tab.finger_down(css(".wall"), x, y)
      tab.finger_up()
    } else {
      tab.point_at(css(".wall"), x, y)
      tab.pointer_down()
      tab.pointer_up()
    }

    wait(4500ms)
    tab.click("Drop anchors")
    wait_for_catch(tab)
    expect tab.texts(css(".verdict")) == ["You fill 5 buckets!"]
    tab.click(onward)
  }

  expect tab.is_visible("You win, 20 buckets to 0!")
}

test "time glazes the tiles as far as the rising, and a poor guess loses" {
  set_time_limit(120s)
  tab = open_voyage()
  race_to(tab, "10 February")
  tiles = drawn_tiles(tab)
  expect tab.is_visible("Rufus fills 1 bucket!")
  expect tiles.find_where(tile => tile.lightness > 80.0) == night_of("22 October")
  expect tile_under(tab, tiles, ".rising:nth-child(5)") == night_of("21 October")
  click_night(tab, "21 May")
  expect own_canoe(tab) == night_of("10 February") and tab.count(css(".swarm")) == 1
}

test "a canoe can't be parked before the launch, or in the past" {
  set_time_limit(120s)
  tab = open_voyage()
  click_night(tab, "21 October")
  tab.click("Launch the canoes")
  click_night(tab, "31 December, year 4")
  point_at_night(tab, "21 October")
  wait(5s)
  expect tab.count(css(".canoe.side-mango")) == 0 and tab.is_disabled("Drop anchors")
}

test "a canoe follows a drag, until time runs out" {
  set_time_limit(120s)
  tab = open_voyage()
  tab.click("Launch the canoes")
  point_at_night(tab, "21 May")
  tab.pointer_down()
  point_at_night(tab, "29 August")
  wait(19500ms)
  expect tab.texts(role(:timer)) == ["1"]
  wait(1s)
  point_at_night(tab, "21 October")
  expect own_canoe(tab) == night_of("29 August")
}

test "the keys and the buttons nudge a canoe, but not off the wall" {
  set_time_limit(120s)
  tab = open_voyage()
  tab.click("Launch the canoes")
  click_night(tab, "30 December")
  for key in ["right", "right", "down", "up"] { tab.press(key) }
  tab.click("A night earlier")
  tab.press("left")
  expect own_canoe(tab) == night_of("19 November")
}

test "refolding in the middle of a race leaves a canoe on its night" {
  set_time_limit(120s)
  tab = open_voyage()
  tab.click("Launch the canoes")
  click_night(tab, "29 August")
  drag_edge(tab, -6.0)
  tab.pointer_up()
  tab.press("right")
  expect own_canoe(tab) == night_of("30 August") and tab.is_visible("34.0 nights a row")
  tab.press_in(css(".handle"), "right")
  wait(2s)
  expect own_canoe(tab) == night_of("30 August") and tab.is_visible("34.5 nights a row")
  tab.press("right")
  wait(2s)
  expect own_canoe(tab) == night_of("30 August") and tab.is_visible("35.0 nights a row")
}

test "the clock waits while the tab is hidden" {
  set_time_limit(120s)
  tab = open_voyage()
  tab.click("Launch the canoes")
  tab.hide()
  wait(30s)
  tab.show()
  expect tab.texts(role(:timer)) == ["20"]
}

test "Mango's anchor holds her canoe, and the race goes on until Taro drops his" {
  set_time_limit(120s)
  tab = race_a_friend_at_the_month()
  is_by_key = each(false, true)
  click_night(tab, "29 August")
  if is_by_key { tab.press("e") } else { tab.click("Drop Mango's anchor") }
  tab.press("right")
  wait(1500ms)
  expect tab.texts(role(:timer)) == ["19"] and tab.is_disabled("Drop Mango's anchor")
  for key in ["e", "w", "a", "s", "d"] {
    tab.press(key)
    expect berths(tab) == ["29 August", "3 July"]
  }

  point_at_sail(tab, :mango)
  tab.pointer_down()
  point_at_night(tab, "21 October")
  tab.pointer_up()
  expect berths(tab) == ["29 August", "3 July"]
  click_night(tab, "22 October")
  expect berths(tab) == ["29 August", "22 October"]
  if is_by_key { tab.press("l") } else { tab.click("Drop Taro's anchor") }
  expect tab.is_visible("Time sweeps forward…")
  wait_for_catch(tab)
  expect tab.texts(css(".total")) == ["0 buckets", "4 buckets"]

  tab.click("Sail on to Plum Shoals")
  wait(2s)
  tab.click("Launch the canoes")
  for key in ["d", "right"] { tab.press(key) }
  expect tab.is_enabled("Drop Mango's anchor") and tab.is_enabled("Drop Taro's anchor")
}

test "an anchor waits for its canoe and the clock, and a canoe scores without one" {
  set_time_limit(120s)
  tab = race_a_friend_at_the_month()
  tab.press("l")
  click_night(tab, "18 October")
  click_night(tab, "24 October")
  tab.click("How to play")
  for key in ["e", "l", "escape"] { tab.press(key) }
  expect tab.is_enabled("Drop Mango's anchor") and tab.is_enabled("Drop Taro's anchor")
  tab.press("l")
  expect tab.is_enabled("Drop Mango's anchor") and tab.is_disabled("Drop Taro's anchor")
  wait(19_900ms)
  expect tab.texts(role(:timer)) == ["1"]
  wait_for_catch(tab)
  expect tab.texts(css(".total")) == ["3 buckets", "3 buckets"]
}

test "an anchor stops a tow, and sends taps and the arrow buttons to the other friend" {
  set_time_limit(120s)
  tab = race_a_friend()
  click_night(tab, "29 August")
  point_at_night(tab, "21 October")
  tab.pointer_down()
  tab.press("l")
  point_at_night(tab, "21 May")
  tab.pointer_up()
  expect berths(tab) == ["29 August", "21 October"] and tab.texts(css(".turn")) == ["Mango"]
  tab.click("A night later")
  expect berths(tab) == ["30 August", "21 October"]
  click_night(tab, "21 May")
  expect berths(tab) == ["21 May", "21 October"]
}

test "just the anchored canoe shows an anchor, on the wall and in the lagoon" {
  set_time_limit(120s)
  tab = race_a_friend()
  for key in ["d", "right", "l"] { tab.press(key) }
  for drawing in [".canoe", ".outrigger"] {
    expect tab.count(css("{drawing}.side-mango .anchor")) == 0
    expect tab.count(css("{drawing}.side-taro .anchor")) == 1
  }
}

test "a finger drops Mango's anchor while another is towing Taro" {
  set_time_limit(120s)
  tab = race_a_friend()
  click_night(tab, "29 August")
  touch_night(tab, "21 May", finger: 1)
  tab.finger_down("Drop Mango's anchor", 20.0, 10.0, finger: 2)
  tab.finger_move("Drop Mango's anchor", 20.0, -30.0, finger: 2)
  tab.finger_up(finger: 2)
  expect tab.is_enabled("Drop Mango's anchor")  // She slid off it.
  tab.finger_down("Drop Mango's anchor", 20.0, 10.0, finger: 2)
  tab.finger_up(finger: 2)
  slide_to_night(tab, "21 October", finger: 1)
  expect tab.is_disabled("Drop Mango's anchor") and berths(tab) == ["29 August", "21 October"]
}

test "the friends' sign names each anchor and its key, and fits a phone" {
  set_time_limit(120s)
  tab = open_with(Setup { has_touch_screen: each(false, true), size: (each(320, 360), 740) })
  tab.click("Play a friend")
  tab.click("Launch the canoes")
  wait(1s)
  expect tab.texts(css("button.anchor")) == ["Mango E", "Taro L"]
  for part in ["html", ".coach footer", "button.side-mango", "button.side-taro"] {
    expect not tab.overflows_horizontally(css(part))
  }

  sign = tab.bounding_box(css(".coach"))
  expect sign.y + sign.height < 740.0
}

test "the sign keeps W A S D on one line, at any width" {
  set_time_limit(120s)
  tab = race_a_friend()
  for width in [320, 340, 360, 375, 390, 412, 1280] {
    tab.resize(width, 740)
    expect tab.bounding_box(css(".coach p span", text: "W A S D")).height < 20.0
  }
}

test "against Rufus, one press drops both anchors, and the friends' keys drop none" {
  set_time_limit(120s)
  tab = open_voyage()
  tab.click("Launch the canoes")
  click_night(tab, "20 October")
  wait(4500ms)
  for key in ["e", "l"] { tab.press(key) }
  click_night(tab, "21 October")
  tab.click("Drop anchors")
  expect tab.is_visible("Time sweeps forward…")
  wait_for_catch(tab)
  expect tab.texts(css(".verdict")) == ["You fill 5 buckets!"]
}
