import test_tabs { css, role, wait }
import ./helpers {
  berths, click_night, open_voyage, point_at_night, race_a_friend, race_to, slide_to_night, tile_of,
  touch_night, wait_for_catch,
}

with test_tabs

test "friends share a mouse, tie, and swap who taps first at the next reef" {
  set_time_limit(120s)
  tab = race_a_friend()
  click_night(tab, "20 October")
  expect tab.is_disabled("Drop Taro's anchor") and tab.texts(css(".turn")) == ["Taro"]
  click_night(tab, "22 October")
  tab.click("Drop Mango's anchor")
  tab.click("Drop Taro's anchor")
  wait_for_catch(tab)
  expect tab.is_visible("A dead heat: 4 buckets each")
  tab.click("Sail on to Plum Shoals")
  wait(2s)
  tab.click("Launch the canoes")
  click_night(tab, "1 January")
  expect berths(tab) == ["paddling out", "1 January"]
}

test "a tap on a friend's canoe can't take its tile, and picks it up once both have parked" {
  set_time_limit(120s)
  tab = race_a_friend()
  click_night(tab, "21 October")
  click_night(tab, "21 October")
  expect berths(tab) == ["21 October", "paddling out"]
  expect tab.texts(css(".cursor text")) == ["That's taken!"]
  click_night(tab, "22 October")
  point_at_night(tab, "21 October")
  tab.pointer_down()
  point_at_night(tab, "18 October")
  expect berths(tab) == ["18 October", "22 October"]
}

test "two fingers tow two canoes at once, until the touch is interrupted" {
  set_time_limit(120s)
  tab = race_a_friend()
  touch_night(tab, "29 August", finger: 1)
  touch_night(tab, "31 May", finger: 2)
  slide_to_night(tab, "21 October", finger: 1)
  slide_to_night(tab, "1 June", finger: 2)
  tab.cancel_touch()
  point_at_night(tab, "10 February")
  expect berths(tab) == ["21 October", "1 June"]
}

test "a friend who lifts a finger and touches again doesn't take the canoe that's being towed" {
  set_time_limit(120s)
  tab = race_a_friend()
  touch_night(tab, "29 August", finger: 1)
  touch_night(tab, "21 October", finger: 2)
  tab.finger_up(finger: 1)
  touch_night(tab, "21 May", finger: 1)
  expect berths(tab) == ["21 May", "21 October"]

  // There's no canoe left for a third finger.
  touch_night(tab, "10 February", finger: 3)
  expect berths(tab) == ["21 May", "21 October"]
}

test "two fingers that slide down from the past tow a canoe each" {
  set_time_limit(120s)
  tab = race_a_friend()
  touch_night(tab, "25 July, year 4", finger: 1)
  touch_night(tab, "7 August, year 4", finger: 2)
  slide_to_night(tab, "29 August", finger: 1)
  slide_to_night(tab, "21 October", finger: 2)
  expect berths(tab) == ["29 August", "21 October"]
}

test "against Rufus, a thumb that rests on the wall doesn't stop a finger from parking" {
  set_time_limit(120s)
  tab = open_voyage()
  tab.click("Launch the canoes")
  touch_night(tab, "12 March, year 3", finger: 1)
  touch_night(tab, "21 October", finger: 2)
  expect berths(tab) == ["21 October", "paddling out"]
}

// If the browser's own menu opens over a press, the page never hears the button come up.
test "a canoe stops following the mouse once the browser has taken the press away" {
  set_time_limit(120s)
  tab = race_a_friend()
  point_at_night(tab, "21 October")
  tab.pointer_down()
  tab.fire_event(css("#wall"), "lostpointercapture")
  point_at_night(tab, "10 February")
  expect berths(tab) == ["21 October", "paddling out"]
}

test "on a phone, a finger can park on the blank tiles just below a late rising" {
  set_time_limit(120s)
  tab = open_voyage()
  race_to(tab, "21 October")
  tab.click("Sail on to Plum Shoals")
  tab.resize(360, 740)
  wait(2s)
  tab.click("Launch the canoes")
  for day in 1..=31 {
    touch_night(tab, "{day} January")
    tab.finger_up()
    expect berths(tab)[0] == "{day} January"
  }
}

test "a canoe that was being towed stays put while a dialog has stopped the clock" {
  set_time_limit(120s)
  tab = race_a_friend()
  (wall, tile) = (tab.bounding_box(css(".wall")), tile_of(tab, "21 October"))
  point_at_night(tab, "29 August")
  tab.pointer_down()
  tab.press_in(each("How to play", "Play Rufus"), "enter")
  wait(1s)

  // A test can't name the wall while it's behind a dialog, so this measures from the dialog.
  dialog = tab.bounding_box(css("dialog"))
  tab.point_at(css("dialog"), wall.x + tile.x - dialog.x, wall.y + tile.y - dialog.y)
  tab.pointer_up()
  tab.press("escape")
  expect berths(tab) == ["29 August", "paddling out"]
  expect tab.texts(css(".cursor text")) == ["21 October"]
}

test "changing rivals in the middle of a race asks first, and stops the clock meanwhile" {
  set_time_limit(120s)
  tab = race_a_friend()
  tab.click("Play Rufus")
  wait(30s)
  tab.click("Keep playing")
  wait(2500ms)
  expect tab.texts(role(:timer)) == ["18"]
  tab.click("Play Rufus")
  tab.click("Start over")
  expect tab.texts(css(".score strong")) == ["You", "Rufus"] and tab.is_visible("Launch the canoes")
}
