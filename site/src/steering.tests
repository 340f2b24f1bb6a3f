import test_tabs { BrowserTab, css, role, wait }
import ./helpers {
  berths, click_night, drag_edge, open_voyage, point_at_night, race_a_friend, race_to,
  slide_to_night, tile_of, touch_night, wait_for_catch,
}

with test_tabs

test "friends share a mouse, tie, and swap who taps first at the next reef" {
  set_time_limit(120s)
  tab = race_a_friend()
  click_night(tab, "20 October")
  expect tab.is_disabled("Drop Taro's anchor") and tab.texts(css(".turn")) == ["Taro"]
  click_night(tab, "22 October")
  tab.click("Drop Mango's anchor")
  tab.click("Drop Taro's anchor")
  wait_for_catch(tab)
  expect tab.is_visible("A dead heat: 4 buckets each")
  tab.click("Sail on to Plum Shoals")
  wait(2s)
  tab.click("Launch the canoes")
  click_night(tab, "1 January")
  expect berths(tab) == ["paddling out", "1 January"]
}

test "a tap on a friend's canoe can't take its tile, and picks it up once both have parked" {
  set_time_limit(120s)
  tab = race_a_friend()
  click_night(tab, "21 October")
  click_night(tab, "21 October")
  expect berths(tab) == ["21 October", "paddling out"]
  expect tab.texts(css(".cursor text")) == ["That's taken!"]
  click_night(tab, "22 October")
  point_at_night(tab, "21 October")
  tab.pointer_down()
  point_at_night(tab, "18 October")
  expect berths(tab) == ["18 October", "22 October"]
}

test "two fingers tow two canoes at once, until the touch is interrupted" {
  set_time_limit(120s)
  tab = race_a_friend()
  touch_night(tab, "29 August", finger: 1)
  touch_night(tab, "31 May", finger: 2)
  slide_to_night(tab, "21 October", finger: 1)
  slide_to_night(tab, "1 June", finger: 2)
  tab.cancel_touch()
  point_at_night(tab, "10 February")
  expect berths(tab) == ["21 October", "1 June"]
}

test "a friend who lifts a finger and touches again doesn't take the canoe that's being towed" {
  set_time_limit(120s)
  tab = race_a_friend()
  touch_night(tab, "29 August", finger: 1)
  touch_night(tab, "21 October", finger: 2)
  tab.finger_up(finger: 1)
  touch_night(tab, "21 May", finger: 1)
  expect berths(tab) == ["21 May", "21 October"]

  // There's no canoe left for a third finger.
  touch_night(tab, "10 February", finger: 3)
  expect berths(tab) == ["21 May", "21 October"]
}

test "two fingers that slide down from the past tow a canoe each" {
  set_time_limit(120s)
  tab = race_a_friend()
  touch_night(tab, "25 July, year 4", finger: 1)
  touch_night(tab, "7 August, year 4", finger: 2)
  slide_to_night(tab, "29 August", finger: 1)
  slide_to_night(tab, "21 October", finger: 2)
  expect berths(tab) == ["29 August", "21 October"]
}

test "against Rufus, a thumb that rests on the wall doesn't stop a finger from parking" {
  set_time_limit(120s)
  tab = open_voyage()
  tab.click("Launch the canoes")
  touch_night(tab, "12 March, year 3", finger: 1)
  touch_night(tab, "21 October", finger: 2)
  expect berths(tab) == ["21 October", "paddling out"]
}

// If the browser's own menu opens over a press, the page never hears the button come up.
test "a canoe stops following the mouse once the browser has taken the press away" {
  set_time_limit(120s)
  tab = race_a_friend()
  point_at_night(tab, "21 October")
  tab.pointer_down()
  tab.fire_event(css("#wall"), "lostpointercapture")
  point_at_night(tab, "10 February")
  expect berths(tab) == ["21 October", "paddling out"]
}

test "on a phone, a finger can park on the blank tiles just below a late rising" {
  set_time_limit(120s)
  tab = open_voyage()
  race_to(tab, "21 October")
  tab.click("Sail on to Plum Shoals")
  tab.resize(360, 740)
  wait(2s)
  tab.click("Launch the canoes")
  for day in 1..=31 {
    touch_night(tab, "{day} January")
    tab.finger_up()
    expect berths(tab)[0] == "{day} January"
  }
}

test "nobody can paddle while a dialog has stopped the clock" {
  set_time_limit(120s)
  tab = race_a_friend()
  tab.press("d")
  for button in ["How to play", "Play Rufus"] {
    tab.click(button)
    for key in ["d", "right", "escape"] { tab.press(key) }
    wait(1s)
    expect berths(tab) == ["3 July", "paddling out"]
  }
}

test "a canoe that was being towed stays put while a dialog has stopped the clock" {
  set_time_limit(120s)
  tab = race_a_friend()
  (wall, tile) = (tab.bounding_box(css(".wall")), tile_of(tab, "21 October"))
  point_at_night(tab, "29 August")
  tab.pointer_down()
  tab.press_in(each("How to play", "Play Rufus"), "enter")
  wait(1s)

  // A test can't name the wall while it's behind a dialog, so this measures from the dialog.
  dialog = tab.bounding_box(css("dialog"))
  tab.point_at(css("dialog"), wall.x + tile.x - dialog.x, wall.y + tile.y - dialog.y)
  tab.pointer_up()
  tab.press("escape")
  expect berths(tab) == ["29 August", "paddling out"]
  expect tab.texts(css(".cursor text")) == ["21 October"]
}

test "friends have their own keys, and one canoe hops over the other" {
  set_time_limit(120s)
  tab = race_a_friend()
  tab.press("d")
  tab.press("right")
  expect berths(tab) == ["3 July", "4 July"]
  for key in ["d", "s", "up"] { tab.press(key) }
  expect berths(tab) == ["14 August", "25 May"]
}

test "Taro can paddle while Mango is dragging the wall's edge" {
  set_time_limit(120s)
  tab = race_a_friend()
  drag_edge(tab, -3.0)
  tab.press("right")
  expect berths(tab) == ["paddling out", "3 July"] and tab.is_visible("37.0 nights a row")
}

test "all eight keys paddle, whichever control the pointer is holding or has just let go of" {
  set_time_limit(240s)
  tab = race_a_friend()
  click_night(tab, "21 May")
  click_night(tab, "29 August")
  for control in [css(".handle"), "Mute", "4 October, year 1", css(".coach h3"), css("#wall")] {
    tab.hover(control)
    tab.pointer_down()
    expect_keys_to_paddle(tab)
    tab.pointer_up()
    expect_keys_to_paddle(tab)
    tab.finger_down(control, 12.0, 12.0)
    tab.cancel_touch()
    expect_keys_to_paddle(tab)
  }
}

// Takes each canoe round a square, and back to where it was.
fn expect_keys_to_paddle(tab: BrowserTab) {
  for key in ["d", "s", "right", "down"] { tab.press(key) }
  expect berths(tab) == ["1 July", "9 October"]
  for key in ["a", "w", "left", "up"] { tab.press(key) }
  expect berths(tab) == ["21 May", "29 August"]
}

test "changing rivals in the middle of a race asks first, and stops the clock meanwhile" {
  set_time_limit(120s)
  tab = race_a_friend()
  tab.click("Play Rufus")
  wait(30s)
  tab.click("Keep playing")
  wait(2500ms)
  expect tab.texts(role(:timer)) == ["18"]
  tab.click("Play Rufus")
  tab.click("Start over")
  expect tab.texts(css(".score strong")) == ["You", "Rufus"] and tab.is_visible("Launch the canoes")
}

test "friends paddle and anchor with Shift held, and after Tab has moved the focus to the edge" {
  set_time_limit(120s)
  tab = race_a_friend()
  for date in ["18 October", "28 October"] { click_night(tab, date) }
  tab.key_down("shift")
  for key in ["right", "d"] { tab.press(key) }
  tab.key_up("shift")
  expect berths(tab) == ["19 October", "29 October"]
  tab.press("tab")
  expect tab.is_focused(css(".handle"))
  tab.press("right")
  expect berths(tab) == ["19 October", "30 October"] and tab.is_visible("40.0 nights a row")
  tab.press("shift+l")
  expect tab.is_disabled("Drop Taro's anchor") and tab.is_enabled("Drop Mango's anchor")
}

test "friends' keys paddle and do nothing else, at every stop of Tab, with Shift or without" {
  set_time_limit(240s)
  tab = race_a_friend()
  for date in ["21 May", "29 August"] { click_night(tab, date) }
  tab.resize(360, 500)
  if each(false, true) { tab.key_down("shift") }

  // The wall's own text is the date under its cursor.
  control = css(":focus:not(#wall)")

  // This is once round the page, and a little more.
  for _ in 0..18 {
    tab.press("tab")
    (wall, focused) = (tab.bounding_box(css(".wall")), tab.texts(control))
    expect_keys_to_paddle(tab)
    for key in ["down", "right", "ctrl+d", "alt+d", "meta+d", "ctrl+right"] { tab.press(key) }
    expect berths(tab) == ["21 May", "9 October"] and tab.is_visible("40.0 nights a row")
    expect tab.bounding_box(css(".wall")) == wall and tab.texts(control) == focused
    for key in ["up", "left"] { tab.press(key) }
  }
}

test "Taro's keys work after Mango's has disabled the button that has the focus" {
  set_time_limit(120s)
  tab = race_a_friend()
  tab.press("d")
  tab.press_in("Drop Mango's anchor", "e")
  tab.press("right")
  expect berths(tab) == ["3 July", "4 July"] and tab.is_disabled("Drop Mango's anchor")
}

test "against Rufus, Shift still stops a key, and the edge still takes the arrows" {
  set_time_limit(120s)
  tab = open_voyage()
  tab.click("Launch the canoes")
  for key in ["d", "shift+d", "shift+right", "tab", "right"] { tab.press(key) }
  expect berths(tab)[0] == "3 July" and tab.is_visible("40.5 nights a row")
}
