import test_tabs { BrowserTab, css, role, wait }
import ./helpers {
  Setup, click_night, drag_edge, drawn_tiles, open_the_open_sea, open_voyage, open_with,
  point_at_night, race_a_friend, race_to, spot_under_the_line, tile_under, wait_for_catch,
}
import ./nights { night_of }

with test_tabs

fn own_canoe(tab: BrowserTab) -> Int? { tile_under(tab, drawn_tiles(tab), ".canoe.side-mango") }

test "doing just what the sign says wins five buckets" {
  set_time_limit(120s)
  tab = open_voyage()
  drag_edge(tab, -10.5)
  tab.pointer_up()
  expect tab.texts(css(".coach strong")) == ["2 October", "23 October"]
  (x, y) = spot_under_the_line(tab)
  tab.click("Launch the canoes")
  tab.point_at(css(".wall"), x, y)
  tab.pointer_down()
  tab.pointer_up()
  wait_for_catch(tab)
  expect tab.texts(css(".coach > h3, .coach > p")) == [
    "You fill 5 buckets!",
    "The palolo rose on 21 October. Here they rise on the first night from 1 October onward when the moon is 22 nights old.",
  ]
}

// Folds until the plumb line drops, and returns where it points.
fn follow_the_sign(tab: BrowserTab) -> (F64, F64) {
  for _ in 0..36 {
    if tab.count(css(".plumb")) == 0 { tab.click("Shorter rows") }
  }

  spot_under_the_line(tab)
}

test "the sign's advice wins on every reef of a voyage, by mouse or by a finger on a phone" {
  set_time_limit(480s)
  (voyage, is_phone) = each((-1, false), (49_198, true))
  tab = open_voyage(voyage)
  tab.set_reduced_motion(true)
  if is_phone { tab.resize(360, 740) }
  for onward in [
    "Sail on to Plum Shoals",
    "Sail on to Kettle Bank",
    "Sail on to Far Indigo",
    "See the final tally",
  ] {
    wait(1s)
    (x, y) = follow_the_sign(tab)
    tab.click("Launch the canoes")
    if is_phone {
      tab.finger_down(css(".wall"), x, y)
      tab.finger_up()
    } else {
      tab.point_at(css(".wall"), x, y)
      tab.pointer_down()
      tab.pointer_up()
    }

    wait(4500ms)
    tab.click("Drop anchors")
    wait_for_catch(tab)
    expect tab.texts(css(".verdict")) == ["You fill 5 buckets!"]
    tab.click(onward)
  }

  expect tab.is_visible("You win, 20 buckets to 0!")
}

test "time glazes the tiles as far as the rising, and a poor guess loses" {
  set_time_limit(120s)
  tab = open_voyage()
  race_to(tab, "10 February")
  tiles = drawn_tiles(tab)
  expect tab.is_visible("Rufus fills 1 bucket!")
  expect tiles.find_where(tile => tile.lightness > 80.0) == night_of("22 October")
  expect tile_under(tab, tiles, ".rising:nth-child(5)") == night_of("21 October")
  click_night(tab, "21 May")
  expect own_canoe(tab) == night_of("10 February") and tab.count(css(".swarm")) == 1
}

test "a canoe can't be parked before the launch, or in the past" {
  set_time_limit(120s)
  tab = open_voyage()
  click_night(tab, "21 October")
  tab.click("Launch the canoes")
  click_night(tab, "31 December, year 4")
  point_at_night(tab, "21 October")
  wait(5s)
  expect tab.count(css(".canoe.side-mango")) == 0 and tab.is_disabled("Drop anchors")
}

test "a canoe follows a drag, until time runs out" {
  set_time_limit(120s)
  tab = open_voyage()
  tab.click("Launch the canoes")
  point_at_night(tab, "21 May")
  tab.pointer_down()
  point_at_night(tab, "29 August")
  wait(19500ms)
  expect tab.texts(role(:timer)) == ["1"]
  wait(1s)
  point_at_night(tab, "21 October")
  expect own_canoe(tab) == night_of("29 August")
}

test "the keys and the buttons nudge a canoe, but not off the wall" {
  set_time_limit(120s)
  tab = open_voyage()
  tab.click("Launch the canoes")
  click_night(tab, "30 December")
  for key in ["right", "right", "down", "up"] { tab.press(key) }
  tab.click("A night earlier")
  tab.press("left")
  expect own_canoe(tab) == night_of("19 November")
}

test "refolding in the middle of a race leaves a canoe on its night" {
  set_time_limit(120s)
  tab = open_voyage()
  tab.click("Launch the canoes")
  click_night(tab, "29 August")
  drag_edge(tab, -6.0)
  tab.pointer_up()
  tab.press("right")
  expect own_canoe(tab) == night_of("30 August") and tab.is_visible("34.0 nights a row")
  tab.press_in(css(".handle"), "right")
  wait(2s)
  expect own_canoe(tab) == night_of("30 August") and tab.is_visible("34.5 nights a row")
  tab.press("right")
  wait(2s)
  expect own_canoe(tab) == night_of("30 August") and tab.is_visible("35.0 nights a row")
}

test "the clock waits while the tab is hidden" {
  set_time_limit(120s)
  tab = open_voyage()
  tab.click("Launch the canoes")
  tab.hide()
  wait(30s)
  tab.show()
  expect tab.texts(role(:timer)) == ["20"]
}

test "the friends' sign names each anchor and its key, and fits a phone" {
  set_time_limit(120s)
  tab = open_with(Setup { has_touch_screen: each(false, true), size: (each(320, 360), 740) })
  tab.click("Play a friend")
  tab.click("Launch the canoes")
  wait(1s)
  expect tab.texts(css("button.anchor")) == ["Mango E", "Taro L"]
  for part in ["html", ".coach footer", "button.side-mango", "button.side-taro"] {
    expect not tab.overflows_horizontally(css(part))
  }

  sign = tab.bounding_box(css(".coach"))
  expect sign.y + sign.height < 740.0
}

test "the sign keeps W A S D on one line, at any width" {
  set_time_limit(120s)
  tab = race_a_friend()
  for width in [320, 340, 360, 375, 390, 412, 1280] {
    tab.resize(width, 740)
    expect tab.bounding_box(css(".coach p span", text: "W A S D")).height < 20.0
  }
}

fn expect_the_sign_to_fit(tab: BrowserTab) {
  for width in [320, 360] {
    tab.resize(width, 740)
    wait(1s)
    for part in ["html", ".coach footer"] { expect not tab.overflows_horizontally(css(part)) }
    sign = tab.bounding_box(css(".coach"))
    expect sign.y + sign.height < 740.0
  }
}

test "between friends on a phone, every sign of the open sea fits, and the anchors work" {
  set_time_limit(240s)
  tab = open_the_open_sea(setup: Setup { has_touch_screen: each(false, true) })
  tab.click("Play a friend")
  for place, hazards in [["No hazard"], ["storms"], ["jellyfish"], ["storm", "jellyfish", "Haze"]] {
    expect hazards.all(word => tab.has_text(css(".coach"), word))
    expect_the_sign_to_fit(tab)
    if place == 3 {
      tab.click("Lower the plumb line")
      expect_the_sign_to_fit(tab)
    }

    tab.click("Launch the canoes")
    expect_the_sign_to_fit(tab)
    for key in ["d", "right", "e", "d"] { tab.press(key) }
    expect tab.texts(css(".whereabouts")) == ["parked on 3 July", "parked on 4 July"]
    tab.click("Drop Taro's anchor")
    expect tab.is_visible("Time sweeps forward…")
    wait_for_catch(tab)
    expect_the_sign_to_fit(tab)
    tab.click(css(".coach button"))
  }
}
