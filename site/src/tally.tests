import test_tabs { css, role, wait }
import ./helpers {
  drawn_tiles, expect_a_tidy_dialog, open_voyage, race_to, tile_under, wait_for_catch,
}
import ./nights { night_of }

with test_tabs

test "a whole voyage ends in a tally of its four reefs, and another can begin" {
  set_time_limit(240s)
  tab = open_voyage()
  race_to(tab, "21 October")
  tab.click("Sail on to Plum Shoals")
  race_to(tab, "29 November")
  tab.click("Sail on to Kettle Bank")
  expect tab.is_visible("12 seconds to park")
  race_to(tab, "5 March")
  tab.click("Sail on to Far Indigo")
  expect tab.is_visible("10 seconds to park")
  race_to(tab, "3 July")
  tab.click("See the final tally")
  expect tab.is_visible("You win, 11 buckets to 1!")
  expect tab.texts(css("th")) == ["Reef", "They rose", "You", "Rufus"]
  expect tab.texts(css("td:nth-child(2)")) == ["21 October", "28 November", "13 June", "8 July"]
  expect tab.texts(css("td:nth-child(3)"))
    == ["5 (spot on)", "4 (1 night late)", "0 (100 nights early)", "2 (5 nights early)"]
  expect tab.texts(css("td:nth-child(4)")).map(cell => cell.first_bytes(1)) == ["0", "0", "1", "0"]
  expect tab.texts(css("dialog footer button"))
    == ["Back to the wall", "Sail the open sea", "Sail again"]
  expect_a_tidy_dialog(tab)

  tab.click("Sail again")
  expect tab.count(role(:dialog)) == 0 and tab.is_visible("Reef 1 of 4")
  expect tab.texts(css(".total")) == ["0 buckets", "0 buckets"]
}

test "between friends, the tally's heading stands clear of its table" {
  set_time_limit(240s)
  tab = open_voyage()
  tab.click("Play a friend")
  for _ in 0..4 {
    wait(1s)
    tab.click("Launch the canoes")
    for key in ["d", "right", "e", "l"] { tab.press(key) }
    wait_for_catch(tab)
    wait(1s)
    tab.click(css(".coach button"))
  }

  wait(1s)
  heading = tab.bounding_box(css("dialog h2"))
  expect tab.bounding_box(css("dialog table")).y - (heading.y + heading.height) >= 12.0
}

test "the next reef starts afresh, even after a double click, and there Rufus catches on" {
  set_time_limit(120s)
  tab = open_voyage()
  race_to(tab, "21 October")
  tab.double_click("Sail on to Plum Shoals")
  wait(2s)
  expect tab.is_visible("39.0 nights a row") and tab.is_visible("15 seconds to park")
  expect tile_under(tab, drawn_tiles(tab), ".rising:nth-child(1)")
    == night_of("15 November, year 1")
  expect tab.count(css(".canoe")) == 0 and tab.count(css(".rising")) == 4
  expect tab.is_visible("is bluffing")
  wait(30s)
  expect tab.is_visible("is getting warm")
  expect tab.texts(css(".caption strong")) == ["15 November, year 1"]
}
