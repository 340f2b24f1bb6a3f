import test_tabs { BrowserTab, css, wait }
import ./helpers {
  attribute, drag_edge, drawn_tiles, open_voyage, page_at, point_at_night, race_to, sail_past,
  tile_of, tile_under, wait_for_catch,
}
import ./nights { night_of }

with test_tabs

test "left alone, the lagoon drifts up to the first rising and stays there" {
  set_time_limit(120s)
  tab = open_voyage()
  wait(20s)
  expect tab.texts(css(".caption > *"))
    == ["4 October, year 1", "The palolo have risen! Moon 22 nights old, last quarter."]
}

test "the lagoon shows the moon of the tile under the pointer" {
  set_time_limit(120s)
  tab = open_voyage()
  point_at_night(tab, "4 January, year 1")
  wait(1s)
  expect tab.texts(css(".caption > *"))
    == ["4 January, year 1", "Empty water. Moon 14 nights old, full."]
  full = tab.bounding_box(css(".moon .lit"))
  expect full.width.is_near(full.height, 1.0)

  // At the last quarter, only the right half is lit.
  point_at_night(tab, "11 January, year 1")
  half = tab.bounding_box(css(".moon .lit"))
  expect half.x.is_near(full.x + full.width / 2.0, 3.0)
    and half.width.is_near(full.width / 2.0, 3.0)

  // A young crescent keeps to the left half.
  point_at_night(tab, "22 January, year 1")
  crescent = tab.bounding_box(css(".moon .lit"))
  expect crescent.x.is_near(full.x, 1.0) and crescent.width.is_near(full.width / 2.0, 1.0)
}

test "in Grey Atoll's haze only the lagoon tells a full moon from a new one, until the catch" {
  set_time_limit(240s)
  tab = sail_past(3)
  (full, new) = ("11 April, year 1", "24 April, year 1")
  tiles = drawn_tiles(tab)
  expect tiles[night_of(full)].lightness == tiles[night_of(new)].lightness
    and attribute(tab, css(".moons"), "d") == ""
  expect tab.count(css(".tiles")) == 4  // They're the haze, the storms and next year's two tones.
  point_at_night(tab, full)
  expect tab.texts(css(".caption > *"))
    == ["11 April, year 1", "Empty water. Moon 13 nights old, full."]
  point_at_night(tab, new)
  expect tab.texts(css(".caption > *"))
    == ["24 April, year 1", "Empty water. Moon 26 nights old, new."]
  expect tab.count(css(".moon")) == 1

  race_to(tab, "25 November")
  wait(2s)
  cleared = drawn_tiles(tab)
  expect cleared[night_of(full)].lightness == 57.0 and cleared[night_of(new)].lightness == 15.0
}

test "next year's tiles give nothing away" {
  set_time_limit(120s)
  tab = open_voyage()
  point_at_night(tab, "21 October")
  expect tab.texts(css(".caption > *")) == ["21 October, year 5", "Still to come"]
  expect tab.count(css(".moon")) == 0 and tab.count(css(".cloud")) == 1
  expect attribute(tab, css(".moonglade"), "opacity") == "0"
}

// The palolo will rise on 21 October.
fn expect_no_hint(tab: BrowserTab) {
  on_the_rising = page_at(tab, "21 October, year 5", should_tap: true)
  expect on_the_rising == page_at(tab, "20 October, year 5", should_tap: true)
  expect not tab.screen().contains("21 October")
  october = drawn_tiles(tab)[night_of("1 October")..=night_of("31 October")]
  expect october.all(tile => tile.lightness == 98.0)
  expect attribute(tab, css(".moons"), "d").bytes.count(byte => byte == 'M') == 1460
  expect tab.count(css(".rising")) == 4
}

test "right up to the last second of the race, the rising's tile acts like the one beside it" {
  set_time_limit(120s)
  tab = open_voyage()
  expect_no_hint(tab)
  drag_edge(tab, -10.5)
  tab.pointer_up()
  expect tab.count(css(".plumb")) == 1
  expect_no_hint(tab)
  tab.click("Launch the canoes")
  expect_no_hint(tab)
  wait(19500ms)
  expect tab.texts(css(".clock")) == ["1"]
  expect_no_hint(tab)
}

test "the arrow keys scrub by a night or a row, and stop at the end of the wall" {
  set_time_limit(120s)
  tab = open_voyage()
  point_at_night(tab, "1 January, year 1")
  for key in ["left", "up", "down", "down", "right"] { tab.press_in(css("#wall"), key) }
  expect tile_under(tab, drawn_tiles(tab), ".cursor") == night_of("23 March, year 1")
  expect tab.texts(css(".cursor text")) == ["23 March"]
}

test "worms swarm on the night of a rising, and not on the nights beside it" {
  set_time_limit(120s)
  tab = open_voyage()
  for date in ["22 October, year 2", "23 October, year 2", "24 October, year 2", "21 October"] {
    point_at_night(tab, date)
    expected = if date == "23 October, year 2" { 1 } else { 0 }
    expect tab.count(css(".swarm")) == expected and tab.count(css(".erupting")) == expected
  }
}

test "a finger that lands just beside a rising finds it" {
  set_time_limit(120s)
  tab = open_voyage()
  tile = tile_of(tab, "23 October, year 2")
  tab.finger_down(css(".wall"), tile.x, tile.y + 9.0)
  expect tab.count(css(".swarm")) == 1
}

test "the logbook lists the past risings, and shows each in the lagoon" {
  set_time_limit(120s)
  tab = open_voyage()
  expect tab.texts(css(".logbook .date")) == ["4 October", "23 October", "13 October", "2 October"]
  (track, dot) = (tab.bounding_boxes(css(".track"))[1], tab.bounding_boxes(css(".dot"))[1])
  expect ((dot.x + dot.width / 2.0 - track.x) / track.width).is_near(295.5 / 365.0, 0.005)
  tab.click("13 October, year 3")
  expect tab.texts(css(".caption strong")) == ["13 October, year 3"]
}

test "the logbook gains year 5 at the catch" {
  set_time_limit(120s)
  tab = open_voyage()
  race_to(tab, "29 August")
  expect tab.texts(css(".logbook .date"))
    == ["4 October", "23 October", "13 October", "2 October", "21 October"]
  expect tab.texts(css(".logbook button:last-child > :first-child")) == ["Year 5"]
}

test "the drift doesn't run off the wall while a sweep waits in a hidden tab" {
  set_time_limit(120s)
  tab = open_voyage()
  tab.click("Launch the canoes")
  wait(21s)
  tab.hide()
  wait(3m)
  tab.show()
  wait_for_catch(tab)
  expect tab.texts(css(".caption strong")) == ["21 October, year 5"]
}
