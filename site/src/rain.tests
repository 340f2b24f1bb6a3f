import test_tabs { css, wait }
import ./helpers { attribute, drawn_tiles, marked_nights, page_at, race_to, sail_past, tile_of }
import ./nights { night_of, nights_during, nights_of }

with test_tabs

// These are the storms of voyage 7's Squall Reach. The third hides a rising, on 26 May.
const stormy_nights = nights_during([
  ("5 March, year 1", "4 April, year 1"),
  ("23 September, year 2", "2 November, year 2"),
  ("23 April, year 3", "6 June, year 3"),
  ("6 March, year 4", "14 April, year 4"),
])

const grey = 46.0

test "Squall Reach shows four storms and three risings, until the catch clears them" {
  set_time_limit(240s)
  tab = sail_past(1)
  for night, tile in drawn_tiles(tab) {
    expect (tile.lightness == grey) == stormy_nights.has(night)
  }

  expect attribute(tab, css(".moons"), "d").bytes.count(byte => byte == 'M') == 1460 - 157
  expect marked_nights(tab) == nights_of(["31 May, year 1", "11 May, year 2", "10 June, year 4"])
  expect tab.texts(css(".logbook > * > :last-child")) == ["31 May", "11 May", "Not seen", "10 June"]

  race_to(tab, "21 May")
  wait(2s)
  expect drawn_tiles(tab).all(tile => tile.lightness != grey)
  expect marked_nights(tab) == nights_of([
    "31 May, year 1", "11 May, year 2", "26 May, year 3", "10 June, year 4", "21 May",
  ])
  expect tab.texts(css(".logbook > * > :last-child"))
    == ["31 May", "11 May", "26 May", "10 June", "21 May"]
}

test "a hidden rising looks and takes a finger like the rest of its storm, with or without the line" {
  set_time_limit(240s)
  tab = sail_past(1)
  for button in [none, some("Lower the plumb line"), some("Launch the canoes")] {
    if button is some(label) { tab.click(label) }
    wait(2s)
    expect page_at(tab, "27 May, year 3") == page_at(tab, "26 May, year 3")
    expect tab.count(css(".rain")) == 1 and tab.count(css(".moon, .swarm, .cloud")) == 0
    expect tab.texts(css(".caption span")) == ["A storm. There's only rain to see."]
    expect attribute(tab, css(".moonglade"), "opacity") == "0"

    // A finger that lands this near a seen rising would find it.
    for (rising, finds_it) in [("11 May, year 2", true), ("26 May, year 3", false)] {
      tile = tile_of(tab, rising)
      tab.finger_down(css(".wall"), tile.x, tile.y + 9.0)
      tab.finger_up()
      expect (attribute(tab, css("#wall"), "aria-valuenow") == "{night_of(rising)}") == finds_it
    }
  }
}
