import test_tabs { BrowserTab, css, wait }
import ./calendar { date }
import ./helpers { attribute, drawn_tiles, marked_nights, point_at_night, race_to, sail_past }

with test_tabs

// These are the storms of voyage 7's Squall Reach. The third hides a rising, on night 875.
fn is_in_a_storm(night: Int) -> Bool { night is 63..=93 | 630..=670 | 842..=886 | 1159..=1198 }

const grey = 46.0

// What the page says, and how many things it draws, leaving out the date of the night that's shown.
fn page_at(tab: BrowserTab, night: calendar.Night) -> (Text, Int) {
  point_at_night(tab, night)
  words = tab.screen() + attribute(tab, css("#wall"), "aria-valuetext")
  expect words.contains("{date(night)}, year 3")
  (words.replace(date(night), ""), tab.count(css("main *")))
}

test "Squall Reach shows four storms and three risings, until the catch clears them" {
  set_time_limit(240s)
  tab = sail_past(1)
  for night, tile in drawn_tiles(tab) { expect (tile.lightness == grey) == is_in_a_storm(night) }
  expect attribute(tab, css(".moons"), "d").bytes.count(byte => byte == 'M') == 1460 - 157
  expect marked_nights(tab) == [150, 495, 1255]
  expect tab.texts(css(".logbook > * > :last-child")) == ["31 May", "11 May", "Not seen", "10 June"]

  race_to(tab, 1600)
  wait(2s)
  expect drawn_tiles(tab).all(tile => tile.lightness != grey)
  expect marked_nights(tab) == [150, 495, 875, 1255, 1600]
  expect tab.texts(css(".logbook > * > :last-child"))
    == ["31 May", "11 May", "26 May", "10 June", "21 May"]
}

test "a hidden rising looks and takes a finger like the rest of its storm, with or without the line" {
  set_time_limit(240s)
  tab = sail_past(1)
  for button in [none, some("Lower the plumb line"), some("Launch the canoes")] {
    if button is some(label) { tab.click(label) }
    wait(2s)
    expect page_at(tab, 876) == page_at(tab, 875)
    expect tab.count(css(".rain")) == 1 and tab.count(css(".moon, .swarm, .cloud")) == 0
    expect tab.texts(css(".caption span")) == ["A storm. There's only rain to see."]
    expect attribute(tab, css(".moonglade"), "opacity") == "0"

    // A finger that lands this near a seen rising would find it.
    tiles = drawn_tiles(tab)
    for (rising, finds_it) in [(495, true), (875, false)] {
      tab.finger_down(css(".wall"), tiles[rising].x, tiles[rising].y + 9.0)
      tab.finger_up()
      expect (attribute(tab, css("#wall"), "aria-valuenow") == "{rising}") == finds_it
    }
  }
}
