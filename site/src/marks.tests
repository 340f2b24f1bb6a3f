import test_tabs { BrowserTab, css, wait }
import ./helpers {
  any_mark, attribute, dates, drawn_tiles, marked_nights, open_link, point_at_night, race_to,
  sail_past, skip_reef, tile_of,
}
import ./nights { nights_of }

with test_tabs

// At voyage 7's Jellyfish Sound, these are by turns a rising and a glow.
const sound_marks = nights_of([
  "7 July, year 1", "19 September, year 1", "2 July, year 2", "2 September, year 2",
  "27 June, year 3", "10 September, year 3", "25 July, year 4", "19 September, year 4",
])

// A letter for each mark in the order of time: ? for a glimmer, J for jellyfish and R for a rising.
fn kinds(tab: BrowserTab) -> Text {
  List
    .filled_by(tab.count(css(any_mark)), i => {
      [("glimmer", "?"), ("jellyfish", "J"), ("rising", "R")]
        .filter(((kind, _)) => tab.count(css(".{kind}:nth-child({i + 1})")) == 1)
        .map(((_, letter)) => letter)
        .join("")
    })
    .join("")
}

test "Jellyfish Sound's eight marks are alike until each is shown, or the line is lowered" {
  set_time_limit(240s)
  tab = sail_past(2)
  wait(30s)
  expect kinds(tab) == "????????" and marked_nights(tab) == sound_marks and dates(tab).is_empty()
  expect tab.count(css(".swarm, .jellies")) == 0

  point_at_night(tab, "2 September, year 2")
  expect tab.count(css(".jellies")) == 1 and tab.count(css(".swarm")) == 0
  expect tab.texts(css(".caption span"))[0].starts_with("Only jellyfish.")
  expect kinds(tab) == "???J????" and dates(tab).is_empty()
  point_at_night(tab, "27 June, year 3")
  expect tab.count(css(".jellies")) == 0 and tab.count(css(".swarm")) == 1
  expect kinds(tab) == "???JR???" and dates(tab) == ["27 June"]

  tab.click("Shorter rows")
  wait(2s)
  expect kinds(tab) == "???JR???" and marked_nights(tab) == sound_marks
  tab.click("Lower the plumb line")
  expect kinds(tab) == "RJRJRJRJ" and dates(tab) == ["7 July", "2 July", "27 June", "25 July"]

  race_to(tab, "20 July")
  expect kinds(tab) == "RRRRR" and dates(tab).size == 5
}

test "a finger finds a glow as it does a rising, and the keys examine a mark too, even in a race" {
  set_time_limit(240s)
  tab = sail_past(2)
  point_at_night(tab, "6 July, year 1")
  tab.press_in(css("#wall"), "right")
  expect kinds(tab) == "R???????"
  tab.click("Launch the canoes")
  for date in ["19 September, year 1", "2 July, year 2"] {
    tile = tile_of(tab, date)
    tab.finger_down(css(".wall"), tile.x, tile.y + 9.0)
    tab.finger_up()
  }

  expect kinds(tab) == "RJR?????"
}

test "on a phone, a finger gets the nearer of two marks that are within its reach" {
  set_time_limit(240s)
  tab = sail_past(2)
  tab.set_reduced_motion(true)
  tab.resize(360, 740)
  while not tab.is_visible("31.2 nights a row") { tab.click("Shorter rows") }
  (rising, glow) = (tile_of(tab, "2 July, year 2"), tile_of(tab, "2 September, year 2"))
  expect (rising.x - glow.x).hypot(rising.y - glow.y) < 12.0
  tab.finger_down(css(".wall"), glow.x, glow.y)
  expect kinds(tab) == "???J????"
}

test "Grey Atoll has seven like marks, and lists its hidden rising once that gives nothing away" {
  set_time_limit(240s)
  tab = sail_past(3)
  expect kinds(tab) == "???????" and dates(tab).is_empty()
  expect marked_nights(tab) == nights_of([
    "13 September, year 1", "9 November, year 1", "26 August, year 2", "27 November, year 2",
    "8 September, year 3", "20 August, year 4", "8 November, year 4",
  ])
  point_at_night(tab, "8 September, year 3")
  expect kinds(tab) == "????J??" and dates(tab) == ["Not seen"]
  tab.click("Lower the plumb line")
  expect dates(tab) == ["9 November", "27 November", "Not seen", "8 November"]
}

test "the help's link gives the same reefs, storms and jellyfish again" {
  set_time_limit(240s)
  first = open_link("/?sea=open")
  first.click("How to play")
  link = attribute(first, css("dialog a"), "href")
  first.press("escape")
  for _ in 0..3 { skip_reef(first) }
  (marks, tiles) = (marked_nights(first), drawn_tiles(first).map(tile => tile.lightness))
  first.close()

  again = open_link("/{link}")
  for _ in 0..3 { skip_reef(again) }
  expect marks.size == 7 and marked_nights(again) == marks
  expect drawn_tiles(again).map(tile => tile.lightness) == tiles
}
