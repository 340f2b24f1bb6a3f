import test_tabs { BrowserTab, css, wait }
import ./helpers {
  DrawnTile, attribute, drag_edge, drawn_tiles, home_risings, number, open_voyage, race_to,
  tile_under,
}
import ./nights { night_of, nights_of }
import ./shapes

with test_tabs

fn drawn_risings(tab: BrowserTab, tiles: [DrawnTile]) -> List<Int> {
  [1, 2, 3, 4].filter_map(nth => tile_under(tab, tiles, ".rising:nth-child({nth})"))
}

test "the wall has four glazed years with a rising in each, and then a blank one" {
  set_time_limit(120s)
  tab = open_voyage()
  tiles = drawn_tiles(tab)
  expect tiles.size == 1825 and drawn_risings(tab, tiles) == home_risings
  expect tiles[..night_of("1 January")].all(tile => tile.lightness < 60.0)
  expect tiles[night_of("1 January")..].all(tile => tile.lightness > 80.0)

  // This moon starts 11.9 nights old.
  (full, new) = (night_of("4 January, year 1"), night_of("19 January, year 1"))
  expect tiles[full].lightness == 57.0 and tiles[new].lightness == 15.0
}

test "dragging the edge near the lunar month snaps the risings into a column" {
  set_time_limit(120s)
  tab = open_voyage()
  expect tab.is_visible("40.0 nights a row") and tab.count(css(".plumb")) == 0
  drag_edge(tab, -10.3)
  tab.pointer_up()
  expect tab.is_visible("29.5 nights a row")
  bob = tab.bounding_box(css(".bob"))
  line = bob.x + bob.width / 2.0
  expect tab.bounding_boxes(css(".rising rect")).all(box => box.x < line < box.x + box.width)
}

test "refolding moves the tiles, but keeps their order and what's on them" {
  set_time_limit(120s)
  tab = open_voyage()
  before = drawn_tiles(tab)
  drag_edge(tab, -7.0)
  after = drawn_tiles(tab)
  expect before.count(tile => tile.y == before[0].y) == 40
  expect after.count(tile => tile.y == after[0].y) == 33
  expect after.map(tile => tile.lightness) == before.map(tile => tile.lightness)
  expect drawn_risings(tab, after) == home_risings
}

test "at every step from the widest fold to the narrowest, the wall reads the same" {
  set_time_limit(240s)
  tab = open_voyage()
  glazes = drawn_tiles(tab).map(tile => tile.lightness)
  ends = nights_of(["1 January, year 1", "31 December, year 4", "1 January", "31 December"])
  for _ in 0..4 { tab.click("Longer rows") }
  for halves in reverse 48..=84 {
    wait(1s)
    tiles = drawn_tiles(tab)
    expect tiles.count(tile => tile.y == tiles[0].y) == halves.ceil_div(2)
    expect tiles.map(tile => tile.lightness) == glazes
    expect drawn_risings(tab, tiles) == home_risings
    expect tab.count(css(".plumb")) == if halves == 59 { 1 } else { 0 }
    for night in ends {
      tab.point_at(css(".wall"), tiles[night].x, tiles[night].y)
      expect attribute(tab, css("#wall"), "aria-valuenow") == "{night}"
    }

    if halves > 48 { tab.click("Shorter rows") }
  }
}

test "the edge stops at the narrowest fold, and Escape undoes the drag" {
  set_time_limit(120s)
  tab = open_voyage()
  drag_edge(tab, -30.0)
  expect tab.is_visible("24.0 nights a row") and tab.is_disabled("Shorter rows")
  tab.press("escape")
  tab.pointer_up()
  expect tab.is_visible("40.0 nights a row")
}

test "the buttons and the arrow keys step into the column and out of it" {
  set_time_limit(120s)
  tab = open_voyage()
  drag_edge(tab, -9.8)
  tab.pointer_up()
  tab.click("Shorter rows")
  wait(2s)
  expect tab.count(css(".plumb")) == 1
  tab.press_in(css(".handle"), "left")
  expect tab.is_visible("29.0 nights a row") and tab.count(css(".plumb")) == 0
  tab.click("Longer rows")
  expect tab.is_visible("29.5 nights a row")
}

// The divider moves by whole pixels, so on a narrow wall a key's step isn't just half a night.
test "on a narrow wall too, the edge's keys meet the lunar month from both sides and leave it" {
  set_time_limit(120s)
  tab = open_voyage()
  (width, first_step) = each((360, "39.6 nights a row"), (450, "39.4 nights a row"))
  tab.resize(width, 1400)
  wait(1s)
  tab.press_in(css(".handle"), "left")
  expect tab.is_visible(first_step)
  for key in ["left", "right"] {
    var meetings = 0
    for _ in 0..30 {
      tab.press(key)
      if attribute(tab, css(".handle"), "aria-valuenow") == "29530" { meetings += 1 }
    }

    expect meetings == 1
  }
}

test "each month's name is on its first blank tile" {
  set_time_limit(120s)
  tab = open_voyage()
  tiles = drawn_tiles(tab)
  for month in ["January", "July", "October", "December"] {
    (night, label) = (night_of("1 {month}"), css(".month", text: month.first_bytes(3)))
    expect 0.0 < tiles[night].x - number(attribute(tab, label, "x")) < 10.0
    expect tiles[night].y.is_near(number(attribute(tab, label, "y")), 0.1)
  }
}

test "the plumb line's bob covers no month's name at voyage 7's Plum Shoals" {
  set_time_limit(120s)
  tab = open_voyage()
  race_to(tab, "21 October")
  tab.click("Sail on to Plum Shoals")
  wait(2s)
  drag_edge(tab, -11.7)
  tab.pointer_up()
  for (width, height) in [(1280, 800), (1920, 1080), (360, 740), (320, 740)] {
    tab.resize(width, height)
    wait(1s)
    (bob, names) = (tab.bounding_box(css(".bob")), tab.bounding_boxes(css(".month")))
    expect names.size == 12 and not names.any(name => name.overlaps(bob))
  }
}

test "each past tile bears the moon of its night" {
  set_time_limit(120s)
  tab = open_voyage()
  tiles = drawn_tiles(tab)
  moons = attribute(tab, css(".moons"), "d")
  expect moons.bytes.count(byte => byte == 'M') == 1460

  // These nights have the full moon, the last quarter and the first quarter.
  ten_rows = tiles[10 * 40].y - tiles[0].y
  radius = ten_rows / 10.0 * 0.31
  for (date, turn) in [
    ("4 January, year 1", 0.5), ("11 January, year 1", 0.75), ("26 January, year 1", 0.25),
  ] {
    tile = tiles[night_of(date)]
    expect moons.contains("M{tile.x} {tile.y}{shapes.lit_moon(radius, turn)}")
  }
}
