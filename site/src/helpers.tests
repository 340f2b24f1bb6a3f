// What the page tests share. Most play voyage 7, and they read the wall back from its drawing.
import test_tabs { BrowserTab, TabStorageArea, becomes_true, css, open_blank_tab, role, wait }
import ./nights { night_of, nights_of }
import ./scoring { Side }

pub const home_risings =
  nights_of(["4 October, year 1", "23 October, year 2", "13 October, year 3", "2 October, year 4"])

pub const any_mark = ":is(.glimmer, .jellyfish, .rising)"

pub data DrawnTile { x: F64, y: F64, lightness: F64 }

pub fn open_voyage(voyage: Int = 7) -> BrowserTab { open_link("/?voyage={voyage}") }

pub fn open_the_open_sea(setup: Setup = Setup {}) -> BrowserTab {
  open_with(setup, link: "/?voyage=7&sea=open")
}

pub fn open_link(link: Str) -> BrowserTab { open_with(Setup {}, link: link) }

// What has to be settled before a tab loads its first page. `stored` has each key and its text.
pub data Setup {
  has_touch_screen: Bool = false,
  size: (Int, Int)? = none,
  stored: List<(TabStorageArea, Text, Text)> = [],
  is_storage_full: Bool = false,
}

pub fn open_with(setup: Setup, link: Str = "/?voyage=7") -> BrowserTab {
  tab = open_blank_tab()
  if setup.has_touch_screen { tab.add_touch_screen() }
  if setup.size is some((width, height)) { tab.resize(width, height) }
  for (area, key, text) in setup.stored { tab.store(area, key, text) }
  if setup.is_storage_full { tab.set_storage_full(true) }
  tab.visit(link)
  tab.set_frame_rate(4)
  wait(500ms)
  tab
}

pub fn reef_name(tab: BrowserTab) -> Text { tab.texts(css(".workshop h2"))[0] }

pub fn dates(tab: BrowserTab) -> List<Text> { tab.texts(css(".logbook :is(.date, em)")) }

// Such as "29.5", which is how many nights the page says that a row has.
pub fn wall_width(tab: BrowserTab) -> Text { tab.texts(css(".row-length"))[0].cut(' ').0 }

pub fn totals(tab: BrowserTab) -> List<Text> { tab.texts(css(".total b")) }

pub fn help_link(tab: BrowserTab) -> Text {
  tab.click("How to play")
  link = attribute(tab, role(:link), "href")
  tab.press("escape")
  link
}

// Takes hold of the edge and moves it by a number of tiles, without letting go.
pub fn drag_edge(tab: BrowserTab, nights: F64) {
  wall = tab.bounding_box(css("#wall"))
  start = tab.bounding_box(css(".handle")).x + 5.0 - wall.x
  tab.point_at(css(".handle"), 5.0, 50.0)
  tab.pointer_down()
  tab.point_at(css(".wall"), start + nights * (wall.width - 44.0) / 43.0, 50.0)
  wait(2s)
}

pub fn drag_edge_to(tab: BrowserTab, width: F64) { drag_edge(tab, width - number(wall_width(tab))) }

pub fn tile_of(tab: BrowserTab, date: Str) -> DrawnTile { drawn_tiles(tab)[night_of(date)] }

pub fn point_at_night(tab: BrowserTab, date: Str) {
  tile = tile_of(tab, date)
  tab.point_at(css(".wall"), tile.x, tile.y)
}

pub fn click_night(tab: BrowserTab, date: Str) {
  point_at_night(tab, date)
  tab.pointer_down()
  tab.pointer_up()
}

// Points at a night, or taps it. Returns what the page then says and how many things it draws,
// leaving out that date, which has to have its year.
pub fn page_at(tab: BrowserTab, date: Str, should_tap: Bool = false) -> (Text, Int) {
  if should_tap { click_night(tab, date) } else { point_at_night(tab, date) }
  words = tab.screen() + attribute(tab, css("#wall"), "aria-valuetext")
  expect words.contains(date)
  (words.replace(date.cut(',').0, ""), tab.count(css("main *")))
}

// Puts a finger on a night, and keeps it there.
pub fn touch_night(tab: BrowserTab, date: Str, finger: Int = 1) {
  tile = tile_of(tab, date)
  tab.finger_down(css(".wall"), tile.x, tile.y, finger: finger)
}

pub fn slide_to_night(tab: BrowserTab, date: Str, finger: Int = 1) {
  tile = tile_of(tab, date)
  tab.finger_move(css(".wall"), tile.x, tile.y, finger: finger)
}

pub fn race_a_friend() -> BrowserTab {
  tab = open_voyage()
  tab.click("Play a friend")
  tab.click("Launch the canoes")
  tab
}

pub fn race_a_friend_at_the_month() -> BrowserTab {
  tab = open_voyage()
  tab.click("Play a friend")
  drag_edge(tab, -10.5)
  tab.pointer_up()
  tab.click("Launch the canoes")
  tab
}

pub fn berths(tab: BrowserTab) -> List<Text> {
  tab.texts(css(".whereabouts")).map(text => text.replace("parked on ", ""))
}

// Where a point of a canoe's drawing is on the wall. The drawing's own units start from the middle
// of its tile, and the hull is 26 of them long.
pub fn spot_on_canoe(tab: BrowserTab, side: Side, across: F64, down: F64) -> (F64, F64) {
  (x, y) = position(tab, ".canoe.side-{side.name}")
  scaling = attribute(tab, css(".canoe.side-{side.name} > g"), "transform")
  scale = number(scaling.replace("scale(", "").replace(")", ""))
  (x + across * scale, y + down * scale)
}

pub fn point_at_sail(tab: BrowserTab, side: Side) {
  (x, y) = spot_on_canoe(tab, side, 0.0, -12.0)
  tab.point_at(css(".wall"), x, y)
}

// Races Rufus to a night, and waits for the catch.
pub fn race_to(tab: BrowserTab, date: Str) {
  wait(2s)  // At a new reef, the tiles are still sliding into place.
  tab.click("Launch the canoes")
  click_night(tab, date)
  wait(4500ms)
  tab.click("Drop anchors")
  wait_for_catch(tab)
}

// Gets a reef over with, against Rufus or a friend, and presses the sign's button after the catch.
pub fn skip_reef(tab: BrowserTab) {
  tab.click("Launch the canoes")
  wait(20s)
  wait_for_catch(tab)
  wait(1s)
  tab.click(css(".coach button"))
  wait(2s)
}

// Opens voyage 7 on the open sea, and sails past this many reefs.
pub fn sail_past(reefs: Int) -> BrowserTab {
  tab = open_the_open_sea()
  for _ in 0..reefs { skip_reef(tab) }
  tab
}

pub fn wait_for_catch(tab: BrowserTab) {
  expect becomes_true(40s, () => tab.count(css(".verdict")) == 1)
}

// Returns where the plumb line meets the one blank tile that's within the sign's dates. This knows
// only what's on the page.
pub fn spot_under_the_line(tab: BrowserTab) -> (F64, F64) {
  [earliest, latest] = tab.texts(css(".coach strong")).map(date => night_of(date))
    else panic("the sign gives two dates")
  bob = tab.bounding_box(css(".bob"))
  line = bob.x + bob.width / 2.0 - tab.bounding_box(css("#wall")).x
  tiles = drawn_tiles(tab)
  half_tile = (tiles[1].x - tiles[0].x) / 2.0
  under_line = tiles[earliest..=latest].filter(tile => tile.x.is_near(line, half_tile))
  expect under_line.size == 1
  (line, under_line[0].y)
}

// The middle of each tile that's drawn, in reading order.
pub fn drawn_tiles(tab: BrowserTab) -> List<DrawnTile> {
  var tiles = List<DrawnTile>()
  for coat in 1..=tab.count(css(".tiles")) {
    target = css(".tiles:nth-of-type({coat})")
    (_, some(last)) = attribute(tab, target, "fill").cut_last(' ') else panic("it's an hsl color")
    lightness = number(last.replace("%)", ""))
    for outline in attribute(tab, target, "d").split('M') {
      if outline.is_empty() { continue }
      (x, y) = point(outline.cut('m').0)
      tiles.push(DrawnTile { x, y, lightness })
    }
  }

  tiles.sorted_by(tile => (tile.y.ordered_bits(), tile.x.ordered_bits()))
}

// The place in reading order of the tile on which something has been put.
pub fn tile_under(tab: BrowserTab, tiles: [DrawnTile], selector: Str) -> Int? {
  (x, y) = position(tab, selector)
  tiles.find_where(tile => tile.x.is_near(x, 0.1) and tile.y.is_near(y, 0.1))
}

pub fn marked_nights(tab: BrowserTab) -> List<Int> {
  tiles = drawn_tiles(tab)
  List
    .filled_by(
      tab.count(css(any_mark)),
      i => tile_under(tab, tiles, "{any_mark}:nth-child({i + 1})"),
    )
    .filter_map(night => night)
}

fn position(tab: BrowserTab, selector: Str) -> (F64, F64) {
  point(attribute(tab, css(selector), "transform").replace("translate(", "").replace(")", ""))
}

// The open dialog's parts stand one below another, and none spills out at the side.
pub fn expect_a_tidy_dialog(tab: BrowserTab) {
  for (width, height) in [(360, 740), (1280, 800)] {
    tab.resize(width, height)
    wait(1s)
    boxes = tab.bounding_boxes(css("dialog > :is(h2, h3, p, ol, ul, div, footer)"))
    for i in 1..boxes.size { expect boxes[i - 1].y + boxes[i - 1].height <= boxes[i].y }
    expect not tab.overflows_horizontally(css("dialog"))
  }
}

pub fn attribute(tab: BrowserTab, target: Str, name: Str) -> Text {
  tab.attribute(target, name) else panic("the attribute is missing")
}

pub fn number(text: Str) -> F64 { text.to_float() else panic("that isn't a number") }

pub fn point(text: Str) -> (F64, F64) {
  (x, some(y)) = text.cut(' ') else panic("a point has two numbers")
  (number(x), number(y))
}
