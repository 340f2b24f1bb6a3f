// The whole page on a phone.
import test_tabs { BrowserTab, css, wait }
import ./helpers {
  Setup, berths, drag_edge, open_voyage, open_with, reef_name, slide_to_night, tile_of, touch_night,
  wait_for_catch,
}

with test_tabs

// A touch screen, played by one finger. Nothing scrolls it but that finger's swipes, and the page.
data Phone { tab: BrowserTab, width: F64, height: F64 }

fn open_on_a_phone(width: Int, height: Int) -> Phone {
  tab = open_with(Setup { has_touch_screen: true, size: (width, height) })
  Phone { tab, width: F64(width), height: F64(height) }
}

fn Phone.page_top(self) -> F64 { @tab.bounding_box(css("main")).y }

// `x` and `y` are on the screen.
fn Phone.touch(self, x: F64, y: F64, slide: F64 = 0.0) {
  top = @page_top()
  @tab.finger_down(css("main"), x, y - top)
  if slide != 0.0 { @tab.finger_move(css("main"), x, y - top + slide) }
  @tab.finger_up()
}

// A thumb needs 20 pixels of room, clear of both the wall and the screen's edge.
fn Phone.swipe(self, distance: F64) {
  wall = @tab.bounding_box(css(".wall"))
  middle = (@width / 2.0, @height / 2.0)
  spots = [(@width - 20.0, middle.1), (middle.0, 40.0), (middle.0, @height - 40.0)]
  (x, y) = spots.first_where(((x, y)) => {
    x > wall.x + wall.width + 20.0 or y < wall.y - 20.0 or y > wall.y + wall.height + 20.0
  }) else middle

  before = @page_top()
  @touch(x, y, slide: distance.clamp(10.0 - y, @height - 10.0 - y))
  expect @page_top() != before
}

// Swipes until a point of the target is on the screen, and returns where it is then.
fn Phone.reach(self, target: Str, across: F64, down: F64) -> (F64, F64) {
  loop {
    box = @tab.bounding_box(target)
    y = box.y + down
    if 10.0 <= y <= @height - 10.0 { return (box.x + across, y) }
    @swipe(@height / 2.0 - y)
  }
}

fn Phone.press(self, target: Str) {
  box = @tab.bounding_box(target)
  (x, y) = @reach(target, box.width / 2.0, box.height / 2.0)
  @touch(x, y)
  wait(1s)
}

fn Phone.tap_night(self, date: Str) {
  tile = tile_of(@tab, date)
  (x, y) = @reach(css(".wall"), tile.x, tile.y)
  @touch(x, y)
}

test "on a phone on its side, a finger wins a reef, sails on, and gets back up to the help" {
  set_time_limit(240s)
  (width, height) = each((802, 293), (568, 280), (667, 305))
  phone = open_on_a_phone(width, height)
  phone.press("Launch the canoes")
  phone.tap_night("21 October")
  wait(4s)
  phone.press("Drop anchors")
  wait_for_catch(phone.tab)
  phone.press("Sail on to Plum Shoals")
  expect reef_name(phone.tab) == "Plum Shoals Reef 2 of 4"
  expect phone.tab.texts(css(".total b")) == ["5", "0"]
  phone.press("How to play")
  expect phone.tab.is_visible("How to catch the palolo")
}

test "on any screen from 320 by 280, a thumb has room to scroll, wherever the wall is" {
  set_time_limit(240s)
  tab = open_on_a_phone(320, 280).tab
  if each(false, true) { tab.click("Sail the open sea") }
  for width in [320, 400, 480, 568, 860, 861, 1366] {
    for height in [280, 305, 340, 380, 432, 433, 600, 1024] {
      tab.resize(width, height)
      wall = tab.bounding_box(css(".wall"))
      is_room_beside = F64(width) - wall.x - wall.width >= 44.0
      is_room_above_or_below = (F64(height) - wall.height) / 2.0 >= 60.0
      expect is_room_beside or is_room_above_or_below
      expect not tab.overflows_horizontally(css("html"))
    }
  }
}

fn Phone.turned_to(self, width: Int, height: Int) -> Phone {
  @tab.resize(width, height)
  wait(1s)
  Phone { ..self, width: F64(width), height: F64(height) }
}

test "one finger scrubs, refolds and tows its way to the tally, however the phone is held" {
  set_time_limit(480s)
  var phone = open_on_a_phone(320, 280)
  tab = phone.tab
  phone.press("Play a friend")
  for (width, height) in [(320, 280), (360, 640), (932, 280), (568, 280)] {
    phone = phone.turned_to(width, height)
    phone.tap_night("1 January, year 1")
    expect tab.texts(css(".caption strong")) == ["1 January, year 1"]

    row_length = tab.texts(css(".row-length"))
    _ = phone.reach(css(".handle"), 5.0, 100.0)
    tab.finger_down(css(".handle"), 5.0, 100.0)
    tab.finger_move(css(".wall"), 200.0, 100.0)
    tab.finger_up()
    wait(1s)
    expect tab.texts(css(".row-length")) != row_length

    phone.press("Launch the canoes")
    for date in ["1 January", "31 December"] { phone.tap_night(date) }
    expect berths(tab) == ["1 January", "31 December"]
      or berths(tab) == ["31 December", "1 January"]
    touch_night(tab, "31 December")
    slide_to_night(tab, "21 May")
    tab.finger_up()
    expect berths(tab).has("21 May")

    for name in ["Mango", "Taro"] { phone.press("Drop {name}'s anchor") }
    wait_for_catch(tab)
    phone.press(css(".coach button"))
  }

  expect tab.count(css("dialog.tally")) == 1
}

test "the page fits a phone, even at the widest fold" {
  set_time_limit(120s)
  tab = open_voyage()
  tab.resize(360, 740)
  wait(1s)
  drag_edge(tab, 3.0)
  expect tab.is_visible("42.0 nights a row") and not tab.overflows_horizontally(css("html"))
  button = tab.bounding_box("Launch the canoes")
  expect button.y + button.height < 740.0
}
