import test_tabs { BrowserTab, css, wait }
import ./helpers {
  berths, click_night, open_voyage, point_at_night, point_at_sail, race_a_friend_at_the_month,
  slide_to_night, spot_on_canoe,
}

with test_tabs

test "a press on Mango's sail picks her canoe up, and moves neither" {
  set_time_limit(120s)
  tab = race_a_friend_at_the_month()
  click_night(tab, "21 October")
  click_night(tab, "28 October")
  point_at_sail(tab, :mango)
  tab.pointer_down()
  tab.pointer_up()
  expect berths(tab) == ["21 October", "28 October"]
  expect tab.texts(css(".turn")) == ["Mango"]
  click_night(tab, "10 November")
  expect berths(tab) == ["10 November", "28 October"]
}

fn touch(tab: BrowserTab, spot: (F64, F64), finger: Int = 1) {
  tab.finger_down(css(".wall"), spot.0, spot.1, finger: finger)
}

// The sail, its peak, both ends of the hull, and the middle of the tile.
const parts = [(0.0, -12.0), (-5.0, -17.0), (-10.5, -0.5), (10.5, -0.5), (0.0, 0.0)]

test "every part of a canoe picks it up, and it stays put until it's dragged" {
  set_time_limit(240s)
  tab = race_a_friend_at_the_month()
  (width, height) = each((1280, 800), (360, 740))
  tab.resize(width, height)
  wait(1s)

  // Mango's sail is over the past.
  click_night(tab, "3 January")
  click_night(tab, "28 October")
  for (across, down) in parts {
    for side in Side.all {
      (x, y) = spot_on_canoe(tab, side, across, down)
      tab.point_at(css(".wall"), x, y)
      tab.pointer_down()
      tab.point_at(css(".wall"), x + 2.0, y - 2.0)  // No hand is quite still.
      tab.pointer_up()
      expect berths(tab) == ["3 January", "28 October"]
      expect tab.count(css(".turn.side-{side.name}")) == 1
    }
  }

  point_at_sail(tab, :mango)
  tab.pointer_down()
  point_at_night(tab, "29 August")
  expect berths(tab) == ["29 August", "28 October"]
}

test "where the canoes overlap, a press takes the one whose tile it's on, or else is nearer" {
  set_time_limit(240s)
  tab = race_a_friend_at_the_month()
  tab.set_reduced_motion(true)
  tab.resize(360, 740)
  wait(1s)

  // Each spot is on the drawing of the canoe at 21 October, and is for that canoe or for the other.
  (other_date, own_spot, others_spot) = each(
    ("22 October", (2.0, 2.0), (8.0, 2.0)),       // Each hull lies over the other's tile.
    ("22 October", (4.4, -15.0), (6.4, -15.0)),   // The sails overlap, above both tiles.
    ("21 September", (0.0, 0.0), (-3.0, -12.0)),  // A sail covers the other's tile.
  )
  own = each(Side.mango, :taro)
  for side in Side.all {
    click_night(tab, if side == own { "21 October" } else { other_date })
  }

  parked = berths(tab)
  for _ in 0..2 {
    for (side, spot) in [(own, own_spot), (own.other(), others_spot)] {
      touch(tab, spot_on_canoe(tab, own, spot.0, spot.1))
      tab.finger_up()
      expect berths(tab) == parked and tab.count(css(".turn.side-{side.name}")) == 1
    }
  }
}

test "a second finger on a canoe that's held doesn't get the other canoe" {
  set_time_limit(120s)
  tab = race_a_friend_at_the_month()
  click_night(tab, "21 October")
  click_night(tab, "28 October")
  touch(tab, spot_on_canoe(tab, :mango, 0.0, 0.0), finger: 1)
  touch(tab, spot_on_canoe(tab, :mango, 3.0, each(0.0, -12.0)), finger: 2)
  slide_to_night(tab, "29 August", finger: 2)
  expect berths(tab) == ["21 October", "28 October"]
}

test "a canoe on the beach can park under the other's sail" {
  set_time_limit(120s)
  tab = race_a_friend_at_the_month()
  click_night(tab, "21 October")
  touch(tab, spot_on_canoe(tab, :mango, -3.0, -12.0))
  tab.finger_up()
  expect berths(tab) == ["21 October", "21 September"]
  click_night(tab, "21 October")
  expect berths(tab) == ["21 October", "21 September"] and tab.texts(css(".turn")) == ["Mango"]
}

test "against Rufus, a press on a sail parks on the tile behind it" {
  set_time_limit(120s)
  tab = open_voyage()
  tab.click("Launch the canoes")
  click_night(tab, "21 October")
  wait(4500ms)
  touch(tab, spot_on_canoe(tab, :mango, 0.0, -12.0))
  expect berths(tab)[0] == "11 September" and tab.count(css(".canoe")) == 2
}
