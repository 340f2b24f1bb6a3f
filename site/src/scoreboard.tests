import test_tabs { css, wait }
import ./helpers {
  berths, click_night, drawn_tiles, open_the_open_sea, open_voyage, race_to, tile_under,
  wait_for_catch,
}
import ./nights { night_of }

with test_tabs

test "a near miss fills three buckets, on the scoreboard and in the canoe" {
  set_time_limit(120s)
  tab = open_voyage()
  race_to(tab, "19 October")
  rufus = tile_under(tab, drawn_tiles(tab), ".canoe.side-taro") else panic("he has parked")
  expect tab.texts(css(".whereabouts"))[0] == "2 nights early"
  miss = (rufus - night_of("21 October")).abs()
  expect tab.texts(css(".whereabouts"))[1].starts_with("{miss} nights")
  expect tab.texts(css(".total")) == ["3 buckets", "0 buckets"]
  expect tab.count(css(".side-mango .catch")) == 3 and tab.count(css(".side-taro .catch")) == 0
  expect tab.is_visible("I let you have that one. It's called being a neighbor.")
}

test "Rufus's tile can't be shared, and he mocks whoever is left on the beach" {
  set_time_limit(120s)
  tab = open_voyage()
  tab.click("Launch the canoes")
  wait(5s)
  rufus = tile_under(tab, drawn_tiles(tab), ".canoe.side-taro") else panic("he has parked")
  expect rufus == night_of(berths(tab)[1])
  click_night(tab, berths(tab)[1])
  wait_for_catch(tab)
  expect tab.texts(css(".side-mango .whereabouts")) == ["on the beach"]
  expect tab.texts(css(".total")) == ["0 buckets", "1 bucket"]
  expect tab.is_visible("The canoe goes in the water, neighbor.")
}

// Bare Passage rose on 7, 14 and 21 April, and then on 27 March. It will rise on 3 April.
test "on the open sea, Rufus says how he's reading the wall, and parks and gloats to match" {
  set_time_limit(240s)
  (study, status, word, berth) = each(
    (14s, "is copying the last date", "ast time", "27 March"),
    (15s, "is going halfway", "alfway", "8 April"),
    (39s, "is going halfway", "alfway", "8 April"),
    (40s, "is following the line", "the line", "3 April"),
  )
  tab = open_the_open_sea()
  wait(study)
  expect tab.is_visible(status) and tab.has_text(css(".remark"), word)
  tab.click("Launch the canoes")
  wait(4500ms)
  expect tab.is_visible("parked on {berth}") and tab.has_text(css(".remark"), word)
}

test "lowering the line shows it to Rufus too" {
  set_time_limit(120s)
  tab = open_the_open_sea()
  tab.click("Lower the plumb line")
  expect tab.is_visible("is following the line")
  race_to(tab, "2 April")
  expect tab.texts(css(".whereabouts")) == ["1 night early", "spot on"]
  expect tab.is_visible("Straight down the line, and straight into my buckets.")
}

test "time spent on the calm sea isn't study of the open one" {
  set_time_limit(120s)
  tab = open_voyage()
  wait(20_400ms)
  tab.click("Sail the open sea")
  wait(14_900ms)
  expect tab.is_visible("is copying the last date")
  wait(200ms)
  expect tab.is_visible("is going halfway")
}
