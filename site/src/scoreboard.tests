import test_tabs { css, wait }
import ./helpers { click_night, drawn_tiles, open_voyage, race_to, tile_under, wait_for_catch }

with test_tabs

test "a near miss fills three buckets, on the scoreboard and in the canoe" {
  set_time_limit(120s)
  tab = open_voyage()
  race_to(tab, 1751)
  rufus = tile_under(tab, drawn_tiles(tab), ".canoe.side-taro") else panic("he has parked")
  expect tab.texts(css(".whereabouts"))[0] == "2 nights early"
  expect tab.texts(css(".whereabouts"))[1].starts_with("{(rufus - 1753).abs()} nights")
  expect tab.texts(css(".total")) == ["3 buckets", "0 buckets"]
  expect tab.count(css(".side-mango .catch")) == 3 and tab.count(css(".side-taro .catch")) == 0
  expect tab.is_visible("I let you have that one. It's called being a neighbor.")
}

test "Rufus's tile can't be shared, and he mocks whoever is left on the beach" {
  set_time_limit(120s)
  tab = open_voyage()
  tab.click("Launch the canoes")
  wait(5s)
  click_night(
    tab,
    tile_under(tab, drawn_tiles(tab), ".canoe.side-taro") else panic("he has parked"),
  )
  wait_for_catch(tab)
  expect tab.texts(css(".side-mango .whereabouts")) == ["on the beach"]
  expect tab.texts(css(".total")) == ["0 buckets", "1 bucket"]
  expect tab.is_visible("The canoe goes in the water, neighbor.")
}
