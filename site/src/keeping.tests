import test_tabs { BrowserTab, css, open_blank_tab, role, wait }
import ./helpers {
  click_night, dates, help_link, open_the_open_sea, open_voyage, race_to, reef_name, skip_reef,
  wait_for_catch,
}

with test_tabs

fn reload(tab: BrowserTab) {
  tab.reload()
  wait(500ms)
}

fn totals(tab: BrowserTab) -> List<Text> { tab.texts(css(".total b")) }

fn paddlers(tab: BrowserTab) -> List<Text> { tab.texts(css(".score strong")) }

fn expect_a_fresh_start(tab: BrowserTab, first_reef: Str = "Home Lagoon") {
  expect reef_name(tab) == "{first_reef} Reef 1 of 4" and totals(tab) == ["0", "0"]
  expect paddlers(tab) == ["You", "Rufus"] and tab.is_visible("Launch the canoes")
}

// Parks on 21 October and on 27 November.
fn reach_kettle_bank() -> BrowserTab {
  tab = open_voyage()
  race_to(tab, 1753)
  tab.click("Sail on to Plum Shoals")
  race_to(tab, 1790)
  tab.click("Sail on to Kettle Bank")
  tab
}

test "a reload keeps the reef, the buckets and the tally's lines, until the next voyage" {
  set_time_limit(240s)
  tab = reach_kettle_bank()
  reload(tab)
  expect reef_name(tab) == "Kettle Bank Reef 3 of 4" and totals(tab) == ["9", "0"]
  expect tab.browser_messages().is_empty()
  for _ in 0..2 { skip_reef(tab) }
  expect tab.texts(css("td:nth-child(2)")) == ["21 October", "28 November", "13 June", "8 July"]
  expect tab.texts(css("td:nth-child(3)"))[..2] == ["5 (spot on)", "4 (1 night early)"]

  tab.click("Sail again")
  address = tab.address()
  risings = dates(tab)
  expect address == "/{help_link(tab)}" and address != "/?voyage=7"
  reload(tab)
  expect_a_fresh_start(tab)
  expect tab.address() == address and dates(tab) == risings
}

test "two reloads keep the open sea, and a match between friends" {
  set_time_limit(120s)
  tab = open_the_open_sea()
  tab.click("Play a friend")
  tab.click("Launch the canoes")
  for night in [1552, 1554] { click_night(tab, night) }
  for anchor in ["e", "l"] { tab.press(anchor) }
  wait_for_catch(tab)
  tab.click("Sail on to Squall Reach")
  for _ in 0..2 { reload(tab) }
  expect reef_name(tab) == "Squall Reach Reef 2 of 4"
  expect paddlers(tab) == ["Mango", "Taro"] and totals(tab) == ["5", "0"]
  expect dates(tab) == ["31 May", "11 May", "Not seen", "10 June"]
}

test "each tab has its own voyage, and keeps only its latest" {
  set_time_limit(240s)
  first = reach_kettle_bank()
  second = open_voyage()
  expect_a_fresh_start(second)
  race_to(second, 1752)
  reload(first)
  expect reef_name(first) == "Kettle Bank Reef 3 of 4" and totals(first) == ["9", "0"]
  first.visit("/?voyage=8")
  expect_a_fresh_start(first)
  expect dates(first) == ["28 October", "17 October", "7 October", "26 October"]
  first.visit("/?voyage=7")
  expect_a_fresh_start(first)
  reload(second)
  expect reef_name(second) == "Home Lagoon Reef 1 of 4" and totals(second) == ["4", "0"]
}

test "another sea or no voyage starts afresh, against Rufus" {
  set_time_limit(120s)
  (address, first_reef) = each(("/?voyage=7&sea=open", "Bare Passage"), ("/", "Home Lagoon"))
  tab = open_voyage()
  tab.click("Play a friend")
  tab.click("Launch the canoes")
  tab.visit(address)
  expect_a_fresh_start(tab, first_reef: first_reef)
}

test "if what was kept is nonsense, the address's voyage starts at its first reef" {
  set_time_limit(240s)
  tab = reach_kettle_bank()
  expect tab.stored_keys(:tab) == ["voyage"] and tab.stored_keys(:local).is_empty()
  tab.store(:tab, "voyage", "worms")
  reload(tab)
  expect_a_fresh_start(tab)
  expect dates(tab) == ["4 October", "23 October", "13 October", "2 October"]
}

test "with the browser's storage full, a voyage is played to its tally, and nothing is said" {
  set_time_limit(240s)
  tab = open_blank_tab()
  tab.set_storage_full(true)
  tab.visit("/?voyage=7")
  tab.set_frame_rate(4)
  race_to(tab, 1753)
  tab.click("Sail on to Plum Shoals")
  for _ in 0..3 { skip_reef(tab) }
  expect tab.is_visible("You win, 5 buckets to 3!") and tab.stored_keys(:tab).is_empty()
  expect tab.texts(role(:alert)).all(text => text.is_empty())
}

test "storage that fills up doesn't leave an earlier reef to be played again" {
  set_time_limit(120s)
  tab = open_voyage()
  tab.click("Play a friend")
  tab.click("Launch the canoes")
  tab.set_storage_full(true)
  click_night(tab, 1753)
  reload(tab)
  expect_a_fresh_start(tab)
}
