import random
import test_tabs { BrowserTab, css, role, wait }
import ./helpers {
  Setup, berths, click_night, dates, help_link, open_link, open_the_open_sea, open_voyage,
  open_with, point_at_night, race_a_friend, race_to, reef_name, skip_reef, totals, wait_for_catch,
  wall_width,
}

with test_tabs

fn reload(tab: BrowserTab) {
  tab.reload()
  wait(500ms)
}

fn paddlers(tab: BrowserTab) -> List<Text> { tab.texts(css(".score strong")) }

fn expect_a_fresh_start(tab: BrowserTab, first_reef: Str = "Home Lagoon") {
  expect reef_name(tab) == "{first_reef} Reef 1 of 4" and totals(tab) == ["0", "0"]
  expect paddlers(tab) == ["You", "Rufus"] and tab.is_visible("Launch the canoes")
}

fn reach_kettle_bank() -> BrowserTab {
  tab = open_voyage()
  race_to(tab, "21 October")
  tab.click("Sail on to Plum Shoals")
  race_to(tab, "27 November")
  tab.click("Sail on to Kettle Bank")
  tab
}

test "a reload keeps the reef, the buckets and the tally's lines, until the next voyage" {
  set_time_limit(240s)
  tab = reach_kettle_bank()
  reload(tab)
  expect reef_name(tab) == "Kettle Bank Reef 3 of 4" and totals(tab) == ["9", "0"]
  expect tab.browser_messages().is_empty()
  for _ in 0..2 { skip_reef(tab) }
  expect tab.texts(css("td:nth-child(2)")) == ["21 October", "28 November", "13 June", "8 July"]
  expect tab.texts(css("td:nth-child(3)"))[..2] == ["5 (spot on)", "4 (1 night early)"]

  tab.click("Sail again")
  address = tab.address()
  risings = dates(tab)
  expect address == "/{help_link(tab)}" and address != "/?voyage=7"
  reload(tab)
  expect_a_fresh_start(tab)
  expect tab.address() == address and dates(tab) == risings
}

test "two reloads keep the open sea, and a match between friends" {
  set_time_limit(120s)
  tab = open_the_open_sea()
  tab.click("Play a friend")
  tab.click("Launch the canoes")
  for date in ["3 April", "5 April"] { click_night(tab, date) }
  for anchor in ["e", "l"] { tab.press(anchor) }
  wait_for_catch(tab)
  tab.click("Sail on to Squall Reach")
  for _ in 0..2 { reload(tab) }
  expect reef_name(tab) == "Squall Reach Reef 2 of 4"
  expect paddlers(tab) == ["Mango", "Taro"] and totals(tab) == ["5", "0"]
  expect dates(tab) == ["31 May", "11 May", "Not seen", "10 June"]
}

test "each tab has its own voyage, and keeps only its latest" {
  set_time_limit(240s)
  first = reach_kettle_bank()
  second = open_voyage()
  expect_a_fresh_start(second)
  race_to(second, "20 October")
  reload(first)
  expect reef_name(first) == "Kettle Bank Reef 3 of 4" and totals(first) == ["9", "0"]
  first.visit("/?voyage=8")
  expect_a_fresh_start(first)
  expect dates(first) == ["28 October", "17 October", "7 October", "26 October"]
  first.visit("/?voyage=7")
  expect_a_fresh_start(first)
  reload(second)
  expect reef_name(second) == "Home Lagoon Reef 1 of 4" and totals(second) == ["4", "0"]
}

test "another sea or no voyage starts afresh, against Rufus" {
  set_time_limit(120s)
  (address, first_reef) = each(("/?voyage=7&sea=open", "Bare Passage"), ("/", "Home Lagoon"))
  tab = open_voyage()
  tab.click("Play a friend")
  tab.click("Launch the canoes")
  tab.visit(address)
  expect_a_fresh_start(tab, first_reef: first_reef)
}

test "if what was kept is nonsense, the address's voyage starts at its first reef" {
  set_time_limit(240s)
  tab = reach_kettle_bank()
  expect tab.stored_keys(:tab) == ["visit ?voyage=7", "voyage"]
  expect tab.stored_keys(:local).is_empty()
  for name in tab.stored_keys(:tab) { tab.store(:tab, name, "worms") }
  reload(tab)
  expect_a_fresh_start(tab)
  expect dates(tab) == ["4 October", "23 October", "13 October", "2 October"]
}

test "with the browser's storage full, a voyage is played to its tally, and nothing is said" {
  set_time_limit(240s)
  tab = open_with(Setup { is_storage_full: true })
  race_to(tab, "21 October")
  tab.click("Sail on to Plum Shoals")
  for _ in 0..3 { skip_reef(tab) }
  expect tab.is_visible("You win, 5 buckets to 3!") and tab.stored_keys(:tab).is_empty()
  expect tab.texts(role(:alert)).all(text => text.is_empty())
}

test "storage that fills up doesn't leave an earlier reef to be played again" {
  set_time_limit(120s)
  tab = open_voyage()
  tab.click("Play a friend")
  tab.click("Launch the canoes")
  tab.set_storage_full(true)
  click_night(tab, "21 October")
  reload(tab)
  expect_a_fresh_start(tab)
}

test "a reload doesn't give the plumb line back, at its own reef or the next" {
  set_time_limit(120s)
  tab = open_the_open_sea()
  tab.click("Lower the plumb line")
  reload(tab)
  expect tab.is_disabled("Lower the plumb line") and tab.is_visible("is following the line")
  tab.click("Play a friend")
  tab.click("Keep playing")
  tab.click("Launch the canoes")
  expect tab.texts(css(".coach strong")) == ["27 March", "21 April"]
  wait(20s)
  wait_for_catch(tab)

  // The catch still folds the wall to the month.
  reload(tab)
  wait(1s)
  expect tab.count(css(".plumb")) == 1
  tab.click("Sail on to Squall Reach")
  reload(tab)
  expect tab.is_disabled("Lower the plumb line") and tab.is_visible("is copying the last date")
}

fn has_line(tab: BrowserTab) -> Bool { tab.count(css(".plumb")) == 1 }

test "a reload in a race keeps the fold and its plumb line" {
  set_time_limit(120s)
  tab = open_voyage()
  for _ in 0..21 { tab.click("Shorter rows") }
  tab.click("Launch the canoes")
  reload(tab)
  expect wall_width(tab) == "29.5" and has_line(tab) and tab.count(role(:timer)) == 1
  click_night(tab, "21 October")
  wait(20s)
  wait_for_catch(tab)
  expect totals(tab) == ["5", "0"]
}

test "on the open sea, a reload keeps the fold, and shows the line only once it's lowered" {
  set_time_limit(120s)
  tab = open_the_open_sea()
  for _ in 0..4 { tab.click("Shorter rows") }
  reload(tab)
  expect wall_width(tab) == "38.0"
    and not has_line(tab)
    and not tab.has_text(css(".coach"), "March")
  tab.click("Lower the plumb line")
  reload(tab)
  expect wall_width(tab) == "31.0" and has_line(tab) and tab.is_visible("They line up!")
  expect tab.texts(css(".coach strong")) == ["27 March", "21 April"]
  skip_reef(tab)
  reload(tab)
  expect reef_name(tab) == "Squall Reach Reef 2 of 4"
    and wall_width(tab) == "39.0"
    and not has_line(tab)
}

test "a reload keeps a fold away from the lowered line, which comes back with the month" {
  set_time_limit(120s)
  tab = open_the_open_sea()
  for button in ["Lower the plumb line", "Longer rows", "Longer rows"] { tab.click(button) }
  reload(tab)
  expect wall_width(tab) == "32.0" and not has_line(tab) and tab.is_disabled("Lower the plumb line")
  expect not tab.has_text(css(".coach"), "March")
  for _ in 0..2 { tab.click("Shorter rows") }
  wait(2s)
  expect wall_width(tab) == "31.0" and has_line(tab)
  expect tab.texts(css(".coach strong")) == ["27 March", "21 April"]
}

test "a reload keeps a fold that was made after the catch, and the line is still unspent" {
  set_time_limit(120s)
  tab = open_the_open_sea()
  race_to(tab, "3 April")
  tab.click("Longer rows")
  reload(tab)
  expect wall_width(tab) == "31.5" and not has_line(tab) and totals(tab) == ["5", "0"]
  tab.click("Sail on to Squall Reach")
  expect wall_width(tab) == "39.0" and tab.is_enabled("Lower the plumb line")
}

test "a reload behind the final tally closes it, and keeps each of its lines" {
  set_time_limit(240s)
  tab = open_voyage()
  for date in ["21 October", "28 November", "13 June", "8 July"] {
    race_to(tab, date)
    tab.click(css(".coach button"))
  }

  expect tab.count(role(:dialog)) == 1
  reload(tab)
  expect reef_name(tab) == "Far Indigo Reef 4 of 4" and totals(tab) == ["20", "0"]
  expect tab.count(role(:dialog)) == 0
  tab.click("See the final tally")
  expect tab.is_visible("You win, 20 buckets to 0!")
  expect tab.texts(css("td:nth-child(4)"))
    == ["0 (17 nights late)", "0 (27 nights late)", "0 (20 nights late)", "0 (17 nights early)"]
  tab.click("Back to the wall")
  expect tab.count(role(:dialog)) == 0 and totals(tab) == ["20", "0"]
}

test "changing rival keeps the fold of the same reef, and changing seas doesn't" {
  set_time_limit(120s)
  tab = open_voyage()
  for button in ["Shorter rows", "Play a friend"] { tab.click(button) }
  reload(tab)
  expect wall_width(tab) == "39.5"
  tab.click("Sail the open sea")
  expect wall_width(tab) == "40.0"
}

test "Rufus's study goes on after a reload, though changing rival starts it again" {
  set_time_limit(120s)
  tab = open_the_open_sea()
  wait(14s)
  reload(tab)
  expect tab.is_visible("is copying the last date")
  wait(1s)
  expect tab.is_visible("is going halfway")
  tab.click("Play a friend")
  reload(tab)
  tab.click("Play Rufus")
  reload(tab)
  expect tab.is_visible("is copying the last date") and tab.address() == "/?voyage=7&sea=open"
}

test "a race keeps its clock, its canoes and its anchors, and the keys still paddle" {
  set_time_limit(120s)
  tab = race_a_friend()
  for date in ["21 October", "18 October"] { click_night(tab, date) }
  tab.press("e")
  wait(5500ms)
  reload(tab)
  expect tab.texts(role(:timer)) == ["15"] and berths(tab) == ["21 October", "18 October"]
  for stroke in ["d", "right"] { tab.press(stroke) }
  expect berths(tab) == ["21 October", "19 October"] and tab.is_disabled("Drop Mango's anchor")
  wait(1s)
  expect tab.texts(role(:timer)) == ["14"]
}

test "a reload during the sweep or after the catch gives no second try" {
  set_time_limit(120s)
  tab = open_voyage()
  tab.click("Launch the canoes")
  click_night(tab, "19 October")
  wait(21s)
  reload(tab)
  expect tab.is_visible("Time sweeps forward…") and totals(tab) == ["0", "0"]
  wait_for_catch(tab)
  outcome = berths(tab)
  reload(tab)
  expect totals(tab) == ["3", "0"] and berths(tab) == outcome and outcome[0] == "2 nights early"
  expect dates(tab).size == 5 and tab.texts(css(".caption strong")) == ["21 October, year 5"]
  tab.click("Sail on to Plum Shoals")
  expect totals(tab) == ["3", "0"]
}

// The page kept this at voyage 7's Jellyfish Sound, so it also pins what a later page has to read.
const at_the_sound = `{"number":7,"rival":"neighbor","sea":"open",`
  + `"left_behind":[{"mango":1552,"taro":1545},{"taro":1620}],`
  + `"play":{"stage":"studying","canoes":{},"anchored":[],"examined":[]},"seconds_studied":3}`

fn open_from_save(kept: Str) -> BrowserTab {
  open_the_open_sea(setup: Setup { stored: [(:tab, "voyage", kept)] })
}

test "the marks that were examined stay known, and no others become so" {
  set_time_limit(120s)
  tab = open_from_save(at_the_sound)
  expect reef_name(tab) == "Jellyfish Sound Reef 3 of 4" and totals(tab) == ["5", "1"]
  for date in ["2 September, year 2", "27 June, year 3"] { point_at_night(tab, date) }
  tab.hover(css("h2"))
  reload(tab)
  expect [".glimmer", ".jellyfish", ".rising"].map(kind => tab.count(css(kind))) == [6, 1, 1]
  expect dates(tab) == ["27 June"]
}

test "a save from before folds were kept opens at its reef's width, or the month after a catch" {
  set_time_limit(120s)
  studying = open_from_save(at_the_sound)
  expect wall_width(studying) == "39.0" and not has_line(studying)
  landed = open_from_save(
    at_the_sound.replace(`"studying","canoes":{}`, `"landed","canoes":{"taro":1500}`)
  )
  expect has_line(landed)
}

test "what's kept is dropped if it's cut short, or if it breaks a rule" {
  set_time_limit(120s)
  (sound, damaged) = each(
    (`:3}`, ""),
    (`"taro":1545`, `"taro":1552`),
    (`"taro":1545`, `"taro":3`),
    (`"studying"`, `"landed"`),
    (`:3}`, `:9223372036854775807}`),
  )
  expect_a_fresh_start(
    open_from_save(at_the_sound.replace(sound, damaged)),
    first_reef: "Bare Passage",
  )
}

test "a number that JavaScript would round is kept exactly" {
  set_time_limit(120s)
  tab = open_voyage(each(9007199254740993, Int.min_value()))
  tab.click("Play a friend")
  reload(tab)
  expect paddlers(tab) == ["Mango", "Taro"]
}

test "a page that Back brings out of the browser's memory keeps its voyage again" {
  set_time_limit(120s)
  tab = race_a_friend()

  // Meanwhile, the tab has been to another voyage's page.
  tab.hide()
  tab.store(:tab, "voyage", at_the_sound, is_heard: false)
  tab.show()
  tab.reload()
  expect paddlers(tab) == ["Mango", "Taro"] and tab.count(role(:timer)) == 1
}

test "with no link, the address gains the voyage, follows its sea, and adds no step to Back" {
  set_time_limit(120s)
  tab = open_voyage(8)
  tab.visit("/")
  shared = help_link(tab)
  risings = dates(tab)
  expect tab.address() == "/{shared}" and shared != "?voyage=8" and risings.size == 4
  tab.reload()
  expect tab.address() == "/{shared}" and dates(tab) == risings
  tab.click("Sail the open sea")
  expect tab.address() == "/{shared}&sea=open"
  tab.reload()
  expect reef_name(tab) == "Bare Passage Reef 1 of 4"
  tab.back()
  expect tab.address() == "/?voyage=8"
}

test "an odd link gives way to the help's" {
  set_time_limit(120s)
  tab = open_link(each("/?voyage=worms", "/?sea=open", "/?voyage=007&sea=Open"))
  expect tab.address() == "/{help_link(tab)}"
}

test "the address follows a voyage that's started over, but not one that's played on" {
  set_time_limit(120s)
  tab = open_voyage()
  tab.click("Launch the canoes")
  tab.click("Play a friend")
  tab.click("Keep playing")
  expect tab.address() == "/?voyage=7"
  tab.click("Play a friend")
  tab.click("Start over")
  expect tab.address() == "/{help_link(tab)}" and tab.address() != "/?voyage=7"
}

// Only Chromium holds earlier pages in memory, and a test moves there once it measures something.
fn hold_pages_in_memory(tab: BrowserTab) { _ = tab.bounding_box(css("#wall")) }

fn travel(tab: BrowserTab, steps: Int) {
  for _ in 0..steps.abs() {
    if steps < 0 { tab.back() } else { tab.forward() }
    wait(500ms)
  }
}

test "Back and Forward show the kept voyage with all its buckets" {
  set_time_limit(240s)
  tab = open_voyage()
  race_to(tab, "21 October")
  tab.click("Sail on to Plum Shoals")

  // A test can't visit another site in between, so another link gives the voyage a second page.
  tab.visit("/?voyage=7&from=chat")
  race_to(tab, "27 November")
  tab.click("Sail on to Kettle Bank")
  for steps in [-1, 0, 1] {
    if steps == 0 { reload(tab) } else { travel(tab, steps) }
    expect reef_name(tab) == "Kettle Bank Reef 3 of 4" and totals(tab) == ["9", "0"]
  }
}

test "Back doesn't give the plumb line back" {
  set_time_limit(120s)
  tab = open_the_open_sea()
  hold_pages_in_memory(tab)
  tab.visit("/?voyage=7&sea=open&from=chat")
  tab.click("Lower the plumb line")
  travel(tab, -1)
  expect tab.is_disabled("Lower the plumb line")
  reload(tab)
  expect tab.is_disabled("Lower the plumb line")
}

test "a race between friends goes on after Back, and its catch stands after Forward" {
  set_time_limit(120s)
  tab = open_voyage()
  hold_pages_in_memory(tab)
  tab.visit("/?voyage=7&from=chat")
  for button in ["Play a friend", "Shorter rows", "Shorter rows"] { tab.click(button) }
  wait(2s)
  tab.click("Launch the canoes")
  for date in ["21 October", "18 October"] { click_night(tab, date) }
  tab.press("e")
  travel(tab, -1)
  expect tab.count(role(:timer)) == 1 and wall_width(tab) == "39.0"
  for stroke in ["d", "right"] { tab.press(stroke) }
  expect berths(tab) == ["21 October", "19 October"]
  tab.press("l")
  wait_for_catch(tab)
  travel(tab, 1)
  expect paddlers(tab) == ["Mango", "Taro"] and totals(tab) == ["5", "0"]
}

// What a player would miss, or would learn, if leaving the page changed it.
fn standing(tab: BrowserTab) -> (List<Text>, Bool) {
  sign = ".coach :is(h3, strong:not(.turn), button:enabled)"
  (tab.texts(css(".workshop > header, .score, .logbook, {sign}")), has_line(tab))
}

// Makes the next move of a match between friends, whatever stage it's at.
fn play_on(tab: BrowserTab, luck: Int) {
  if tab.is_visible("Launch the canoes") {
    should_lower = luck == 0 and tab.is_enabled("Lower the plumb line")
    tab.click(if should_lower { "Lower the plumb line" } else { "Launch the canoes" })
  } else if tab.count(css(".verdict")) == 1 {
    tab.click(css(".coach button"))
  } else if tab.count(css(".canoe")) == 0 {
    for stroke in ["d", "right", if luck == 0 { "e" } else { "w" }] { tab.press(stroke) }
  } else {
    for stroke in ["e", "l"] { tab.press(stroke) }
    wait_for_catch(tab)
  }
}

test "however a tab moves among a voyage's pages, each shows it as it was last played" {
  set_time_limit(240s)
  var rng = random.new(each(1, 2, 3))
  tab = open_the_open_sea()
  hold_pages_in_memory(tab)
  for _ in 0..2 { tab.visit("/?voyage=7&sea=open&from=chat") }
  tab.click("Play a friend")
  var page = 2
  for _ in 0..12 {
    play_on(tab, rng.below(2))
    for _ in 0..rng.below(3) { tab.click(["Shorter rows", "Longer rows"][rng.below(2)]) }
    wait(1s)
    last_played = standing(tab)
    next = rng.below(3)
    if next == page { reload(tab) } else { travel(tab, next - page) }
    page = next
    wait(500ms)  // The tiles may be sliding into place.
    expect standing(tab) == last_played
  }
}

test "whatever the browser has kept, and whenever it fills up, no button brings up a warning" {
  set_time_limit(240s)
  kept = each("true", "false", "worms")
  tab = open_with(Setup {
    stored: [(:local, "muted", kept), (:tab, "voyage", kept), (:tab, "visit ?voyage=7", kept)],
    is_storage_full: each(false, true),
  })

  tab.set_storage_full(true)
  for button in [
    "Shorter rows", "Play a friend", "Sail the open sea", "Lower the plumb line", "How to play",
    "To the reef", "Launch the canoes", "Play Rufus", "Start over", "Mute",
  ] {
    tab.click(button)
    wait(1s)
    expect tab.texts(role(:alert)).all(text => text.is_empty())
  }

  tab.hide()
  tab.show()
  tab.reload()
  expect tab.browser_messages().is_empty()
}
