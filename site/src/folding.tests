import test_tabs { BrowserTab, css, wait }
import ./helpers {
  drag_edge_to, open_the_open_sea, open_voyage, race_to, sail_past, skip_reef, spot_under_the_line,
  wait_for_catch,
}

with test_tabs

const lower = "Lower the plumb line"

fn do_marks_line_up(tab: BrowserTab) -> Bool {
  boxes = tab.bounding_boxes(css(".rising rect"))
  boxes.all(a => boxes.all(b => a.x - b.x < a.width - 1.2))  // A box includes its stroke.
}

test "Bare Passage's risings line up at one width, and nothing remarks on it" {
  set_time_limit(240s)
  tab = open_the_open_sea()
  tab.set_reduced_motion(true)
  words = tab.texts(css("aside"))
  while tab.is_enabled("Longer rows") { tab.click("Longer rows") }
  var columns = List<Text>()
  loop {
    if do_marks_line_up(tab) { columns += tab.texts(css(".row-length")) }
    expect tab.count(css(".plumb, .coach .primary")) == 0 and tab.texts(css("aside")) == words
    if tab.is_disabled("Shorter rows") { break }
    tab.click("Shorter rows")
  }

  expect columns == ["31.0 nights a row"]
  tab.click("Launch the canoes")
  expect not tab.is_visible(lower) and not tab.has_text(css(".coach"), "Past risings")
}

test "the catch folds the wall to the month and shows the line, without using it up" {
  set_time_limit(120s)
  tab = open_the_open_sea()
  race_to(tab, "3 April")
  wait(2s)
  expect tab.is_visible("31.0 nights a row") and tab.count(css(".plumb")) == 1
  tab.click("Sail on to Squall Reach")
  wait(2s)
  expect tab.is_enabled(lower) and tab.count(css(".plumb")) == 0
}

test "the line wins Squall Reach for whoever beats Rufus to it, and can't be lowered again" {
  set_time_limit(240s)
  tab = sail_past(1)
  tab.click(lower)
  wait(2s)
  expect tab.is_visible("34.5 nights a row") and tab.is_disabled(lower)
  expect tab.texts(css(".coach strong")) == ["11 May", "10 June"]
  (x, y) = spot_under_the_line(tab)

  // From now on it comes and goes with the fold, as it does on the calm sea.
  for (button, lines) in [("Longer rows", 0), ("Shorter rows", 1)] {
    tab.click(button)
    wait(2s)
    expect tab.count(css(".plumb")) == lines
  }

  tab.click("Launch the canoes")
  expect tab.texts(css(".coach strong")) == ["11 May", "10 June"]
  tab.point_at(css(".wall"), x, y)
  tab.pointer_down()
  tab.pointer_up()
  wait_for_catch(tab)
  expect tab.texts(css(".verdict")) == ["You fill 5 buckets!"]
  expect tab.texts(css(".whereabouts")) == ["spot on", "1 night late"]
  tab.click("Sail on to Jellyfish Sound")
  for _ in 0..2 {
    wait(2s)
    expect tab.is_disabled(lower)
    skip_reef(tab)
  }

  tab.click("Sail again")
  expect tab.is_enabled(lower) and tab.has_text(css(".workshop h2"), "Bare Passage")
}

test "changing rivals doesn't give the line back for the same reefs" {
  set_time_limit(120s)
  tab = open_the_open_sea()
  dates = tab.texts(css(".logbook .date"))
  tab.click(lower)
  tab.click("Play a friend")
  tab.click("Start over")
  expect tab.is_enabled(lower) and tab.texts(css(".logbook .date")) != dates
}

test "on the calm sea, the line drops by itself at all four reefs" {
  set_time_limit(240s)
  tab = open_voyage()
  for month in [29.5, 27.3, 34.9, 27.1] {
    drag_edge_to(tab, month)
    tab.pointer_up()
    expect tab.count(css(".plumb")) == 1 and not tab.is_visible(lower)
    skip_reef(tab)
  }
}
