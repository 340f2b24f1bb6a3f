import test_tabs { css, open_tab, role, wait }
import ./helpers { expect_a_tidy_dialog, open_voyage, sail_past }

with test_tabs

test "the help stops the clock, and links to this voyage" {
  set_time_limit(120s)
  tab = open_voyage()
  tab.click("Launch the canoes")
  tab.click("How to play")
  expect tab.attribute(role(:link), "href") == "?voyage=7"
  wait(30s)
  tab.press("escape")
  wait(1500ms)
  expect tab.texts(role(:timer)) == ["19"]
}

test "the help gives the keys, and explains the open sea" {
  set_time_limit(120s)
  tab = open_voyage()
  tab.click("How to play")
  for words in ["the arrows scrub", "Mango paddles with W A S D", "Taro paddles with the arrows"] {
    expect tab.has_text(role(:dialog), words)
  }

  expect tab.texts(css("dialog kbd:not(:has(kbd))")) == ["E", "L"]
  expect tab.texts(css("dialog ul strong")) == ["Storms", "Jellyfish", "Haze", "Rufus"]
  expect tab.has_text(
    role(:dialog),
    "Once a voyage, before a launch, you can lower the plumb line.",
  )
}

test "a link with an odd voyage number still opens a reef" {
  set_time_limit(120s)
  for number in ["worms", "-9223372036854775808", "99999999999999999999"] {
    tab = open_tab("/?voyage={number}")
    expect tab.count(css(".rising")) == 4 and tab.count(css(".remark")) == 1
    tab.close()
  }
}

// A JavaScript number can't tell 9007199254740993 from the one before it.
test "any whole number in a link has its own reef, and the help passes it on exactly" {
  set_time_limit(120s)
  for (number, first_dates) in [
    ("-9223372036854775808", "2 October, 21 October"),
    ("-1", "29 October, 19 October"),
    ("9007199254740992", "10 October, 29 October"),
    ("9007199254740993", "27 October, 16 October"),
    ("9223372036854775807", "30 October, 19 October"),
  ] {
    tab = open_tab("/?voyage={number}")
    expect tab.texts(css(".logbook .date"))[..2].join(", ") == first_dates
    tab.click("How to play")
    expect tab.attribute(role(:link), "href") == "?voyage={number}"
    tab.close()
  }
}

test "the question before starting over is clear of its warning" {
  set_time_limit(120s)
  tab = open_voyage()
  tab.click("Launch the canoes")
  tab.click("Play a friend")
  wait(1s)
  expect not tab.bounding_box(css("dialog h2")).overlaps(tab.bounding_box(css("dialog p")))
}

test "the toolbar's dialogs are tidy, on a phone and on a desk" {
  set_time_limit(120s)
  tab = open_voyage()
  tab.click("Launch the canoes")
  tab.click(each("How to play", "Play a friend"))
  expect_a_tidy_dialog(tab)
}

test "random clicks and keys break nothing" {
  set_time_limit(240s)
  open_voyage().run_random_steps(60)
}

test "random clicks and keys break nothing at Grey Atoll" {
  set_time_limit(240s)
  sail_past(3).run_random_steps(40)
}
