import test_tabs { css }
import ./helpers {
  Setup, expect_a_tidy_dialog, help_link, open_link, open_the_open_sea, open_voyage, race_to,
  reef_name, skip_reef,
}

with test_tabs

test "any sea but the open one gives the calm voyage" {
  set_time_limit(120s)
  tab = open_link("/?voyage=7&sea={each("calm", "", "Open", "opens")}")
  expect reef_name(tab) == "Home Lagoon Reef 1 of 4" and help_link(tab) == "?voyage=7"
  expect tab.texts(css(".logbook .date")) == ["4 October", "23 October", "13 October", "2 October"]
}

test "before a launch, changing seas keeps the number and the rival, and changing rival the sea" {
  set_time_limit(120s)
  tab = open_voyage()
  tab.click("Sail the open sea")
  tab.click("Play a friend")
  expect reef_name(tab) == "Bare Passage Reef 1 of 4" and help_link(tab) == "?voyage=7&sea=open"
  expect tab.texts(css(".logbook .date")) == ["7 April", "14 April", "21 April", "27 March"]
  tab.click("Sail the calm sea")
  expect help_link(tab) == "?voyage=7" and tab.texts(css(".score strong")) == ["Mango", "Taro"]
}

test "after a catch, changing seas asks first, and to keep playing changes nothing" {
  set_time_limit(120s)
  tab = open_voyage()
  race_to(tab, "21 October")
  before = tab.screen()
  tab.click("Sail the open sea")
  tab.click("Keep playing")
  expect tab.screen() == before
  tab.click("Sail the open sea")
  tab.click("Start over")
  expect reef_name(tab) == "Bare Passage Reef 1 of 4"
  expect tab.texts(css(".total")) == ["0 buckets", "0 buckets"]
}

test "the tally names the open sea's reefs, and sails again there or on the calm sea" {
  set_time_limit(240s)
  (button, first_reef) = each(("Sail again", "Bare Passage"), ("Sail the calm sea", "Home Lagoon"))
  tab = open_the_open_sea()
  for _ in 0..4 { skip_reef(tab) }
  expect tab.texts(css("td:nth-child(1)"))
    == ["Bare Passage", "Squall Reach", "Jellyfish Sound", "Grey Atoll"]
  expect tab.texts(css("td:nth-child(2)")) == ["3 April", "21 May", "20 July", "25 November"]
  expect_a_tidy_dialog(tab)
  tab.click(css("dialog button", text: button))
  expect reef_name(tab) == "{first_reef} Reef 1 of 4"
    and not help_link(tab).starts_with("?voyage=7&")
}

test "the toolbar keeps clear of the title and the moon, at any width" {
  set_time_limit(120s)
  tab = open_the_open_sea(setup: Setup { has_touch_screen: each(false, true) })
  for width in [320, 360, 861, 1061, 1280] {
    tab.resize(width, 800)
    (title, moon) = (tab.bounding_box(css("h1")), tab.bounding_box(css(".moon .unlit")))
    for button in tab.bounding_boxes(css("nav button")) {
      expect not button.overlaps(title) and not button.overlaps(moon) and button.y < 60.0
    }
  }
}
