import random
import test_tabs { BrowserTab, css, role, wait }
import ./helpers { open_voyage }

with test_tabs

test "opening the help just before each tick doesn't hold the clock back, or Rufus" {
  set_time_limit(120s)
  tab = open_voyage()
  tab.click("Launch the canoes")
  for _ in 0..5 {
    wait(900ms)
    tab.click("How to play")
    tab.press("escape")
  }

  expect tab.texts(role(:timer)) == ["16"] and tab.count(css(".canoe.side-taro")) == 1
}

type Pause = help | question | hidden_tab | help_in_hidden_tab

fn pause(tab: BrowserTab, kind: Pause, time: Duration) {
  if kind is :help | :help_in_hidden_tab { tab.click("How to play") }
  if kind == :question { tab.click("Play a friend") }
  should_hide = kind is :hidden_tab | :help_in_hidden_tab
  if should_hide { tab.hide() }
  wait(time)
  if should_hide { tab.show() }
  if kind != :hidden_tab { tab.press("escape") }
}

test "however a race is paused, the clock has counted just the time that was played" {
  set_time_limit(240s)
  var rng = random.new(each(1, 2, 3))
  tab = open_voyage()
  tab.click("Launch the canoes")

  // The odd 50 milliseconds keep each reading clear of a tick.
  var played = 50ms
  wait(played)
  while played < 18s {
    pause(tab, Pause.all[rng.below(Pause.all.size)], 100ms * rng.between(0, 25))
    spell = 100ms * rng.between(1, 19)
    wait(spell)
    played += spell
    expect tab.texts(role(:timer)) == ["{20 - played.ms() / 1000}"]
  }

  wait(20_050ms - played)
  expect tab.is_visible("Time sweeps forward…")
}
