import test_tabs { css, role, wait }
import ./helpers {
  Setup, berths, click_night, drag_edge_to, open_the_open_sea, open_voyage, open_with,
  point_at_night, race_to, sail_past,
}

with test_tabs, Speaker = FakeSpeaker {}

// The browser refuses to wake it this many times.
shared type FakeSpeaker { refusals: Int = 0, wakings: Int = 0 }

FakeSpeaker is Speaker {
  fn wake(edit self) { @wakings += 1 }

  fn is_awake(self) -> Bool { @wakings > @refusals }

  fn play(self, _note: Note) {}
}

// The frequencies of the notes that are played during some steps.
fn listen(steps: fn()) -> List<F64> {
  before = Speaker.play.calls.size
  steps()
  Speaker.play.calls[before..].map(call => call.args.note.frequency)
}

test "a past rising bubbles, but next year's sounds just like the night beside it" {
  set_time_limit(120s)
  tab = open_voyage()
  click_night(tab, "1 January, year 1")
  expect listen(() => point_at_night(tab, "23 October, year 2")).size == 8
  expect listen(() => point_at_night(tab, "21 October")).is_empty()
  tab.click("Launch the canoes")
  expect listen(() => click_night(tab, "20 October")) == [175.0]
  expect listen(() => click_night(tab, "21 October")) == [175.0]
}

test "on the open sea, the month chimes only with the plumb line" {
  set_time_limit(120s)
  tab = open_the_open_sea()
  click_night(tab, "1 January, year 1")
  expect not listen(() => drag_edge_to(tab, 31.0)).has(523.25)
  tab.pointer_up()
  expect tab.is_visible("31.0 nights a row")
  expect listen(() => tab.click("Lower the plumb line")).has(523.25)
}

test "a rising that a storm hides is as silent as the rest of the storm" {
  set_time_limit(120s)
  tab = sail_past(1)
  click_night(tab, "1 January, year 1")
  for date in ["25 May, year 3", "26 May, year 3"] {
    expect listen(() => point_at_night(tab, date)).is_empty()
  }

  expect listen(() => point_at_night(tab, "11 May, year 2")).size == 8
}

test "jellyfish have a sound of their own, which waits until the lagoon shows them" {
  set_time_limit(120s)
  tab = sail_past(2)
  expect listen(() => wait(10s)).is_empty()
  click_night(tab, "1 January, year 1")
  expect listen(() => point_at_night(tab, "19 September, year 1")).size == 2
  expect listen(() => point_at_night(tab, "2 July, year 2")).size == 8
}

test "a muted page plays nothing, from the first fold to the catch" {
  set_time_limit(120s)
  tab = open_voyage()
  tab.click("Mute")
  tab.click("Shorter rows")
  race_to(tab, "21 October")
  wait(2s)
  expect Speaker.play.calls.size == 0
}

// A browser allows sound when the first finger lifts, and not when it lands.
test "a first drag by finger saves up no clatter, and there's sound once the finger lifts"
    with Speaker = FakeSpeaker { refusals: 1 } {
  set_time_limit(120s)
  tab = open_voyage()
  tab.finger_down(css(".handle"), 5.0, 50.0)
  tab.finger_move(css(".wall"), 600.0, 50.0)
  wait(5s)
  expect Speaker.play.calls.size == 0
  tab.finger_up()
  point_at_night(tab, "1 January, year 1")
  expect listen(() => point_at_night(tab, "23 October, year 2")).size == 8
}

test "with storage full, Mute silences the game without a word, and covers no tile" {
  set_time_limit(120s)
  tab = open_with(Setup { is_storage_full: true })
  tab.click("Mute")
  wait(1s)
  expect tab.texts(role(:alert)).all(text => text.is_empty())
  tab.click("Launch the canoes")
  click_night(tab, "21 October")
  expect berths(tab)[0] == "21 October" and Speaker.play.calls.size == 0
}

test "with working storage, Mute outlasts the tab" {
  set_time_limit(120s)
  tab = open_voyage()
  tab.click("Mute")
  tab.close()
  expect open_voyage().attribute("Mute", "aria-pressed") == "true"
}

test "the sound stays muted after a reload" {
  set_time_limit(120s)
  tab = open_voyage()
  expect tab.attribute("Mute", "aria-pressed") == "false"
  tab.click("Mute")
  tab.reload()
  expect tab.attribute("Mute", "aria-pressed") == "true"
}

test "Mute holds while the page is open, whatever was kept, though it couldn't be saved" {
  set_time_limit(120s)
  kept = each("true", "false", "worms")
  tab = open_with(Setup { stored: [(:local, "muted", kept)], is_storage_full: each(false, true) })
  tab.set_storage_full(true)
  tab.click("Mute")
  wait(1s)
  tab.hide()
  tab.show()
  expect tab.attribute("Mute", "aria-pressed") == (if kept == "true" { "false" } else { "true" })
}
