import test_tabs { BrowserTab, css, wait }
import ./helpers {
  berths, click_night, drag_edge, drag_edge_to, open_voyage, race_a_friend, totals, wait_for_catch,
  wall_width,
}

with test_tabs

// A page test can't give a key's position, so these ask what a key means.
fn meaning(key: Str, code: Str) -> Move? { move_for(KeyEvent { key, code }, :friend) }

test "in a French layout, the key that types a paddles left, from Q's position" {
  expect meaning("a", "KeyQ") == :paddle(:mango, :left)
  expect meaning("q", "KeyA") is none
}

test "in a Russian layout, the key in D's position paddles right" {
  expect meaning("в", "KeyD") == :paddle(:mango, :right)
}

const positions = ["KeyW", "KeyA", "KeyS", "KeyD", "KeyE", "KeyL"]

const moves: List<Move> = [
  :paddle(:mango, :up), :paddle(:mango, :left), :paddle(:mango, :down), :paddle(:mango, :right),
  :drop_anchor(:mango), :drop_anchor(:taro),
]

test "the letters of other alphabets paddle and anchor by their positions" {
  letters = each(
    ["ц", "ф", "ы", "в", "у", "д"],  // Russian
    ["Ц", "Ф", "І", "В", "У", "Д"],  // Ukrainian, with Caps Lock
    ["ς", "α", "σ", "δ", "ε", "λ"],  // Greek
    ["ص", "ش", "س", "ي", "ث", "م"],  // Arabic
    ["ไ", "ฟ", "ห", "ก", "ำ", "ส"],  // Thai
    // Hindi, whose vowels are combining marks
    ["\u{0948}", "\u{094b}", "\u{0947}", "\u{094d}", "ा", "त"],
  )
  for i, code in positions {
    key = letters[i]
    expect meaning(key, code) == moves[i]
    expect meaning(key, "KeyQ") is none and meaning(key, "Semicolon") is none
    expect move_for(KeyEvent { key, code, ctrl: true }, :friend) is none
  }
}

test "Latin letters go by letter wherever they are, and nothing else goes by position" {
  for code in positions {
    for i, key in ["w", "a", "s", "d", "e", "l"] { expect meaning(key, code) == moves[i] }
    for key in ["z", "é", "ğ", "ı", ".", "€", "Dead", ""] { expect meaning(key, code) is none }
  }
}

test "between friends, a key means the same with Shift held, whatever it then types" {
  typed = each(
    ["W", "A", "S", "D", "E", "L"],
    ["Ц", "Ф", "Ы", "В", "У", "Д"],                              // Russian
    ["Dead", "Α", "Σ", "Δ", "Ε", "Λ"],                           // Greek
    ["\u{064b}", "\u{0650}", "\u{064d}", "]", "\u{064f}", "/"],  // Arabic
    ["\"", "ฤ", "ฆ", "ฏ", "ฎ", "ศ"],                             // Thai
  )
  for i, code in positions {
    press = KeyEvent { key: typed[i], code, shift: true }
    expect move_for(press, :friend) == moves[i] and move_for(press, :neighbor) is none
    for chord in [
      KeyEvent { ..press, ctrl: true },
      KeyEvent { ..press, alt: true },
      KeyEvent { ..press, meta: true },
    ] {
      expect move_for(chord, :friend) is none
    }
  }
}

test "Shift gives no meaning to Dvorak's punctuation, or to a Latin letter that has none" {
  (key, code) = each(("<", "KeyW"), (">", "KeyE"), ("Q", "KeyA"), ("É", "KeyW"))
  expect move_for(KeyEvent { key, code, shift: true }, :friend) is none
}

test "the edge gets left and right only against Rufus, and the browser's keys pass friends by" {
  (right, back) = (KeyEvent { key: "ArrowRight" }, KeyEvent { key: "ArrowLeft", alt: true })
  expect taker(right, :neighbor, true) == :focus
  expect taker(right, :neighbor, false) == :racer(:paddle(:mango, :right))
  for is_on_edge in [false, true] {
    expect taker(right, :friend, is_on_edge) == :racer(:paddle(:taro, :right))
    expect taker(back, :friend, is_on_edge) == :browser
    expect taker(back, :neighbor, is_on_edge) == :focus
    for rival in Rival.all {
      expect taker(KeyEvent { key: "Tab" }, rival, is_on_edge) == :focus
    }
  }
}

test "nobody can paddle while a dialog has stopped the clock" {
  set_time_limit(120s)
  tab = race_a_friend()
  tab.press("d")
  for button in ["How to play", "Play Rufus"] {
    tab.click(button)
    for key in ["d", "right", "escape"] { tab.press(key) }
    wait(1s)
    expect berths(tab) == ["3 July", "paddling out"]
  }
}

test "friends have their own keys, and one canoe hops over the other" {
  set_time_limit(120s)
  tab = race_a_friend()
  tab.press("d")
  tab.press("right")
  expect berths(tab) == ["3 July", "4 July"]
  for key in ["d", "s", "up"] { tab.press(key) }
  expect berths(tab) == ["14 August", "25 May"]
}

test "Taro can paddle while Mango is dragging the wall's edge" {
  set_time_limit(120s)
  tab = race_a_friend()
  drag_edge(tab, -3.0)
  tab.press("right")
  expect berths(tab) == ["paddling out", "3 July"] and tab.is_visible("37.0 nights a row")
}

test "all eight keys paddle, whichever control the pointer is holding or has just let go of" {
  set_time_limit(240s)
  tab = race_a_friend()
  click_night(tab, "21 May")
  click_night(tab, "29 August")
  for control in [css(".handle"), "Mute", "4 October, year 1", css(".coach h3"), css("#wall")] {
    tab.hover(control)
    tab.pointer_down()
    expect_keys_to_paddle(tab)
    tab.pointer_up()
    expect_keys_to_paddle(tab)
    tab.finger_down(control, 12.0, 12.0)
    tab.cancel_touch()
    expect_keys_to_paddle(tab)
  }
}

// Takes each canoe round a square, and back to where it was.
fn expect_keys_to_paddle(tab: BrowserTab) {
  for key in ["d", "s", "right", "down"] { tab.press(key) }
  expect berths(tab) == ["1 July", "9 October"]
  for key in ["a", "w", "left", "up"] { tab.press(key) }
  expect berths(tab) == ["21 May", "29 August"]
}

test "friends paddle and anchor with Shift held, and after Tab has moved the focus to the edge" {
  set_time_limit(120s)
  tab = race_a_friend()
  for date in ["18 October", "28 October"] { click_night(tab, date) }
  tab.key_down("shift")
  for key in ["right", "d"] { tab.press(key) }
  tab.key_up("shift")
  expect berths(tab) == ["19 October", "29 October"]
  tab.press("tab")
  expect tab.is_focused(css(".handle"))
  tab.press("right")
  expect berths(tab) == ["19 October", "30 October"] and tab.is_visible("40.0 nights a row")
  tab.press("shift+l")
  expect tab.is_disabled("Drop Taro's anchor") and tab.is_enabled("Drop Mango's anchor")
}

test "friends' keys paddle and do nothing else, at every stop of Tab, with Shift or without" {
  set_time_limit(240s)
  tab = race_a_friend()
  for date in ["21 May", "29 August"] { click_night(tab, date) }
  tab.resize(360, 500)
  if each(false, true) { tab.key_down("shift") }

  // The wall's own text is the date under its cursor.
  control = css(":focus:not(#wall)")

  // This is once round the page, and a little more.
  for _ in 0..18 {
    tab.press("tab")
    (wall, focused) = (tab.bounding_box(css(".wall")), tab.texts(control))
    expect_keys_to_paddle(tab)
    for key in ["down", "right", "ctrl+d", "alt+d", "meta+d", "ctrl+right"] { tab.press(key) }
    expect berths(tab) == ["21 May", "9 October"] and tab.is_visible("40.0 nights a row")
    expect tab.bounding_box(css(".wall")) == wall and tab.texts(control) == focused
    for key in ["up", "left"] { tab.press(key) }
  }
}

test "Taro's keys work after Mango's has disabled the button that has the focus" {
  set_time_limit(120s)
  tab = race_a_friend()
  tab.press("d")
  tab.press_in("Drop Mango's anchor", "e")
  tab.press("right")
  expect berths(tab) == ["3 July", "4 July"] and tab.is_disabled("Drop Mango's anchor")
}

test "against Rufus, Shift still stops a key, and the edge still takes the arrows" {
  set_time_limit(120s)
  tab = open_voyage()
  tab.click("Launch the canoes")
  for key in ["d", "shift+d", "shift+right", "tab", "right"] { tab.press(key) }
  expect berths(tab)[0] == "3 July" and tab.is_visible("40.5 nights a row")
}

test "against Rufus, the keys paddle while the edge is held, and after it's let go" {
  set_time_limit(120s)
  tab = open_voyage()
  tab.click("Launch the canoes")
  click_night(tab, "29 August")
  drag_edge_to(tab, 37.0)
  for key in ["right", "d"] { tab.press(key) }
  expect berths(tab)[0] == "31 August" and wall_width(tab) == "37.0"
  tab.pointer_up()
  tab.press("down")
  expect berths(tab)[0] == "7 October"
}

test "against Rufus, an edge that has the focus takes just left and right, and only until a drag" {
  set_time_limit(120s)
  tab = open_voyage()
  tab.click("Launch the canoes")
  click_night(tab, "29 August")
  for key in ["down", "d", "left"] { tab.press_in(css(".handle"), key) }
  expect berths(tab)[0] == "9 October" and wall_width(tab) == "39.5"
  drag_edge_to(tab, 37.0)
  tab.pointer_up()
  tab.press("left")
  expect berths(tab)[0] == "8 October" and wall_width(tab) == "37.0"
}

test "a key paddles once when the button that has the focus has been disabled, even after a reload" {
  set_time_limit(120s)
  (is_friend, key) = each((false, "right"), (true, "d"))
  tab = open_voyage()
  if is_friend { tab.click("Play a friend") }
  tab.click("Launch the canoes")
  click_night(tab, "29 August")
  if each(false, true) { tab.reload() }
  for _ in 0..4 { tab.press_in("Longer rows", "enter") }
  tab.press(key)
  expect berths(tab)[0] == "30 August" and tab.is_disabled("Longer rows")
}

test "once the friends' race is over, the arrows scrub and refold again" {
  set_time_limit(120s)
  tab = race_a_friend()
  for date in ["18 October", "28 October"] { click_night(tab, date) }
  for key in ["e", "l"] { tab.press(key) }
  wait_for_catch(tab)
  expect totals(tab) == ["3", "0"]
  tab.press("left")
  expect tab.texts(css(".caption strong")) == ["20 October, year 5"]
  expect berths(tab) == ["3 nights early", "7 nights late"]
  for key in ["tab", "left"] { tab.press(key) }
  expect wall_width(tab) == "39.5"
}
