import test_tabs { css, role, wait }
import ./helpers { open_voyage }

with test_tabs

test "opening the help just before each tick doesn't hold the clock back, or Rufus" {
  set_time_limit(120s)
  tab = open_voyage()
  tab.click("Launch the canoes")
  for _ in 0..5 {
    wait(900ms)
    tab.click("How to play")
    tab.press("escape")
  }

  expect tab.texts(role(:timer)) == ["16"] and tab.count(css(".canoe.side-taro")) == 1
}
