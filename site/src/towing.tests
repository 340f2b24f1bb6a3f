import test_tabs { css }
import ./helpers { berths, click_night, point_at_sail, race_a_friend_at_the_month }

with test_tabs

test "a press on Mango's sail picks her canoe up, and moves neither" {
  set_time_limit(120s)
  tab = race_a_friend_at_the_month()
  click_night(tab, 1753)
  click_night(tab, 1760)
  point_at_sail(tab, :mango)
  tab.pointer_down()
  tab.pointer_up()
  expect berths(tab) == ["21 October", "28 October"]
  expect tab.texts(css(".turn")) == ["Mango"]
  click_night(tab, 1773)
  expect berths(tab) == ["10 November", "28 October"]
}
