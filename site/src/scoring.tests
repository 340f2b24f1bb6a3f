import ./nights { night_of }

const rising = night_of("29 August")

fn haul(mango: NextYearNight?, taro: NextYearNight?) -> List<Int> {
  canoes = Canoes { mango, taro }
  Side.all.map(side => canoes.buckets(side, rising))
}

test "the nearer canoe takes the catch, whether it's early or late" {
  expect haul(rising, rising + 1) == [5, 0]
  expect haul(rising - 2, rising + 1) == [0, 4]
  expect haul(night_of("10 February"), night_of("31 December")) == [0, 1]
}

test "the catch shrinks with the miss" {
  expect List.filled_by(10, miss => haul(rising - miss, none)[0]) == [5, 4, 3, 3, 2, 2, 2, 2, 1, 1]
}

test "canoes that are equally near both fill up, and those on the beach get nothing" {
  expect haul(rising - 3, rising + 3) == [3, 3]
  expect haul(none, night_of("1 January")) == [0, 1]
  expect haul(none, none) == [0, 0]
}
