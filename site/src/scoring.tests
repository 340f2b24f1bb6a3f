fn haul(mango: NextYearNight?, taro: NextYearNight?) -> List<Int> {
  canoes = Canoes { mango, taro }
  Side.all.map(side => canoes.buckets(side, 1700))
}

test "the nearer canoe takes the catch, whether it's early or late" {
  expect haul(1700, 1701) == [5, 0]
  expect haul(1698, 1701) == [0, 4]
  expect haul(1500, 1824) == [0, 1]
}

test "the catch shrinks with the miss" {
  expect List.filled_by(10, miss => haul(1700 - miss, none)[0]) == [5, 4, 3, 3, 2, 2, 2, 2, 1, 1]
}

test "canoes that are equally near both fill up, and those on the beach get nothing" {
  expect haul(1697, 1703) == [3, 3]
  expect haul(none, 1460) == [0, 1]
  expect haul(none, none) == [0, 0]
}
