import ./atlas

fn racing(seconds: Int) -> Round {
  var round = Round(atlas.invent(1, :home))
  round.launch(seconds)
  round
}

test "a canoe can be parked only while the clock runs" {
  var round = Round(atlas.invent(1, :home))
  round.park(:mango, 1500)
  expect round.canoes.at(:mango) is none
  round.launch(2)
  round.count_down()
  round.launch(9)
  round.park(:mango, 1600)
  expect round.stage == :racing(1)
  round.count_down()
  round.park(:mango, 1700)
  expect round.stage == :sweeping and round.canoes.at(:mango) == 1600
}

test "a tile holds one canoe, and the anchors wait for both" {
  var round = racing(10)
  round.park(:mango, 1600)
  round.park(:taro, 1600)
  round.drop_anchors()
  expect round.stage == :racing(10)
  round.park(:taro, 1601)
  round.drop_anchors()
  expect round.stage == :sweeping
}

test "an anchor holds its own canoe, and the second one ends the race" {
  var round = racing(10)
  round.drop_anchor(:mango)
  round.park(:mango, 1600)
  round.drop_anchor(:mango)
  round.drop_anchor(:mango)
  round.park(:mango, 1700)
  round.park(:taro, 1601)
  expect round.canoes.at(:mango) == 1600 and round.canoes.at(:taro) == 1601
  expect round.stage == :racing(10)
  round.drop_anchor(:taro)
  expect round.stage == :sweeping
}

test "time sweeps as far as the rising, and no further" {
  var round = racing(1)
  rising = round.reef.next_rising()
  expect round.sighting(rising) is none
  round.count_down()
  for _ in 0..400 { round.pass_night() }
  expect round.stage == :landed and round.sighting(rising)?.has_risen == true
  expect round.sighting(rising + 1) is none
}
