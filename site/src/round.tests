import ./atlas { Leg }
import ./open_sea

fn racing(seconds: Int) -> Round {
  var round = Round(atlas.invent(1, :home))
  round.launch(seconds)
  round
}

test "a canoe can be parked only while the clock runs" {
  var round = Round(atlas.invent(1, :home))
  round.park(:mango, 1500)
  expect round.canoes.at(:mango) is none
  round.launch(2)
  round.count_down()
  round.launch(9)
  round.park(:mango, 1600)
  expect round.stage == :racing(1)
  round.count_down()
  round.park(:mango, 1700)
  expect round.stage == :sweeping and round.canoes.at(:mango) == 1600
}

test "a tile holds one canoe, and the anchors wait for both" {
  var round = racing(10)
  round.park(:mango, 1600)
  round.park(:taro, 1600)
  round.drop_anchors()
  expect round.stage == :racing(10)
  round.park(:taro, 1601)
  round.drop_anchors()
  expect round.stage == :sweeping
}

test "an anchor holds its own canoe, and the second one ends the race" {
  var round = racing(10)
  round.drop_anchor(:mango)
  round.park(:mango, 1600)
  round.drop_anchor(:mango)
  round.drop_anchor(:mango)
  round.park(:mango, 1700)
  round.park(:taro, 1601)
  expect round.canoes.at(:mango) == 1600 and round.canoes.at(:taro) == 1601
  expect round.stage == :racing(10)
  round.drop_anchor(:taro)
  expect round.stage == :sweeping
}

test "time sweeps as far as the rising, and no further" {
  var round = racing(1)
  rising = round.reef.next_rising()
  expect round.sighting(rising) is none
  round.count_down()
  for _ in 0..400 { round.pass_night() }
  expect round.stage == :landed and round.sighting(rising)?.water == :palolo
  expect round.sighting(rising + 1) is none
}

fn open_round(leg: Leg) -> Round { Round(open_sea.invent(7, leg), has_line: false) }

fn Round.land(edit self) {
  @launch(1)
  @count_down()
  for _ in 0..365 { @pass_night() }
}

fn Round.waters(self) -> List<Water> { @marks().filter_map(night => @sighting(night)?.water) }

fn Round.entries(self) -> List<Entry> { [0, 1, 2, 3, 4].map(year => @entry(year)) }

test "a storm hides its nights until the catch" {
  var round = open_round(:second)
  for night in 841..=887 {
    expect (round.sighting(night) is none) == (842 <= night <= 886)
  }

  round.examine(875)
  round.lower_line()
  expect round.marks() == [150, 495, 1255]
  expect round.entries() == [:rose(150), :rose(495), :not_seen, :rose(1255), :unlisted]
  round.land()
  expect round.marks() == [150, 495, 875, 1255, 1600]
  expect round.entries() == round.marks().map(night => Entry.rose(night))
}

test "a mark is told from the others by examining it, and all of them by the line" {
  var round = open_round(:third)
  expect round.marks() == [187, 261, 547, 609, 907, 982, 1300, 1356]
  expect round.waters() == [:glimmer; 8] and round.entries() == [:unlisted; 5]
  for night in [261, 546, 547] { round.examine(night) }
  expect round.waters()[..4] == [:glimmer, :jellyfish, :palolo, :glimmer]
  expect round.entries() == [:unlisted, :rose(547), :unlisted, :unlisted, :unlisted]
  expect round.evidence() is none
  round.lower_line()
  expect round.waters() == [Water.palolo, Water.jellyfish].repeat(4)
  expect round.evidence()?.risings == [187, 547, 907, 1300]
}

test "a year isn't listed as not seen while that would give its glow away" {
  var round = open_round(:last)
  expect round.marks().size == 7 and round.entries() == [:unlisted; 5]
  round.examine(980)
  expect round.entries() == [:unlisted, :unlisted, :not_seen, :unlisted, :unlisted]
}

test "after the launch the line can't be lowered, and the catch clears everything" {
  var round = open_round(:last)
  round.launch(1)
  round.lower_line()
  round.count_down()
  round.examine(980)
  expect round.evidence() is none and round.waters() == [:glimmer; 7]
  expect round.is_hazy(1459) and not round.is_hazy(1460)
  round.land()
  expect round.waters() == [:palolo; 5] and round.sighting(980)?.water == :empty
  expect round.evidence() is not none and not round.is_hazy(0) and not round.is_stormy(1050)
}
