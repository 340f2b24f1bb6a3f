import ./atlas { Leg }
import ./calm_sea
import ./nights { night_of, nights_of }
import ./open_sea

fn racing(seconds: Int) -> Round {
  var round = Round(calm_sea.invent(1, :home))
  round.launch(seconds)
  round
}

test "a canoe can be parked only while the clock runs" {
  var round = Round(calm_sea.invent(1, :home))
  round.park(:mango, night_of("10 February"))
  expect round.canoes.at(:mango) is none
  round.launch(2)
  round.count_down()
  round.launch(9)
  round.park(:mango, night_of("21 May"))
  expect round.stage == :racing(1)
  round.count_down()
  round.park(:mango, night_of("29 August"))
  expect round.stage == :sweeping and round.canoes.at(:mango) == night_of("21 May")
}

test "a tile holds one canoe, and the race can't end early until both have parked" {
  var round = racing(10)
  round.park(:mango, night_of("21 May"))
  round.park(:taro, night_of("21 May"))
  round.end_race_early()
  expect round.stage == :racing(10)
  round.park(:taro, night_of("22 May"))
  round.end_race_early()
  expect round.stage == :sweeping
}

test "an anchor holds its own canoe, and the second one ends the race" {
  var round = racing(10)
  round.drop_anchor(:mango)
  round.park(:mango, night_of("21 May"))
  round.drop_anchor(:mango)
  round.drop_anchor(:mango)
  round.park(:mango, night_of("29 August"))
  round.park(:taro, night_of("22 May"))
  expect round.canoes.at(:mango) == night_of("21 May")
  expect round.canoes.at(:taro) == night_of("22 May")
  expect round.stage == :racing(10)
  round.drop_anchor(:taro)
  expect round.stage == :sweeping
}

test "time sweeps as far as the rising, and no further" {
  var round = racing(1)
  rising = round.reef.next_rising()
  expect round.sighting(rising) is none
  round.count_down()
  for _ in 0..400 { round.pass_night() }
  expect round.stage == :landed and round.sighting(rising)?.water == :palolo
  expect round.sighting(rising + 1) is none
}

fn open_round(leg: Leg) -> Round { Round(open_sea.invent(7, leg), has_line: false) }

fn Round.land(edit self) {
  @launch(1)
  @count_down()
  for _ in 0..365 { @pass_night() }
}

fn Round.waters(self) -> List<Water> { @marks().filter_map(night => @sighting(night)?.water) }

fn Round.entries(self) -> List<Entry> { [0, 1, 2, 3, 4].map(year => @entry(year)) }

test "a storm hides its nights until the catch" {
  var round = open_round(:second)
  (first, last) = (night_of("23 April, year 3"), night_of("6 June, year 3"))
  for night in first - 1..=last + 1 {
    expect (round.sighting(night) is none) == (first <= night <= last)
  }

  round.examine(night_of("26 May, year 3"))
  round.lower_line()
  seen = nights_of(["31 May, year 1", "11 May, year 2", "10 June, year 4"])
  expect round.marks() == seen
  expect round.entries() == [:rose(seen[0]), :rose(seen[1]), :not_seen, :rose(seen[2]), :unlisted]
  round.land()
  expect round.marks() == nights_of([
    "31 May, year 1", "11 May, year 2", "26 May, year 3", "10 June, year 4", "21 May",
  ])
  expect round.entries() == round.marks().map(night => Entry.rose(night))
}

test "a mark is told from the others by examining it, and all of them by the line" {
  var round = open_round(:third)
  expect round.marks() == nights_of([
    "7 July, year 1", "19 September, year 1", "2 July, year 2", "2 September, year 2",
    "27 June, year 3", "10 September, year 3", "25 July, year 4", "19 September, year 4",
  ])
  expect round.waters() == [:glimmer; 8] and round.entries() == [:unlisted; 5]
  for date in ["19 September, year 1", "1 July, year 2", "2 July, year 2"] {
    round.examine(night_of(date))
  }

  expect round.waters()[..4] == [:glimmer, :jellyfish, :palolo, :glimmer]
  expect round.entries()
    == [:unlisted, :rose(night_of("2 July, year 2")), :unlisted, :unlisted, :unlisted]
  expect round.evidence() is none
  round.lower_line()
  expect round.waters() == [Water.palolo, Water.jellyfish].repeat(4)
  expect round.evidence()?.risings
    == nights_of(["7 July, year 1", "2 July, year 2", "27 June, year 3", "25 July, year 4"])
}

test "a year isn't listed as not seen while that would give its glow away" {
  var round = open_round(:last)
  expect round.marks().size == 7 and round.entries() == [:unlisted; 5]
  round.examine(night_of("8 September, year 3"))
  expect round.entries() == [:unlisted, :unlisted, :not_seen, :unlisted, :unlisted]
}

test "after the launch the line can't be lowered, and the catch clears everything" {
  var round = open_round(:last)
  round.launch(1)
  round.lower_line()
  round.count_down()
  round.examine(night_of("8 September, year 3"))
  expect round.evidence() is none and round.waters() == [:glimmer; 7]
  expect round.is_hazy(night_of("31 December, year 4")) and not round.is_hazy(night_of("1 January"))
  round.land()
  expect round.waters() == [:palolo; 5]
    and round.sighting(night_of("8 September, year 3"))?.water == :empty
  expect round.evidence() is not none and not round.is_hazy(night_of("1 January, year 1"))
  expect not round.is_stormy(night_of("17 November, year 3"))
}
