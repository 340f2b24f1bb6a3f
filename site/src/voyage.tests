fn Voyage.pass_seconds(edit self, seconds: Int) {
  for _ in 0..seconds { @pass_second() }
}

// Plays a reef to its catch. Each canoe parks that many nights late, or else stays on the beach.
pub fn play_round(edit sailed: Voyage, mango: Int?, taro: Int? = none) {
  sailed.launch()
  rising = sailed.round.reef.next_rising()
  if mango is some(nights) { sailed.park(:mango, rising + nights) }
  if taro is some(nights) { sailed.park(:taro, rising + nights) }
  sailed.pass_seconds(sailed.leg.seconds)
  for _ in 0..365 { sailed.pass_night() }
}

test "the buckets of four reefs add up, and the voyage ends there" (number: u16) {
  var voyage = Voyage(number, :neighbor)
  for miss in [0, -1, -50, -6] {
    play_round(edit voyage, miss)
    voyage.sail_on()
    voyage.sail_on()
  }

  expect voyage.hauls().map(haul => haul.leg) == [:home, :second, :third, :last]
  expect voyage.total(:mango) == 5 + 4 + 0 + 2 and voyage.total(:taro) == 1
}

test "nobody parks for a friend" {
  var voyage = Voyage(1, :friend)
  play_round(edit voyage, 0)
  expect voyage.round.canoes.at(:taro) is none
}

test "the open sea's plumb line serves one reef, whichever it's first lowered at" {
  first = each(0..4)
  var voyage = Voyage(7, each(Rival.neighbor, Rival.friend), sea: :open)
  for place, leg in Leg.all {
    expect voyage.round.reef == open_sea.invent(7, leg) and not voyage.round.has_line
    expect voyage.can_lower_line() == (place <= first)
    if place >= first { voyage.lower_line() }
    voyage.launch()
    voyage.lower_line()
    expect voyage.round.has_line == (place == first)
    play_round(edit voyage, 0)
    voyage.lower_line()
    voyage.sail_on()
  }
}

test "the calm sea has its line at every reef, and none to lower" {
  var voyage = Voyage(7, :neighbor)
  for _ in Leg.all {
    expect voyage.round.has_line and not voyage.can_lower_line()
    play_round(edit voyage, 0)
    voyage.sail_on()
  }
}
