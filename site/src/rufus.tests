import codec
import sha256
import ./calendar { date }
import ./hazards { Hazards, Storm }
import ./nights { night_of }

test "the neighbor parks after four seconds, and nobody else can steer him" {
  var voyage = Voyage(1, :neighbor)
  voyage.launch()
  voyage.park(:taro, night_of("10 February"))
  voyage.pass_seconds(3)
  expect voyage.round.canoes.at(:taro) is none
  voyage.pass_second()
  expect voyage.round.canoes.at(:taro) is not none
}

test "away from home, the neighbor gains on a slow rival, and starts afresh at each reef" {
  var voyage = Voyage(1, :neighbor)
  voyage.pass_seconds(500)
  expect voyage.hunch() == :lost
  play_round(edit voyage, 0)
  voyage.sail_on()
  expect voyage.hunch() == :lost
  voyage.pass_seconds(50)
  expect voyage.hunch() == :sure
  play_round(edit voyage, -2)
  expect voyage.total(:taro) >= 4
}

// An open-sea voyage whose first reef has the rule of one of voyage 7's calm ones.
fn open_like(leg: Leg, storms: List<Storm> = []) -> Voyage {
  rule = calm_sea.invent(7, leg).secret_rule()
  reef = Reef.of(rule, hazards: Hazards { storms }) else panic("this reef is fair")
  Voyage { number: 7, rival: :neighbor, sea: :open, round: Round(reef, has_line: false) }
}

fn Voyage.rufus_after(edit self, seconds: Int) -> Text? {
  @pass_seconds(seconds)
  @launch()
  @pass_seconds(3)
  expect @round.canoes.at(:taro) is none
  @pass_second()
  @round.canoes.at(:taro).map(night => date(night))
}

test "on a reef like Home Lagoon, Rufus copies, then goes halfway, and then finds the night" {
  (seconds, berth) = each(
    (0, "2 October"),
    (14, "2 October"),
    (15, "12 October"),
    (39, "12 October"),
    (40, "21 October"),
  )
  var voyage = open_like(:home)
  expect voyage.rufus_after(seconds) == berth
}

test "once he has found 21 October, it goes to whoever is there first" {
  (miss, berth, totals) = each((-1, "21 October", (0, 5)), (0, "22 October", (5, 0)))
  var voyage = open_like(:home)
  voyage.pass_seconds(40)
  play_round(edit voyage, miss)
  expect voyage.round.canoes.at(:taro).map(night => date(night)) == berth
  expect (voyage.total(:mango), voyage.total(:taro)) == totals
}

test "on a reef like Plum Shoals, he does without the rising that a storm hides" {
  (seconds, lowers_line, berth) =
    each((14, false, "22 November"), (15, false, "23 November"), (0, true, "28 November"))
  storms = [0, 0, 0, 330].map(first => Storm { first, nights: 30 })
  var voyage = open_like(:second, storms: storms)
  if lowers_line {
    voyage.lower_line()
    season = voyage.round.evidence()?.season() else panic("the line is down")
    expect [season.least, season.most].map(day => calendar.day_name(day))
      == ["15 November", "2 December"]
  }

  expect voyage.rufus_after(seconds) == berth
}

test "neither the study nor the line of one reef helps him at the next" {
  var voyage = Voyage(7, :neighbor, sea: :open)
  voyage.pass_seconds(20)
  voyage.lower_line()
  play_round(edit voyage, 0)
  voyage.sail_on()
  expect voyage.way() == :copying and voyage.rufus_after(0) == "10 June"
}

// People have links to these voyages, so the digest must never be brought up to date.
test "an old link gives the Rufus that it always did, on either sea and after any study" {
  set_time_limit(120s)
  var berths = List<Text>()
  for number in 0..25 {
    for sea in Sea.all {
      for seconds in [0, 15, 30, 50] {
        var voyage = Voyage(number, :neighbor, sea: sea)
        for _ in Leg.all {
          berths.push(voyage.rufus_after(seconds) else panic("he has parked"))
          play_round(edit voyage, none)
          voyage.sail_on()
        }
      }
    }
  }

  expect codec.hex(sha256.sha256(berths.join("\n"))[..8]) == "8a2405ac4f9f3729"
}
