import ./atlas { Leg }
import ./calendar { date, day_name, night_count }
import ./calm_sea
import ./evidence { Span }
import ./hazards { Storm }
import ./moon { Moon }
import ./nights { night_of, nights_of }

fn october_rule(head_start: Int) -> Rule {
  Rule { moon: Moon { month: 29_530, head_start }, age: 22, opening: 273 }
}

test "a reef knows its past, and its next rising" {
  reef = Reef.of(october_rule(10_000)) else panic("this rule is fair")
  expect reef.past_risings() == nights_of([
    "6 October, year 1", "25 October, year 2", "15 October, year 3", "4 October, year 4",
  ])
  expect reef.next_rising() == night_of("23 October")
  Span { least, most } = reef.evidence().season()
  expect day_name(least) == "4 October" and day_name(most) == "25 October"
  expect reef.evidence().scatter(29_530) == 750 and reef.evidence().scatter(40_000) == 27_000
  expect reef.evidence().plumb_line() == 13_105
}

test "a rule is refused if its next rising is earlier or later than any so far" {
  expect Reef.of(october_rule(0)) is none
  expect Reef.of(october_rule(3_750)) is none
}

test "a rule is refused if the edge of the wall would split its column" {
  expect Reef.of(october_rule(22_500)) is none
}

test "a rule is refused if its next rising repeats a past date" {
  sky = Moon { month: 31_730, head_start: 10_000 }
  expect Reef.of(Rule { moon: sky, age: 22, opening: 210 }) is none
}

// Each year has a storm in January, unless it's one of those whose rising is to be hidden.
pub fn storms_over(rule: Rule, years: [Int]) -> List<Storm> {
  List.filled_by(past_years, year => {
    Storm { first: if years.has(year) { day_of(rule.rising(year)) - 20 } else { 0 }, nights: 30 }
  })
}

fn stormy(leg: Leg, years: [Int]) -> Reef? {
  rule = calm_sea.invent(7, leg).rule
  Reef.of(rule, hazards: Hazards { storms: storms_over(rule, years) })
}

test "with its last rising hidden, Plum Shoals still points to 28 November" {
  reef = stormy(:second, [3]) else panic("this reef is fair")
  seen = reef.evidence()
  expect seen.risings.map(date) == ["15 November", "2 December", "22 November"]
  expect date(reef.past_risings()[3]) == "8 December"
  for night in first_blank..night_count {
    expect seen.points_to(night) == (date(night) == "28 November")
  }
}

test "no storm can hide Home Lagoon's year 2, since 21 October isn't between the other dates" {
  expect stormy(:home, [1]) is none
}

test "storms have to hide one rising, and no more" {
  expect stormy(:second, []) is none and stormy(:second, [2, 3]) is none
}

fn with_jellyfish(month: LunarMonth, opening: Int, storms: List<Storm> = []) -> Reef? {
  jellyfish = Rule { moon: Moon { month, head_start: 0 }, age: 10, opening }
  Reef.of(calm_sea.invent(7, :second).rule, hazards: Hazards { storms, jellyfish })
}

test "jellyfish need a season of their own, clear nights, and a wrong width that the edge rests at" {
  expect with_jellyfish(33_500, 100)?.hazards.glows()
    == nights_of(["22 April, year 1", "25 April, year 2", "29 April, year 3", "2 May, year 4"])
  expect with_jellyfish(33_500, 290) is none
  expect with_jellyfish(27_270, 100) is none and with_jellyfish(33_550, 100) is none

  storms = storms_over(calm_sea.invent(7, :second).rule, [3])
  expect with_jellyfish(33_500, 100, storms: storms) is not none
  expect with_jellyfish(33_500, 0, storms: storms) is none
}
