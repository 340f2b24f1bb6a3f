import ./evidence { Span }
import ./moon { Moon }

fn october_rule(head_start: Int) -> Rule {
  Rule { moon: Moon { month: 29_530, head_start }, age: 22, opening: 273 }
}

test "a reef knows its past, and its next rising" {
  reef = Reef.of(october_rule(10_000)) else panic("this rule is fair")
  expect reef.past_risings() == [278, 662, 1017, 1371]
  expect reef.next_rising() == 1755
  expect reef.evidence().season() == Span { least: 276, most: 297 }
  expect reef.evidence().scatter(29_530) == 750 and reef.evidence().scatter(40_000) == 27_000
  expect reef.evidence().plumb_line() == 13_105
}

test "a rule is refused if its next rising is earlier or later than any so far" {
  expect Reef.of(october_rule(0)) is none
  expect Reef.of(october_rule(3_750)) is none
}

test "a rule is refused if the edge of the wall would split its column" {
  expect Reef.of(october_rule(22_500)) is none
}

test "a rule is refused if its next rising repeats a past date" {
  sky = Moon { month: 31_730, head_start: 10_000 }
  expect Reef.of(Rule { moon: sky, age: 22, opening: 210 }) is none
}
