import ./calendar { full_date, night_count }

test "the last quarter of October's moon comes eleven days earlier, or nineteen later" {
  rule = Rule { moon: Moon { month: 29_530, head_start: 0 }, age: 22, opening: 273 }
  expect [0, 1, 2].map(year => full_date(rule.rising(year)))
    == ["16 October, year 1", "6 October, year 2", "25 October, year 3"]
}

test "the risings are those of a worm that watches the sky night by night" (rule: Rule) {
  var phase = rule.moon.head_start, is_waiting = false
  for night in 0..night_count {
    if night % 365 == rule.opening { is_waiting = true }
    rises = is_waiting and phase / 1000 == rule.age
    expect rule.rises_on(night) == rises
    if rises { is_waiting = false }
    phase += 1000
    if phase >= rule.moon.month { phase -= rule.moon.month }
  }
}
