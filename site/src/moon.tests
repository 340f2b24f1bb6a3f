const ours = Moon { month: 29_530, head_start: 0 }

test "the moon ages a night at a time, in months of 30 and 29 nights" {
  expect [0, 1, 29, 30, 59, 60, 88, 89].map(night => ours.age(night)) == [0, 1, 29, 0, 29, 0, 28, 0]
}

test "the moon swells and thins" {
  expect [0, 3, 7, 11, 15, 18, 22, 26, 29].map(night => ours.shape_name(night)) == [
    "new", "waxing crescent", "first quarter", "waxing gibbous", "full",
    "waning gibbous", "last quarter", "waning crescent", "new",
  ]
  expect ours.light(0) == 0.0 and ours.light(15) > 0.99 and ours.light(22).is_near(0.5, 0.02)
}

test "any moon swells each night until it's full, and then thins until it's new" (moon: Moon) {
  for night in 0..last_night {
    (tonight, tomorrow) = (moon.light(night), moon.light(night + 1))
    phase = moon.phase(night)
    expect 0.0 <= tonight <= 1.0
    if 2 * (phase + slivers) <= moon.month { expect tomorrow > tonight }
    if 2 * phase >= moon.month and phase + slivers <= moon.month { expect tomorrow < tonight }
  }
}

test "any moon's name suits its light" (moon: Moon) {
  for night in 0..=last_night {
    (name, light) = (moon.shape_name(night), moon.light(night))
    match name {
      "new" => expect light < 0.02
      "waxing crescent" | "waning crescent" => expect 0.01 < light < 0.35
      "first quarter" | "last quarter" => expect 0.34 < light < 0.66
      "waxing gibbous" | "waning gibbous" => expect 0.65 < light < 0.99
      else => expect name == "full" and light > 0.98
    }
  }
}
