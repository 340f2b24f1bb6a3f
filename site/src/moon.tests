const ours = Moon { month: 29_530, head_start: 0 }

test "the moon ages a night at a time, in months of 30 and 29 nights" {
  expect [0, 1, 29, 30, 59, 60, 88, 89].map(night => ours.age(night)) == [0, 1, 29, 0, 29, 0, 28, 0]
}

test "the moon swells and thins" {
  expect [0, 3, 7, 11, 15, 18, 22, 26, 29].map(night => ours.shape_name(night)) == [
    "new", "waxing crescent", "first quarter", "waxing gibbous", "full",
    "waning gibbous", "last quarter", "waning crescent", "new",
  ]
  expect ours.light(0) == 0.0 and ours.light(15) > 0.99 and ours.light(22).is_near(0.5, 0.02)
}
