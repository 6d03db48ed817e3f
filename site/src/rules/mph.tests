test "a speed is the nearest whole mph, even if it's only just nearer" {
  // 62 km/h is 38.53 mph, and 70 is 43.496.
  expect [Speed(5), Speed(45), Speed(62), Speed(70), Speed(75)].map(speed => legal_mph(speed, 100))
    == [3, 28, 39, 43, 47]
  expect [5.0, 45.0, 62.0, 70.0, 70.01].map(nearest_mph) == [3, 28, 39, 43, 44]
}

test "advice isn't rounded up past the limit" {
  // 25 mph is 40.23 km/h, and 50 is 80.47.
  expect [legal_mph(40, 40), legal_mph(39.5, 40), legal_mph(40, 40.2), legal_mph(40, 40.3)]
    == [24, 24, 24, 25]
  expect legal_mph(80, 80) == 49 and legal_mph(80, 90) == 50
}

test "the two roundings agree at every speed that's clear of the limit" {
  for tenths in 50..=1500 {
    speed = Speed.units(tenths)
    expect legal_mph(speed, 150) == nearest_mph(F64(speed))
  }
}
