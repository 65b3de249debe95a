test "pounds and kilograms convert to the nearest hundredth" {
  expect Weight { amount: 315, unit: :lb }.amount_in(:kg) == 142.88
  expect Weight { amount: 225, unit: :lb }.amount_in(:kg) == 102.06
  expect Weight { amount: 100, unit: :kg }.amount_in(:lb) == 220.46
}

test "a weight in the app's unit takes no trip through the other" {
  // By way of 0.45 kg, this would come back as 0.99 lb.
  expect Weight { amount: 1, unit: :lb }.amount_in(:lb) == 1
}

test "weights that round alike still compare exactly" {
  expect Weight { amount: 315, unit: :lb }.mass() > Weight { amount: 142.88, unit: :kg }.mass()
}

test "every word for a unit" {
  for word in ["lb", "lbs", "pound", "pounds", "#"] { expect unit_named(word) == :lb }
  for word in ["kg", "kgs", "kilo", "kilos", "kilograms"] { expect unit_named(word) == :kg }
}
