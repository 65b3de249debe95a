import ./helpers { shown }

test "the spec's example" {
  expect shown("squat 315 for three sets of five, last one missed")
    == "squat: 315x5, 315x5, 315x4 missed"
}

test "a line has several groups, each with its own remarks" {
  expect shown("SQ - 135x5 225x3, 315x5,4 w/ belt then missed 405x1")
    == "squat: 135x5, 225x3, 315x5 gear, 315x4 gear, 405x0 missed"
  expect shown("dl 500x0, 455x3 (got 2) @9") == "deadlift: 500x0 missed, 455x2 missed effort"
  expect shown("dips 2x8, +25x5") == "dip: 0x8, 0x8, 25x5"
}

test "a line that could be read two ways is refused" {
  expect shown(each("sq 405x1 missed 385x1", "sq 315x5, bench 225x5")) fails :words_between_sets
  expect shown(
    each("sq 135, 225, 315x5", "dips 25: 3x8", "pullups -30x5", "squat 315")
  ) fails :bad_name
  expect shown(
    each("missed sq 405x1, 385x1", "missed squats:", "bp 225x5, 2 forced")
  ) fails :unclear_outcome
  expect shown("sq 100kg x5, 120x3") fails :mixed_units
}

test "'got' beside a name is a miss, so it needs just one group" {
  expect shown("bench w/ belt got two{each(":", " 405x3, 415x3")}") fails :unclear_outcome
}
