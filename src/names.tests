// Where an exercise's name ends, and which words beside it are a remark.
import server/scenarios
import ./commands { expect_conversion }
import ./helpers { days_of, read_line, shown }

test "a line that names a lift never continues another" {
  start = each("w/ belt", "with Joe", "w/o belt", "+ chains", "top set", "warmup", "missed", "easy")
  for joint in [" ", ", ", ": ", " - "] {
    for lift in ["squat", "zerchers", "dl"] {
      days = days_of("3/4/19\nbench 225x5\n{start}{joint}{lift} 405x1\n425x1") catch _ { continue }
      expect days[0][0].sets.size == 1
    }
  }
}

test "a name may hold words that are used in sets too" {
  expect shown("trap bar dl bar x 5") == "trap bar deadlift: 45x5"
  expect shown("one arm rows two sets of ten at 80") == "one arm row: 80x10, 80x10"
  expect shown("2-board press: 365x3") == "2 board press: 365x3"
  expect shown("squat, high bar 315x5") == "squat high bar: 315x5"
  expect shown("belt squat 200x10") == "belt squat: 200x10"
}

test "a lead-in stays inside a name" {
  expect shown("clean and jerk at 135x1") == "clean and jerk: 135x1"
  expect shown("squat on the box up to 315x5") == "squat on the box: 315x5"
  expect shown("pull up amrap bw x12") == "pull up: 0x12 comment"
}

test "gear and comments stay in a name that goes on after them" {
  expect shown("heavy squat 365x3") == "heavy squat: 365x3"
  expect shown("squat belt paused 365x3") == "squat belt paused: 365x3"
  expect shown("deadlift (sumo, belt) 405x1") == "deadlift sumo: 405x1 gear"
}

test "a remark after a name covers its later sets, and hides no miss" {
  expect shown("275x8", read_line("squat (belt):").subject) == "squat: 275x8 gear"
  expect shown("squat (belt, missed) 405x1") == "squat: 405x0 missed gear"
  expect shown("bench (ugly, spotter helped) 245x1") == "bench press: 245x1 assisted comment"
  expect shown(each("squat (no good) 405x1", "squat not easy 405x1")) fails :maybe_not_lifted
}

test "lead-ins and details alone continue the exercise above" {
  squat = read_line("squat:").subject
  expect shown("back off paused 275x8", squat) == "squat: 275x8 technique comment"
  expect shown("on pins 315x3", squat) == "squat: 315x3 short_range"
  expect shown("top set: 365x3") fails :no_exercise
}

test "a name after 'with' doesn't continue the exercise above" {
  bench = read_line("bench:").subject
  expect shown("w/ belt: squat 405x1", bench) fails :no_exercise
}

test "a remark after a name is reported, and is no part of it" with scenarios {
  notebook = """
    3/4/19
    squat (belt) 365x3
    bench: easy 225x5
    belt squat 200x10
    good morning 135x8
    clean and jerk at 135x1
    deadlift (sumo) 405x1
    """
  printed = """
    Converted 6 sets in 1 session, with weights in kg.

    Templates
      1. squat 1x3, bench press 1x5, belt squat 1x10, good morning 1x8, clean and jerk 1x1, deadlift sumo 1x1 (once, on 2019-03-04)

    Exercises
      belt squat: 1 set
      bench press: 1 set
      clean and jerk: 1 set
      deadlift sumo: 1 set
      good morning: 1 set
      squat: 1 set

    Not recorded: Belts, wraps, sleeves and straps
      line 2 (2019-03-04): squat (belt) 365x3

    Not recorded: Comments
      line 3 (2019-03-04): bench: easy 225x5

    """
  expect_conversion(notebook, printed, [
    "squat: 365x3 record",
    "bench press: 225x5 record",
    "belt squat: 200x10 record",
    "good morning: 135x8 record",
    "clean and jerk: 135x1 record",
    "deadlift sumo: 405x1 record",
  ])
}
