import server/scenarios
import ./commands { converted, expect_conversion, with_notebook }
import ./dialect { Dialect }
import ./history { replay }
import ./notebooks { read_notebook }

// The routines are separated by semicolons.
fn fit_of(routines: Str, lines: Str) -> Fit? {
  var text = ""
  for at, exercises in routines.split(';').list() { text.add("routine {at} = {exercises}\n") }
  notebook = read_notebook("{text}3/4/19\n{lines}", Dialect {})
  best_fit(notebook.routines, notebook.sessions[0], replay(notebook.sessions, :kg)[0])
}

// Returns the slot and the first set of each of the routine's exercises, if it fits.
fn places(routine: Str, lines: Str) -> List<(Int, Int)> {
  found = fit_of(routine, lines) else return []
  found.placements.map(placement => (Int(placement.slot), Int(placement.first_set)))
}

test "a session needs the routine's exercises in order, however much else it has" {
  expect places("sq 1x5, bp 1x5", "curl 50 9x9\nsq 315x5\nrow 95 9x9\nbp 225x5") == [(1, 0), (3, 0)]
  expect fit_of("sq 1x5, bp 1x5", each("sq 315x5", "bp 225x5\nsq 315x5")) is none
}

test "after the first exercise, a plain scheme needs only enough working sets" {
  expect places("sq 1x5, row 2x10", "sq 315x5\nrow 45x10, 155x8,8,10") == [(0, 0), (1, 1)]
  expect fit_of("sq 1x5, row 2x10", "sq 315x5\nrow 45x10, 155x10") is none
  expect fit_of("sq 1x5, row {each("2x10+", "10/10")}", "sq 315x5\nrow 155 2x8") is none
  expect fit_of("row 2x10", "sq 315x5\nrow 155 2x8") is none
}

test "the first visit that fits is used, and no run spans two" {
  expect places("sq 2x5", "sq 315x5\nbp 95x5\nsq 315 2x5\nbp 95x5\nsq 325 2x5") == [(2, 0)]
  expect fit_of("sq 5/5", "sq 315x5\nbp 95x5\nsq 315x5") is none
}

test "an exercise that a routine has twice needs two visits" {
  expect places("sq 1x5, sq 1x9", "sq 315x5\nbp 95x5\nsq 225x9") == [(0, 0), (2, 0)]
  expect fit_of("sq 1x5, sq 1x9", "sq 315x5\nsq 225x9") is none
}

test "a run's warmups become work, but no records" {
  lines = "row 45x9 warmup\nsq 200x5, 260x5, 300x5, 340x8"
  found = fit_of("sq 5/5/5+", lines) else panic("it fits")
  expect found.placements == [Placement { slot: 0, first_set: 0 }]
  expect found.exercises[1].sets.map(set => (set.role, set.is_record))
    == [(:warmup, false), (:working, false), (:working, false), (:working, true)]
}

test "the routine with the most sets is joined, and then the first" {
  expect fit_of("sq 1x5, bp 1x5; sq 3x5; sq 5/5/5; sq 4x5", "sq 315 3x5\nbp 225x5")?.routine == 1
}

test "a routine that isn't joined makes no work" {
  loser = each("sq 5/5", "sq 5/5, row 9x9")
  found = fit_of("{loser}; bp 3x5", "sq 135x5, 315x5\nbp 225 3x5") else panic("one fits")
  expect found.routine == 1 and found.exercises[0].sets[0].role is :warmup
}

test "each week of 5/3/1 is one template, with three working sets" with scenarios {
  notebook = """
    routine 5/3/1 Squat, week 1 = sq 5/5/5+
    routine 5/3/1 Squat, week 2 = squat 3/3/3+
    routine 5/3/1 Squat, week 3 = squat 5/3/1+
    3/4/19
    squat 160x5, 200x5, 240x3, 260x5, 300x5, 340x8
    3/11/19
    squat 160x5, 200x5, 240x3, 280x3, 320x3, 360x6
    leg curl 90 5x10
    3/18/19
    squat 160x5, 200x5, 240x3, 300x5, 340x3, 380x2
    4/1/19
    squat 165x5, 205x5, 245x3, 265x5, 310x5, 350x5
    """
  printed = """
    Converted 29 sets in 4 sessions, with weights in kg.

    Templates
      1. 5/3/1 Squat, week 1 (2 sessions, 2019-03-04 to 2019-04-01)
      2. 5/3/1 Squat, week 2 (once, on 2019-03-11)
      3. 5/3/1 Squat, week 3 (once, on 2019-03-18)

    Exercises
      leg curl: 5 sets
      squat: 24 sets

    """
  expect_conversion(notebook, printed, [
    "squat: 160x5 warmup, 200x5 warmup, 240x3 warmup, 260x5, 300x5, 340x8 record",
    "squat: 160x5 warmup, 200x5 warmup, 240x3 warmup, 280x3, 320x3, 360x6 record",
    "leg curl: 90x10 record, 90x10, 90x10, 90x10, 90x10",
    "squat: 160x5 warmup, 200x5 warmup, 240x3 warmup, 300x5, 340x3, 380x2 record",
    "squat: 165x5 warmup, 205x5 warmup, 245x3 warmup, 265x5, 310x5, 350x5",
  ])
  with_notebook(notebook, () => {
    [first, second, third, fourth] =
      converted("").sessions.map(session => session.deviations) else panic("there are four")
    expect (first + third + fourth).is_empty()
    expect second.map(found => (found.kind, found.exercise_number)) == [(:extra_exercise, 2)]
  })
}

test "the fitting routine with the most sets is joined, and unused ones are named" with scenarios {
  notebook = """
    alias prow = pendlay row
    routine Heavy = squat 1x5, bench 1x5
    routine Volume = squat 5x5, bench 5x5, prow 3x10
    routine Also heavy = sq 1x5, bp 1x5
    routine Pull = dl 1x5
    3/4/19
    squat 315 5x5
    bench 205 5x5
    prow 155 4x8
    3/8/19
    squat 135x5, 185x5, 225x5, 275x5, 365x5
    bench 205 5x5
    prow 155 3x10
    """
  printed = """
    Converted 27 sets in 2 sessions, with weights in kg.

    Templates
      1. Volume (once, on 2019-03-04)
      2. Heavy (once, on 2019-03-08)

    Routines that no session joined
      Also heavy
      Pull

    Exercises
      bench press: 10 sets
      pendlay row: 7 sets
      squat: 10 sets

    """
  expect_conversion(notebook, printed, [
    "squat: 315x5 record, 315x5, 315x5, 315x5, 315x5",
    "bench press: 205x5 record, 205x5, 205x5, 205x5, 205x5",
    "pendlay row: 155x8 record, 155x8, 155x8, 155x8",
    "squat: 135x5 warmup, 185x5 warmup, 225x5 warmup, 275x5 warmup, 365x5 record",
    "bench press: 205x5, 205x5, 205x5, 205x5, 205x5",
    "pendlay row: 155x10 record, 155x10, 155x10",
  ])
}

test "a missed plus set fits a routine, but a back-off or a marked warmup doesn't" with scenarios {
  notebook = """
    routine Threes = squat 3/3/3+
    routine Fives = squat 5/5/5+
    routine Ones = squat 5/3/1+
    3/4/19
    squat 300x5, 340x3, 380x3, 200x10
    3/11/19
    squat 260x5 warmup, 300x5, 340x8
    3/18/19
    squat 305x5, 345x3, 385x1 missed
    """
  printed = """
    Converted 10 sets in 3 sessions, with weights in kg.

    Templates
      1. Ones (2 sessions, 2019-03-04 to 2019-03-18)
      2. squat 1x8 (once, on 2019-03-11)

    Routines that no session joined
      Threes
      Fives

    Exercises
      squat: 10 sets

    """
  expect_conversion(notebook, printed, [
    "squat: 300x5, 340x3, 380x3 record, 200x10 record",
    "squat: 260x5 warmup, 300x5 warmup, 340x8 record",
    "squat: 305x5, 345x3, 385x0 missed",
  ])
}
