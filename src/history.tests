import ./helpers { days_of, records_in, shape }

table Lift | written: Str {
  light    | "135x5"
  straight | "225 2x5"
  medium   | "275x3"
  heavy    | "315x1"
  missed   | "335x1 missed"
  warmup   | "305x1 warmup"
  chained  | "365x1 w/ chains"
}

type Lifts = List<Lift> where 1 <= it.size <= 6

test "records go by date and by exercise, and a warmup is never one" {
  days = days_of("3/8/19 sq 135x10\nbp 135x10\n3/4/19 sq 135x10, 315 2x5")
  expect days.map(day => day.map(done => done.sets.map(set => set.is_record)))
    == [[[false, true, false]], [[false], [true]]]
}

test "a shape has the intended reps of the working sets" {
  days = days_of("3/4/19 rows 95x9 warmup\nsq 135x8, 315 3x5, last one missed")
  expect shape_of(days[0]) == shape("squat:555")
}

test "a set that overloads the bar takes no record from the sets before it" (lifts: Lifts) {
  raw = "3/4/19 bench {lifts.map(lift => lift.written).join(", ")}"
  for added in ["405x5 slingshot", "225x5 slingshot", "405x3 reverse bands", "405x1 spotted"] {
    for joint in [", ", "\n", "\nrows 135x8 warmup\nbench "] {
      after = records_in("{raw}{joint}{added}")
      for at, before in records_in(raw).bytes { expect after[at] == 'R' or before != 'R' }
    }
  }
}

test "a warmup is still one if another exercise comes before the work" {
  [day] = days_of("3/4/19\nsquat 135x5\nbench 95x5\nsquat 315x5") else panic("it's one day")
  expect day.map(done => (done.exercise[..], done.sets[0].role, done.sets[0].is_record))
    == [("squat", :warmup, false), ("bench press", :working, true), ("squat", :working, true)]
}

type Exercise = squat | bench | deadlift

fn sets_named(day: [PerformedExercise], exercise: Exercise) -> List<PerformedSet> {
  day.filter(done => done.exercise.starts_with(exercise.name)).flat_map(done => done.sets)
}

test "an exercise's sets come out as on one line, whatever he does between them" (
  lines: List<(Exercise, Lift)>,
) {
  written = lines.map(((exercise, lift)) => "{exercise.name} {lift.written}")
  day = days_of("3/4/19\n{written.join("\n")}").flat_map(exercises => exercises)
  for exercise in Exercise.all {
    lifts = lines.filter(line => line.0 == exercise).map(line => line.1.written)
    if lifts.is_empty() { continue }
    alone = days_of("3/4/19\n{exercise.name} {lifts.join(", ")}")[0][0]
    expect sets_named(day, exercise) == alone.sets
  }
}
