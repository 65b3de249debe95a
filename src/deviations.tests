import ./helpers { days_of, shape }
import ./history { shape_of }
import ./shapes { place }

fn deviations_from(template: Str, lines: Str) -> List<Deviation> {
  days = days_of("3/4/19\n{lines}")
  placements = place(shape(template), shape_of(days[0])) else panic("the template fits")
  deviations_of(days[0], shape(template), placements)
}

test "warmups and weights aren't deviations" {
  expect deviations_from("squat:555", "row 95x9 wu\nsq 135x5, 305x5, 315 2x5").is_empty()
}

test "a missed rep is one" {
  expect deviations_from("squat:555", "sq 135x5, 315 3x5, last one missed") == [
    Deviation {
      kind: :different_reps,
      exercise_number: 1,
      working_set: 3,
      template_reps: 5,
      reps: 4,
    },
  ]
}

test "extra work is numbered by its place in the session" {
  expect deviations_from("squat:55", "row 95x9 wu\ncurl 45x9\nsq 335x1, 315 2x5, 225x9") == [
    Deviation { kind: :extra_exercise, exercise_number: 2 },
    Deviation { kind: :extra_set, exercise_number: 3, working_set: 1, reps: 1 },
    Deviation { kind: :extra_set, exercise_number: 3, working_set: 4, reps: 9 },
  ]
}

test "a plus set is only one if it falls short" {
  template = [Slot { exercise: "squat", reps: [5, 5], last_set_plus: true }]
  for (sets, deviating) in [
    ("315x5,9", 0),
    ("315x9,5", 1),
    ("315x5, 315x5+ got 4", 2),
    ("315x5,9,9", 3),
  ] {
    day = days_of("3/4/19 sq {sets}")[0]
    found = deviations_of(day, template, [Placement { slot: 0, first_set: 0 }])
    expect found.size <= 1 and (found.first()?.working_set else 0) == deviating
  }
}
