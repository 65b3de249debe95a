import ./helpers { days_of, routine }

test "records go by date and by exercise, and a warmup is never one" {
  days = days_of("3/8/19 sq 135x10\nbp 135x10\n3/4/19 sq 135x10, 315 2x5")
  expect days.map(day => day.map(done => done.sets.map(set => set.is_record)))
    == [[[false, true, false]], [[false], [true]]]
}

test "a routine has the intended reps of the working sets" {
  days = days_of("3/4/19 rows 95x9 warmup\nsq 135x8, 315 3x5, last one missed")
  expect routine_of(days[0]) == routine("squat:555")
}
