import ./helpers { export_of }

test "the whole file for one missed set" {
  expect json.encode(export_of("3/4/19 squat 315x5 got 4"))
    == [
      `{"unit":"kg",`,
      `"templates":[{"id":1,"name":"squat 1x5","exercises":[{"exercise":"squat","reps":[5]}]}],`,
      `"sessions":[{"date":"2019-03-04","template":1,"exercises":[{"exercise":"squat","sets":[`,
      `{"weight":142.88,"written":{"amount":315.00,"unit":"lb"},"reps":4,"intended_reps":5,`,
      `"role":"working","outcome":"missed","counts_for_records":false,"is_record":false}]}],`,
      `"deviations":[{"kind":"different_reps","exercise_number":1,"working_set":1,`,
      `"template_reps":5,"reps":4}]}]}`,
    ].join("")
}

test "templates are named for their work, and numbered by first use" {
  export =
    export_of("3/4/19 sq 315 3x5\ndl 405x5,3,1\n3/5 bp 95x5 wu\n3/6 sq 320 3x5\ndl 415x5,3,1")
  expect export.templates.map(template => template.name).join("; ")
    == "squat 3x5, deadlift 5/3/1; warmups only"
  expect export.sessions.map(session => session.template) == [1, 2, 1]
}

test "a named template says which of its exercises end in a plus set" {
  export = export_of("routine Day \"A\" = sq 5/5+, row 1x8\n3/4/19 sq 315x5,9\nrow 135x8")
  expect json.encode(export).contains(
    `"templates":[{"id":1,"name":"Day \"A\"","exercises":[`
      + `{"exercise":"squat","reps":[5,5],"last_set_plus":true},{"exercise":"row","reps":[8]}]}]`
  )
}

test "a named template stays apart from a discovered one that's just like it" {
  export = export_of("3/6/19 sq 315 3x5\nroutine squat 3x5 = sq 3x5\n3/4/19 sq 315 3x5")
  expect export.sessions.map(session => session.template) == [1, 2]
}

test "sessions that join a routine have no say in how the others are grouped" {
  export = export_of("3/4/19 sq 315x5,5,8\nroutine A = sq 3x5\n3/5 sq 315 3x5\n3/6 sq 315 3x5")
  expect export.templates.map(template => template.name) == ["squat 5/5/8", "A"]
}
