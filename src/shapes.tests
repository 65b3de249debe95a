import ./helpers { shape }

fn likeness_of(template: Str, session: Str) -> Int? { likeness(shape(template), shape(session)) }

test "a template is placed around extra sets and exercises" {
  expect place(shape("sq:555 bp:55"), shape("sq:1555 row:8 bp:555"))
    == [Placement { slot: 0, first_set: 1 }, Placement { slot: 2, first_set: 0 }]
}

test "a session that lacks a set, or has another order, doesn't fit" {
  expect place(shape("sq:555 bp:55"), shape(each("sq:555", "sq:55 bp:555", "bp:55 sq:555"))) is none
}

test "a shape is just like itself" (session: Shape) {
  expect likeness(session, session) == set_count(session)
}

test "three in five of a session's sets have to be the template's" {
  expect likeness_of("sq:555", "sq:555 curl:88") == 3
  expect likeness_of("sq:555", "sq:555 curl:888") is none
  expect likeness_of("", "sq:5") is none
}

test "an accessory's reps may change, but not the main lift's scheme" {
  expect likeness_of("sq:555 bp:555 row:888", "sq:555 bp:555 row:999") == 6
  expect likeness_of("sq:555 bp:555 row:888", "sq:558 bp:555 row:888") == 8
  expect likeness_of("sq:555 bp:555 row:888", "sq:333 bp:555 row:888") is none
}
