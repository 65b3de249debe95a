import server/scenarios
import ./commands { expect_conversion }
import ./helpers { shape }

fn discover_all(sessions: [Shape]) -> Grouping {
  discover(sessions, List<Choice?>.filled(sessions.size, none))
}

// Returns each session's template, written as the sessions are.
fn templates_for(sessions: Str) -> Text {
  grouping = discover_all(sessions.split(',').map(session => shape(session)))
  grouping.memberships.map(member => written(grouping.templates[member.template].shape)).join(", ")
}

fn written(slots: [Slot]) -> Text {
  slots.map(slot => slot.exercise + ":" + slot.reps.map(reps => "{reps}").join("")).join(" ")
}

test "an odd day joins the template that it strays from, even if it came first" {
  expect templates_for("sq:555 curl:8, sq:558, dl:5, sq:555, dl:5, sq:555")
    == "sq:555, sq:555, dl:5, sq:555, dl:5, sq:555"

  // With both deviations, only half of the sets are the template's.
  expect templates_for("sq:558 curl:8, sq:555, sq:555") == "sq:558 curl:8, sq:555, sq:555"
}

test "another order or another scheme is another template" {
  sessions = "sq:555 bp:555, bp:555 sq:555, sq:333 bp:555"
  expect templates_for(sessions) == sessions
}

test "a day that was cut short gets a shorter template, and the full days keep theirs" {
  sessions = "sq:555 bp:55, sq:555, sq:555 bp:55"
  expect templates_for(sessions) == sessions
}

test "a shape is found even if it was never done on its own" {
  expect templates_for("sq:555 curl:88, sq:555 dip:88, sq:555 row:88") == "sq:555, sq:555, sq:555"
}

test "no sessions, and a session of nothing but warmups" {
  expect discover_all([]).templates.is_empty()
  expect templates_for(", sq:5") == ", sq:5"
}

table Piece | text: Str {
  fives     | "sq:555"
  short     | "sq:55"
  triples   | "sq:333"
  bench     | "bp:555"
  curl      | "curl:8"
}

test "equal sessions share a template, and none is spare" (days: List<List<Piece>>) {
  sessions = days.map(day => shape(day.map(piece => piece.text).join(" ")))
  grouping = discover_all(sessions)
  chosen = grouping.memberships.map(member => member.template)
  for at, session in sessions {
    expect chosen[at] == chosen[sessions.find(session) else panic("it's in the list")]
  }

  expect Set.of(chosen).size == grouping.templates.size
  expect Set.of(grouping.templates).size == grouping.templates.size
}

test "sessions share a template despite their accessories, and warmups alone get their own"
    with scenarios {
  notebook = """
    3/4/19
    squat 315 3x5
    curl 65 2x10
    3/6/19
    squat 320 3x5
    dips 2x8
    3/6/19
    bench 95x5 warmup
    3/8/19
    squat 345 3x3
    """
  printed = """
    Converted 14 sets in 4 sessions, with weights in kg.

    Templates
      1. squat 3x5 (2 sessions, 2019-03-04 to 2019-03-06)
      2. warmups only (once, on 2019-03-06)
      3. squat 3x3 (once, on 2019-03-08)

    Exercises
      bench press: 1 set
      curl: 2 sets
      dip: 2 sets
      squat: 9 sets

    """
  expect_conversion(notebook, printed, [
    "squat: 315x5 record, 315x5, 315x5",
    "curl: 65x10 record, 65x10",
    "squat: 320x5 record, 320x5, 320x5",
    "dip: 0x8 record, 0x8",
    "bench press: 95x5 warmup",
    "squat: 345x3 record, 345x3, 345x3",
  ])
}
