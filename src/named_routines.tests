import server/scenarios { run_command }
import ./commands { expect_conversion, expect_refusal, with_notebook }
import ./dialect { Dialect }
import ./notebooks { Notebook, read_notebook }

fn notebook_of(text: Str) -> Notebook {
  read_notebook(text, Dialect {}) catch e { fail e.lines[0].problem }
}

fn slots_of(exercises: Str) -> Shape {
  notebook_of("alias fs = front squat\nroutine A = {exercises}").routines[0].slots()
}

test "a name is kept as it's written, trimmed" {
  notebook = notebook_of("alias week = row\n\u{a0}ROUTINE \t5/3/1 Sq,  week №1\u{a0}= sq 3x5")
  expect notebook.routines[0].name == "5/3/1 Sq,  week №1"
}

test "exercises are named as in the entries, and each has a scheme" {
  expect slots_of("FS 5/3/1+, leg curls 2 × 10, 2-board press: 1x3+, trap bar dl 5/4") == [
    Slot { exercise: "front squat", reps: [5, 3, 1], last_set_plus: true },
    Slot { exercise: "leg curl", reps: [10, 10] },
    Slot { exercise: "2 board press", reps: [3], last_set_plus: true },
    Slot { exercise: "trap bar deadlift", reps: [5, 4] },
  ]
  expect slots_of("squat high bar 3x5")[0].exercise == "squat high bar"
}

test "a routine needs a name, an equals sign and exercises" {
  line = each("routine", "routine = sq 3x5", "routine A sq 3x5", "routine A =", "routine A = sq")
  expect notebook_of(line) fails :bad_routine
}

test "an exercise is a name and a scheme, and nothing else" {
  weights: List<Text> = ["sq 315 3x5", "sq 3x5 @ 315", "sq 3x5x315", "sq 20kg x5", "sq 20x5/5/5"]
  other_loads: List<Text> = ["sq bar 3x5", "dips bw 8/8/8", "dips 3x8+25"]
  pluses: List<Text> = ["sq 5+/3/1", "sq 5/3+/1", "sq 3+x5", "sq 3x5++", "sq + 3x5"]
  gaps: List<Text> = ["3x5", "sq 5", "sq 5+", "sq 5/", "sq /5/5", "sq 3x5,", "sq 3x5 bp 3x5"]
  remarks: List<Text> = ["sq w/ chains 8x3", "sq 3x5 belt", "sq warmup 1x5", "sq top set 1x5"]
  for exercises in weights + other_loads + pluses + gaps + remarks {
    expect slots_of(exercises) fails :bad_routine
  }
}

test "a scheme has from 1 to 20 sets of from 1 to 1,000 reps" {
  for scheme in ["20x1000", "1{"/1".repeat(19)}"] {
    expect slots_of("sq {scheme}")[0].reps.size == 20
  }

  for scheme in ["0x5", "21x5", "315x5", "3x0", "3x1001", "5/0", "1001/5", "1{"/1".repeat(20)}"] {
    expect slots_of("sq {scheme}") fails :bad_scheme
  }
}

test "a name keeps its meaning, whatever its case, even after it's ended" {
  other = each("sq 5x5", "sq 3x5+", "sq 5/5/5", "bp 3x5", "sq 3x5, bp 3x5")
  between = each("", "end routines")
  expect notebook_of("routine Été = sq 3x5\n{between}\nroutine éTÉ = {other}") fails :name_taken
}

test "a routine applies to the sessions that begin below it, until it's ended" {
  text = """
    3/1/19 sq 315x5
    routine A = sq 3x5
    315x5
    3/2/19 sq 315x5
    routine B = bp 3x5
    routine a = squats 3x5
    3/3/19
    End Routines
    sq 315x5
    3/5/19 sq 315x5
    routine b = bench 3x5
    3/4/19 sq 315x5
    routine A = sq 3x5
    3/6/19 sq 315x5
    """
  notebook = notebook_of(text)
  applied = notebook.sessions.map(session => {
    session.routines.map(at => notebook.routines[at].name).join("")
  })

  expect applied == ["", "A", "AB", "B", "", "AB"]
  expect notebook.routines.size == 2 and notebook.findings.is_empty()
}

test "a routine's name that already means something else is refused" with scenarios {
  notebook = "routine Monday = squat 3x5\n3/4/19\nsquat 315 3x5\nend routines\n"
  with_notebook("{notebook}routine monday = squat 5x5\n", () => {
    refused = run_command("log --out app.json")
    expect refused.exit_code == 1 and refused.stdout == ""
    expect refused.stderr.starts_with("line 5: routine monday = squat 5x5\n  a different routine")
  })
}

test "a routine with a weight or a misplaced plus is refused" with scenarios {
  scheme = each("315 3x5", "5+/3/1")
  expect_refusal("squat 315 3x5\nroutine Monday = squat {scheme}", 3, "expected 'routine NAME =")
}

test "a routine applies below its line, and can be ended and resumed" with scenarios {
  notebook = """
    3/4/19
    routine Fives = squat 3x5+, row 2x10
    squat 275x5,5,9
    row 135 2x10
    3/6/19
    squat 280x5,5,8
    row 135 2x10
    3/8/19
    squat 285 3x5
    end routines
    3/11/19
    squat 290x5,5,9
    row 135 2x10
    routine Fives = squat 3x5+, row 2x10
    3/13/19
    squat 295x5,5,6
    row 135 2x10
    """
  printed = """
    Converted 23 sets in 5 sessions, with weights in kg.

    Templates
      1. squat 5/5/9, row 2x10 (2 sessions, 2019-03-04 to 2019-03-11)
      2. Fives (2 sessions, 2019-03-06 to 2019-03-13)
      3. squat 3x5 (once, on 2019-03-08)

    Exercises
      row: 8 sets
      squat: 15 sets

    """
  expect_conversion(notebook, printed, [
    "squat: 275x5 record, 275x5, 275x9 record",
    "row: 135x10 record, 135x10",
    "squat: 280x5 record, 280x5, 280x8 record",
    "row: 135x10, 135x10",
    "squat: 285x5 record, 285x5, 285x5",
    "squat: 290x5 record, 290x5, 290x9 record",
    "row: 135x10, 135x10",
    "squat: 295x5 record, 295x5, 295x6 record",
    "row: 135x10, 135x10",
  ])
}
