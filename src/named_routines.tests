import ./dialect { Dialect }
import ./notebooks { Notebook, read_notebook }

fn notebook_of(text: Str) -> Notebook {
  read_notebook(text, Dialect {}) catch e { fail e.lines[0].problem }
}

fn slots_of(exercises: Str) -> Shape {
  notebook_of("alias fs = front squat\nroutine A = {exercises}").routines[0].slots()
}

test "a name is kept as it's written, trimmed" {
  notebook = notebook_of("alias week = row\n\u{a0}ROUTINE \t5/3/1 Sq,  week №1\u{a0}= sq 3x5")
  expect notebook.routines[0].name == "5/3/1 Sq,  week №1"
}

test "exercises are named as in the entries, and each has a scheme" {
  expect slots_of("FS 5/3/1+, leg curls 2 × 10, 2-board press: 1x3+, trap bar dl 5/4") == [
    Slot { exercise: "front squat", reps: [5, 3, 1], last_set_plus: true },
    Slot { exercise: "leg curl", reps: [10, 10] },
    Slot { exercise: "2 board press", reps: [3], last_set_plus: true },
    Slot { exercise: "trap bar deadlift", reps: [5, 4] },
  ]
  expect slots_of("squat high bar 3x5")[0].exercise == "squat high bar"
}

test "a routine needs a name, an equals sign and exercises" {
  line = each("routine", "routine = sq 3x5", "routine A sq 3x5", "routine A =", "routine A = sq")
  expect notebook_of(line) fails :bad_routine
}

test "an exercise is a name and a scheme, and nothing else" {
  weights: List<Text> = ["sq 315 3x5", "sq 3x5 @ 315", "sq 3x5x315", "sq 20kg x5", "sq 20x5/5/5"]
  other_loads: List<Text> = ["sq bar 3x5", "dips bw 8/8/8", "dips 3x8+25"]
  pluses: List<Text> = ["sq 5+/3/1", "sq 5/3+/1", "sq 3+x5", "sq 3x5++", "sq + 3x5"]
  gaps: List<Text> = ["3x5", "sq 5", "sq 5+", "sq 5/", "sq /5/5", "sq 3x5,", "sq 3x5 bp 3x5"]
  remarks: List<Text> = ["sq w/ chains 8x3", "sq 3x5 belt", "sq warmup 1x5", "sq top set 1x5"]
  for exercises in weights + other_loads + pluses + gaps + remarks {
    expect slots_of(exercises) fails :bad_routine
  }
}

test "a scheme has from 1 to 20 sets of from 1 to 1,000 reps" {
  for scheme in ["20x1000", "1{"/1".repeat(19)}"] {
    expect slots_of("sq {scheme}")[0].reps.size == 20
  }

  for scheme in ["0x5", "21x5", "315x5", "3x0", "3x1001", "5/0", "1001/5", "1{"/1".repeat(20)}"] {
    expect slots_of("sq {scheme}") fails :bad_scheme
  }
}

test "a name keeps its meaning, whatever its case, even after it's ended" {
  other = each("sq 5x5", "sq 3x5+", "sq 5/5/5", "bp 3x5", "sq 3x5, bp 3x5")
  between = each("", "end routines")
  expect notebook_of("routine Été = sq 3x5\n{between}\nroutine éTÉ = {other}") fails :name_taken
}

test "a routine applies to the sessions that begin below it, until it's ended" {
  text = """
    3/1/19 sq 315x5
    routine A = sq 3x5
    315x5
    3/2/19 sq 315x5
    routine B = bp 3x5
    routine a = squats 3x5
    3/3/19
    End Routines
    sq 315x5
    3/5/19 sq 315x5
    routine b = bench 3x5
    3/4/19 sq 315x5
    routine A = sq 3x5
    3/6/19 sq 315x5
    """
  notebook = notebook_of(text)
  applied = notebook.sessions.map(session => {
    session.routines.map(at => notebook.routines[at].name).join("")
  })

  expect applied == ["", "A", "AB", "B", "", "AB"]
  expect notebook.routines.size == 2 and notebook.findings.is_empty()
}
