// These tests run the real main on a simulated machine.
import server/scenarios {
  CommandResult, check_all_or_nothing, check_concurrent, read_file, run_command, start_command,
}
import ./commands { converted, expect_conversion, expect_refusal, first_sets, with_notebook }
import ./model { expect_truth }
import ./model_notebooks { Day, diary_of }

const example = "3/4/19\nsquat 315 for three sets of five, last one missed\n"

test "the spec's example" with scenarios {
  with_notebook(example, () => {
    sets = first_sets("")
    expect sets.all(set => set.weight == 142.88)
    expect sets.map(set => (set.reps, set.outcome, set.is_record))
      == [(5, :completed, true), (5, :completed, false), (4, :missed, false)]
  })
}

test "each option reaches the file" with scenarios {
  with_notebook("3/4/19 sq 100x3x2, last one missed", () => {
    expect first_sets("").map(set => set.reps) == [3, 2]
    expect first_sets("--last-one set").map(set => set.reps) == [3, 0]
    expect first_sets("--triple sets-reps").map(set => set.reps) == [2, 2, 1]
    expect first_sets("--to lb")[0].weight == 100
    expect first_sets("--from kg --to lb")[0].weight == 220.46
  })
}

test "the command says what was done, whatever its options" (
  days: List<Day>,
  dialect: Dialect,
  unit: Unit,
) with scenarios {
  diary = diary_of(days, dialect)
  units = "--from {dialect.unit.name} --to {unit.name}"
  triple = dialect.triple.name.replace("_", "-")
  with_notebook(diary.lines.join("\r\n"), () => {
    ran = run_command(
      "log -o app.json {units} --last-one {dialect.last_one.name} --triple {triple}"
    )
    expect ran.exit_code == 0 and ran.stderr == ""
    expect_truth(diary, unit, read_file("app.json") else panic("the file is there"), ran.stdout)
  })
}

test "an unreadable line is shown, and nothing is written" with scenarios {
  with_notebook("sq 315x5\n3/4/19\nsq 315x5", () => {
    expect run_command("log -o app.json") == CommandResult {
      exit_code: 1,
      stderr: "line 1: sq 315x5\n  these sets have no date above them\n"
        + "liftlog: nothing was written. Mend the lines above, and run it again\n",
    }

    expect read_file("app.json") == "old"
  })
}

test "files that can't be used" with scenarios {
  with_notebook(example, () => {
    expect run_command("log -o ./log")
      == CommandResult { exit_code: 2, stderr: "liftlog: --out is the notebook itself\n" }
    expect read_file("log") == example
    expect run_command("x -o app.json")
      == CommandResult { exit_code: 2, stderr: "liftlog: \"x\": no such file or folder\n" }
    expect run_command("log -o nowhere/app.json").exit_code == 3
  })
}

test "whatever fails, the app's file is the old one or the new one" with scenarios {
  with_notebook(example, () => check_all_or_nothing("log -o app.json"))
}

test "two commands at once act as if one ran after the other" with scenarios {
  with_notebook(example, () => check_concurrent("log -o app.json", "log -o app.json --to lb"))
}

test "a reader that goes away ends the tool with 141" with scenarios {
  with_notebook(example, () => {
    process = start_command("log -o app.json")
    process.close_output()
    expect process.wait_for_exit(1m) == 141
  })
}

test "a slingshot single leaves the best raw one a record" with scenarios {
  printed = """
    Converted 4 sets in 1 session, with weights in kg.

    Templates
      1. bench press 2x1 (once, on 2019-03-04)

    Exercises
      bench press: 4 sets

    Not recorded: Slingshot (these sets don't count for records)
      line 2 (2019-03-04): bench 135x5, 275x3, 315x1, 405x1 slingshot

    """
  expect_conversion("3/4/19\nbench 135x5, 275x3, 315x1, 405x1 slingshot\n", printed, [
    "bench press: 135x5 warmup, 275x3 warmup, 315x1 record, 405x1 assisted",
  ])
}

test "a routine's name that already means something else is refused" with scenarios {
  notebook = "routine Monday = squat 3x5\n3/4/19\nsquat 315 3x5\nend routines\n"
  with_notebook("{notebook}routine monday = squat 5x5\n", () => {
    refused = run_command("log --out app.json")
    expect refused.exit_code == 1 and refused.stdout == ""
    expect refused.stderr.starts_with("line 5: routine monday = squat 5x5\n  a different routine")
  })
}

test "a routine with a weight or a misplaced plus is refused" with scenarios {
  scheme = each("315 3x5", "5+/3/1")
  expect_refusal("squat 315 3x5\nroutine Monday = squat {scheme}", 3, "expected 'routine NAME =")
}

test "a routine applies below its line, and can be ended and resumed" with scenarios {
  notebook = """
    3/4/19
    routine Fives = squat 3x5+, row 2x10
    squat 275x5,5,9
    row 135 2x10
    3/6/19
    squat 280x5,5,8
    row 135 2x10
    3/8/19
    squat 285 3x5
    end routines
    3/11/19
    squat 290x5,5,9
    row 135 2x10
    routine Fives = squat 3x5+, row 2x10
    3/13/19
    squat 295x5,5,6
    row 135 2x10
    """
  printed = """
    Converted 23 sets in 5 sessions, with weights in kg.

    Templates
      1. squat 5/5/9, row 2x10 (2 sessions, 2019-03-04 to 2019-03-11)
      2. Fives (2 sessions, 2019-03-06 to 2019-03-13)
      3. squat 3x5 (once, on 2019-03-08)

    Exercises
      row: 8 sets
      squat: 15 sets

    """
  expect_conversion(notebook, printed, [
    "squat: 275x5 record, 275x5, 275x9 record",
    "row: 135x10 record, 135x10",
    "squat: 280x5 record, 280x5, 280x8 record",
    "row: 135x10, 135x10",
    "squat: 285x5 record, 285x5, 285x5",
    "squat: 290x5 record, 290x5, 290x9 record",
    "row: 135x10, 135x10",
    "squat: 295x5 record, 295x5, 295x6 record",
    "row: 135x10, 135x10",
  ])
}

test "each week of 5/3/1 is one template, with three working sets" with scenarios {
  notebook = """
    routine 5/3/1 Squat, week 1 = sq 5/5/5+
    routine 5/3/1 Squat, week 2 = squat 3/3/3+
    routine 5/3/1 Squat, week 3 = squat 5/3/1+
    3/4/19
    squat 160x5, 200x5, 240x3, 260x5, 300x5, 340x8
    3/11/19
    squat 160x5, 200x5, 240x3, 280x3, 320x3, 360x6
    leg curl 90 5x10
    3/18/19
    squat 160x5, 200x5, 240x3, 300x5, 340x3, 380x2
    4/1/19
    squat 165x5, 205x5, 245x3, 265x5, 310x5, 350x5
    """
  printed = """
    Converted 29 sets in 4 sessions, with weights in kg.

    Templates
      1. 5/3/1 Squat, week 1 (2 sessions, 2019-03-04 to 2019-04-01)
      2. 5/3/1 Squat, week 2 (once, on 2019-03-11)
      3. 5/3/1 Squat, week 3 (once, on 2019-03-18)

    Exercises
      leg curl: 5 sets
      squat: 24 sets

    """
  expect_conversion(notebook, printed, [
    "squat: 160x5 warmup, 200x5 warmup, 240x3 warmup, 260x5, 300x5, 340x8 record",
    "squat: 160x5 warmup, 200x5 warmup, 240x3 warmup, 280x3, 320x3, 360x6 record",
    "leg curl: 90x10 record, 90x10, 90x10, 90x10, 90x10",
    "squat: 160x5 warmup, 200x5 warmup, 240x3 warmup, 300x5, 340x3, 380x2 record",
    "squat: 165x5 warmup, 205x5 warmup, 245x3 warmup, 265x5, 310x5, 350x5",
  ])
  with_notebook(notebook, () => {
    [first, second, third, fourth] =
      converted("").sessions.map(session => session.deviations) else panic("there are four")
    expect (first + third + fourth).is_empty()
    expect second.map(found => (found.kind, found.exercise_number)) == [(:extra_exercise, 2)]
  })
}

test "the fitting routine with the most sets is joined, and unused ones are named" with scenarios {
  notebook = """
    alias prow = pendlay row
    routine Heavy = squat 1x5, bench 1x5
    routine Volume = squat 5x5, bench 5x5, prow 3x10
    routine Also heavy = sq 1x5, bp 1x5
    routine Pull = dl 1x5
    3/4/19
    squat 315 5x5
    bench 205 5x5
    prow 155 4x8
    3/8/19
    squat 135x5, 185x5, 225x5, 275x5, 365x5
    bench 205 5x5
    prow 155 3x10
    """
  printed = """
    Converted 27 sets in 2 sessions, with weights in kg.

    Templates
      1. Volume (once, on 2019-03-04)
      2. Heavy (once, on 2019-03-08)

    Routines that no session joined
      Also heavy
      Pull

    Exercises
      bench press: 10 sets
      pendlay row: 7 sets
      squat: 10 sets

    """
  expect_conversion(notebook, printed, [
    "squat: 315x5 record, 315x5, 315x5, 315x5, 315x5",
    "bench press: 205x5 record, 205x5, 205x5, 205x5, 205x5",
    "pendlay row: 155x8 record, 155x8, 155x8, 155x8",
    "squat: 135x5 warmup, 185x5 warmup, 225x5 warmup, 275x5 warmup, 365x5 record",
    "bench press: 205x5, 205x5, 205x5, 205x5, 205x5",
    "pendlay row: 155x10 record, 155x10, 155x10",
  ])
}

test "a missed plus set fits a routine, but a back-off or a marked warmup doesn't" with scenarios {
  notebook = """
    routine Threes = squat 3/3/3+
    routine Fives = squat 5/5/5+
    routine Ones = squat 5/3/1+
    3/4/19
    squat 300x5, 340x3, 380x3, 200x10
    3/11/19
    squat 260x5 warmup, 300x5, 340x8
    3/18/19
    squat 305x5, 345x3, 385x1 missed
    """
  printed = """
    Converted 10 sets in 3 sessions, with weights in kg.

    Templates
      1. Ones (2 sessions, 2019-03-04 to 2019-03-18)
      2. squat 1x8 (once, on 2019-03-11)

    Routines that no session joined
      Threes
      Fives

    Exercises
      squat: 10 sets

    """
  expect_conversion(notebook, printed, [
    "squat: 300x5, 340x3, 380x3 record, 200x10 record",
    "squat: 260x5 warmup, 300x5 warmup, 340x8 record",
    "squat: 305x5, 345x3, 385x0 missed",
  ])
}

test "lines that are close to the refused ones are read" with scenarios {
  notebook = """
    3/4/19
    squat 385x1, missed 405x1
    bench 315x1 spotted, 335x1 spotted
    dl 455x1 was easy, 475x1
    row 185x5,5,4 RPE 8
    press 135x1, missed last set 145 2x2
    curl 30x10,10,25x12
    """
  printed = """
    Converted 15 sets in 1 session, with weights in kg.

    Templates
      1. squat 2x1, bench press 2x1, deadlift 2x1, row 5/5/4, overhead press 1/2/2, curl 10/10/12 (once, on 2019-03-04)

    Exercises
      bench press: 2 sets
      curl: 3 sets
      deadlift: 2 sets
      overhead press: 3 sets
      row: 3 sets
      squat: 2 sets

    Assumed: no rep of a missed set was completed
      line 6 (2019-03-04): press 135x1, missed last set 145 2x2

    Not recorded: Effort ratings
      line 5 (2019-03-04): row 185x5,5,4 RPE 8

    Not recorded: Comments
      line 4 (2019-03-04): dl 455x1 was easy, 475x1

    """
  expect_conversion(notebook, printed, [
    "squat: 385x1 record, 405x0 missed",
    "bench press: 315x1 assisted, 335x1 assisted",
    "deadlift: 455x1 record, 475x1 record",
    "row: 185x5 record, 185x5, 185x4",
    "overhead press: 135x1 record, 145x2 record, 145x0 missed",
    "curl: 30x10 record, 30x10, 25x12 record",
  ])
}

test "saying that he warmed up leaves his work as work" with scenarios {
  notebook = """
    3/4/19
    squat warmups, then 315 3x5
    bench 225 3x5 + warmups
    dl 405x5, no warmup
    press 95x5, 125x1 warmup, then 135 3x5
    """
  printed = """
    Converted 12 sets in 1 session, with weights in kg.

    Templates
      1. squat 3x5, bench press 3x5, deadlift 1x5, overhead press 3x5 (once, on 2019-03-04)

    Exercises
      bench press: 3 sets
      deadlift: 1 set
      overhead press: 5 sets
      squat: 3 sets

    Not recorded: Comments
      line 2 (2019-03-04): squat warmups, then 315 3x5
      line 3 (2019-03-04): bench 225 3x5 + warmups
      line 4 (2019-03-04): dl 405x5, no warmup

    """
  expect_conversion(notebook, printed, [
    "squat: 315x5 record, 315x5, 315x5",
    "bench press: 225x5 record, 225x5, 225x5",
    "deadlift: 405x5 record",
    "overhead press: 95x5 warmup, 125x1 warmup, 135x5 record, 135x5, 135x5",
  ])
}

test "a week with dates in three forms, a title and notes" with scenarios {
  notebook = """
    # book one
    Mon 3/4/19
    squat 135x5, 315 for three sets of five, last one missed
    3/6 cold garage
    dl 3x5 @ 365
    note: back is sore
    March 8, 2019
    sq 320x5x3
    """
  printed = """
    Converted 10 sets in 3 sessions, with weights in kg.

    Templates
      1. squat 3x5 (2 sessions, 2019-03-04 to 2019-03-08)
      2. deadlift 3x5 (once, on 2019-03-06)

    Exercises
      deadlift: 3 sets
      squat: 7 sets

    Assumed: only the last rep was missed
      line 3 (2019-03-04): squat 135x5, 315 for three sets of five, last one missed

    Not recorded: Notes and titles
      line 1: # book one
      line 4 (2019-03-06): 3/6 cold garage
      line 6 (2019-03-06): note: back is sore

    """
  expect_conversion(notebook, printed, [
    "squat: 135x5 warmup, 315x5 record, 315x5, 315x4 missed",
    "deadlift: 365x5 record, 365x5, 365x5",
    "squat: 320x5 record, 320x5, 320x5",
  ])
}

test "the options for 'last one' and for triples reach the report" with scenarios {
  notebook = """
    3/4/19
    squat 315x3x5, last one missed
    bench 225x2x8
    """
  printed = """
    Converted 5 sets in 1 session, with weights in kg.

    Templates
      1. squat 3x5, bench press 2x8 (once, on 2019-03-04)

    Exercises
      bench press: 2 sets
      squat: 3 sets

    Assumed: no rep of a missed set was completed
      line 2 (2019-03-04): squat 315x3x5, last one missed

    """
  with_notebook(notebook, () => {
    expect run_command("log --out app.json --last-one set --triple sets-reps")
      == CommandResult { exit_code: 0, stdout: printed }
  })
}

test "an alias, a change of unit and bodyweight lifts aren't reported" with scenarios {
  notebook = """
    alias ng = missed
    3/4/19
    squat 225x5
    units kg
    145x1, 150x1 ng
    pullups 3x8
    dips bw+10x5
    """
  printed = """
    Converted 7 sets in 1 session, with weights in kg.

    Templates
      1. squat 2x1, pull up 3x8, dip 1x5 (once, on 2019-03-04)

    Exercises
      dip: 1 set
      pull up: 3 sets
      squat: 3 sets

    """
  expect_conversion(notebook, printed, [
    "squat: 225x5 warmup, 319.67x1 record, 330.69x0 missed",
    "pull up: 0x8 record, 0x8, 0x8",
    "dip: 22.05x5 record",
  ])
}

test "sessions share a template despite their accessories, and warmups alone get their own"
    with scenarios {
  notebook = """
    3/4/19
    squat 315 3x5
    curl 65 2x10
    3/6/19
    squat 320 3x5
    dips 2x8
    3/6/19
    bench 95x5 warmup
    3/8/19
    squat 345 3x3
    """
  printed = """
    Converted 14 sets in 4 sessions, with weights in kg.

    Templates
      1. squat 3x5 (2 sessions, 2019-03-04 to 2019-03-06)
      2. warmups only (once, on 2019-03-06)
      3. squat 3x3 (once, on 2019-03-08)

    Exercises
      bench press: 1 set
      curl: 2 sets
      dip: 2 sets
      squat: 9 sets

    """
  expect_conversion(notebook, printed, [
    "squat: 315x5 record, 315x5, 315x5",
    "curl: 65x10 record, 65x10",
    "squat: 320x5 record, 320x5, 320x5",
    "dip: 0x8 record, 0x8",
    "bench press: 95x5 warmup",
    "squat: 345x3 record, 345x3, 345x3",
  ])
}

test "a heading's warmup goes to its first group, unless 'then' comes first" with scenarios {
  notebook = """
    3/4/19
    bench warmup:
    215x1, 225x5
    squat warmup:
    then 315 3x5
    dl 365x3, top set (belt) 405x1 - new PR
    """
  printed = """
    Converted 7 sets in 1 session, with weights in kg.

    Templates
      1. bench press 1x5, squat 3x5, deadlift 3/1 (once, on 2019-03-04)

    Exercises
      bench press: 2 sets
      deadlift: 2 sets
      squat: 3 sets

    Records marked PR
      line 6 (2019-03-04): dl 365x3, top set (belt) 405x1 - new PR

    Not recorded: Belts, wraps, sleeves and straps
      line 6 (2019-03-04): dl 365x3, top set (belt) 405x1 - new PR

    Not recorded: Comments
      line 5 (2019-03-04): then 315 3x5
      line 6 (2019-03-04): dl 365x3, top set (belt) 405x1 - new PR

    """
  expect_conversion(notebook, printed, [
    "bench press: 215x1 warmup, 225x5 record",
    "squat: 315x5 record, 315x5, 315x5",
    "deadlift: 365x3 record, 405x1 record",
  ])
}

test "the notebook is left as it was if it's named as the output" with scenarios {
  notebook = "3/4/19\nsquat 315 3x5\n"
  with_notebook(notebook, () => {
    expect run_command("log --out log")
      == CommandResult { exit_code: 2, stderr: "liftlog: --out is the notebook itself\n" }
    expect read_file("log") == notebook
  })
}

test "each unreadable line is shown with its advice, and no file is made" with scenarios {
  complaints = """
    line 2: squat 315
      expected an exercise and its sets, as in 'squat 315x5', or a line that begins with 'note'
    line 3: 2/30/19
      expected a real date, such as 2019-03-04, 3/4/19 or March 4, 2019
    line 4: bench 225x5, next week 230x5
      was this lifted that day? Write 'squat 500x1 missed', or begin the line with 'note'
    liftlog: nothing was written. Mend the lines above, and run it again

    """
  with_notebook("3/4/19\nsquat 315\n2/30/19\nbench 225x5, next week 230x5\n", () => {
    expect run_command("log --out new.json") == CommandResult { exit_code: 1, stderr: complaints }
    expect read_file("new.json") is none
  })
}
