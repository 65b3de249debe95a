// These tests run the real main on a simulated machine.
import server/scenarios {
  CommandResult, check_all_or_nothing, check_concurrent, read_file, run_command, start_command,
}
import ./commands { expect_conversion, first_sets, with_notebook }
import ./model { expect_truth }
import ./model_notebooks { Day, diary_of }

const example = "3/4/19\nsquat 315 for three sets of five, last one missed\n"

test "the spec's example" with scenarios {
  with_notebook(example, () => {
    sets = first_sets("")
    expect sets.all(set => set.weight == 142.88)
    expect sets.map(set => (set.reps, set.outcome, set.is_record))
      == [(5, :completed, true), (5, :completed, false), (4, :missed, false)]
  })
}

test "each option reaches the file" with scenarios {
  with_notebook("3/4/19 sq 100x3x2, last one missed", () => {
    expect first_sets("").map(set => set.reps) == [3, 2]
    expect first_sets("--last-one set").map(set => set.reps) == [3, 0]
    expect first_sets("--triple sets-reps").map(set => set.reps) == [2, 2, 1]
    expect first_sets("--to lb")[0].weight == 100
    expect first_sets("--from kg --to lb")[0].weight == 220.46
  })
}

test "the options for 'last one' and for triples reach the report" with scenarios {
  notebook = """
    3/4/19
    squat 315x3x5, last one missed
    bench 225x2x8
    """
  printed = """
    Converted 5 sets in 1 session, with weights in kg.

    Templates
      1. squat 3x5, bench press 2x8 (once, on 2019-03-04)

    Exercises
      bench press: 2 sets
      squat: 3 sets

    Assumed: no rep of a missed set was completed
      line 2 (2019-03-04): squat 315x3x5, last one missed

    """
  with_notebook(notebook, () => {
    expect run_command("log --out app.json --last-one set --triple sets-reps")
      == CommandResult { exit_code: 0, stdout: printed }
  })
}

test "the command says what was done, whatever its options" (
  days: List<Day>,
  dialect: Dialect,
  unit: Unit,
) with scenarios {
  diary = diary_of(days, dialect)
  units = "--from {dialect.unit.name} --to {unit.name}"
  triple = dialect.triple.name.replace("_", "-")
  with_notebook(diary.lines.join("\r\n"), () => {
    ran = run_command(
      "log -o app.json {units} --last-one {dialect.last_one.name} --triple {triple}"
    )
    expect ran.exit_code == 0 and ran.stderr == ""
    expect_truth(diary, unit, read_file("app.json") else panic("the file is there"), ran.stdout)
  })
}

test "an unreadable line is shown, and nothing is written" with scenarios {
  with_notebook("sq 315x5\n3/4/19\nsq 315x5", () => {
    expect run_command("log -o app.json") == CommandResult {
      exit_code: 1,
      stderr: "line 1: sq 315x5\n  these sets have no date above them\n"
        + "liftlog: nothing was written. Mend the lines above, and run it again\n",
    }

    expect read_file("app.json") == "old"
  })
}

test "each unreadable line is shown with its advice, and no file is made" with scenarios {
  complaints = """
    line 2: squat 315
      expected an exercise and its sets, as in 'squat 315x5', or a line that begins with 'note'
    line 3: 2/30/19
      expected a real date, such as 2019-03-04, 3/4/19 or March 4, 2019
    line 4: bench 225x5, next week 230x5
      was this lifted that day? Write 'squat 500x1 missed', or begin the line with 'note'
    liftlog: nothing was written. Mend the lines above, and run it again

    """
  with_notebook("3/4/19\nsquat 315\n2/30/19\nbench 225x5, next week 230x5\n", () => {
    expect run_command("log --out new.json") == CommandResult { exit_code: 1, stderr: complaints }
    expect read_file("new.json") is none
  })
}

test "files that can't be used" with scenarios {
  with_notebook(example, () => {
    expect run_command("log -o ./log")
      == CommandResult { exit_code: 2, stderr: "liftlog: --out is the notebook itself\n" }
    expect read_file("log") == example
    expect run_command("x -o app.json")
      == CommandResult { exit_code: 2, stderr: "liftlog: \"x\": no such file or folder\n" }
    expect run_command("log -o nowhere/app.json").exit_code == 3
  })
}

test "the notebook is left as it was if it's named as the output" with scenarios {
  notebook = "3/4/19\nsquat 315 3x5\n"
  with_notebook(notebook, () => {
    expect run_command("log --out log")
      == CommandResult { exit_code: 2, stderr: "liftlog: --out is the notebook itself\n" }
    expect read_file("log") == notebook
  })
}

test "whatever fails, the app's file is the old one or the new one" with scenarios {
  with_notebook(example, () => check_all_or_nothing("log -o app.json"))
}

test "two commands at once act as if one ran after the other" with scenarios {
  with_notebook(example, () => check_concurrent("log -o app.json", "log -o app.json --to lb"))
}

test "a reader that goes away ends the tool with 141" with scenarios {
  with_notebook(example, () => {
    process = start_command("log -o app.json")
    process.close_output()
    expect process.wait_for_exit(1m) == 141
  })
}

test "lines that are close to the refused ones are read" with scenarios {
  notebook = """
    3/4/19
    squat 385x1, missed 405x1
    bench 315x1 spotted, 335x1 spotted
    dl 455x1 was easy, 475x1
    row 185x5,5,4 RPE 8
    press 135x1, missed last set 145 2x2
    curl 30x10,10,25x12
    """
  printed = """
    Converted 15 sets in 1 session, with weights in kg.

    Templates
      1. squat 2x1, bench press 2x1, deadlift 2x1, row 5/5/4, overhead press 1/2/2, curl 10/10/12 (once, on 2019-03-04)

    Exercises
      bench press: 2 sets
      curl: 3 sets
      deadlift: 2 sets
      overhead press: 3 sets
      row: 3 sets
      squat: 2 sets

    Assumed: no rep of a missed set was completed
      line 6 (2019-03-04): press 135x1, missed last set 145 2x2

    Not recorded: Effort ratings
      line 5 (2019-03-04): row 185x5,5,4 RPE 8

    Not recorded: Comments
      line 4 (2019-03-04): dl 455x1 was easy, 475x1

    """
  expect_conversion(notebook, printed, [
    "squat: 385x1 record, 405x0 missed",
    "bench press: 315x1 assisted, 335x1 assisted",
    "deadlift: 455x1 record, 475x1 record",
    "row: 185x5 record, 185x5, 185x4",
    "overhead press: 135x1 record, 145x2 record, 145x0 missed",
    "curl: 30x10 record, 30x10, 25x12 record",
  ])
}

test "a week with dates in three forms, a title and notes" with scenarios {
  notebook = """
    # book one
    Mon 3/4/19
    squat 135x5, 315 for three sets of five, last one missed
    3/6 cold garage
    dl 3x5 @ 365
    note: back is sore
    March 8, 2019
    sq 320x5x3
    """
  printed = """
    Converted 10 sets in 3 sessions, with weights in kg.

    Templates
      1. squat 3x5 (2 sessions, 2019-03-04 to 2019-03-08)
      2. deadlift 3x5 (once, on 2019-03-06)

    Exercises
      deadlift: 3 sets
      squat: 7 sets

    Assumed: only the last rep was missed
      line 3 (2019-03-04): squat 135x5, 315 for three sets of five, last one missed

    Not recorded: Notes and titles
      line 1: # book one
      line 4 (2019-03-06): 3/6 cold garage
      line 6 (2019-03-06): note: back is sore

    """
  expect_conversion(notebook, printed, [
    "squat: 135x5 warmup, 315x5 record, 315x5, 315x4 missed",
    "deadlift: 365x5 record, 365x5, 365x5",
    "squat: 320x5 record, 320x5, 320x5",
  ])
}

test "an alias, a change of unit and bodyweight lifts aren't reported" with scenarios {
  notebook = """
    alias ng = missed
    3/4/19
    squat 225x5
    units kg
    145x1, 150x1 ng
    pullups 3x8
    dips bw+10x5
    """
  printed = """
    Converted 7 sets in 1 session, with weights in kg.

    Templates
      1. squat 2x1, pull up 3x8, dip 1x5 (once, on 2019-03-04)

    Exercises
      dip: 1 set
      pull up: 3 sets
      squat: 3 sets

    """
  expect_conversion(notebook, printed, [
    "squat: 225x5 warmup, 319.67x1 record, 330.69x0 missed",
    "pull up: 0x8 record, 0x8, 0x8",
    "dip: 22.05x5 record",
  ])
}
