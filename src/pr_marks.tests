// Which sets a PR marks, and what the report says of it.
import server/scenarios { CommandResult, run_command }
import ./commands { converted, expect_conversion, exported_sets, with_notebook }
import ./dialect { Dialect }
import ./helpers { days_of, records_in }
import ./notebooks { Topic, read_notebook }

// No set is a record by its own merit after this lift.
fn after_best(lines: Str) -> Text { "3/1/19 squat 900x20\n3/4/19\nsquat {lines}" }

fn marks_in(lines: Str) -> Text { records_in(after_best(lines)) }

fn topics_in(lines: Str) -> Set<Topic> {
  Set.of(read_notebook(after_best(lines), Dialect {}).findings.map(found => found.topic))
}

test "a PR marks the last set of its group and no other" {
  remark = each(" PR", ", new pr", " (a New PR!)", " - PR -", " all PR", ", both new PR", " PR PR")
  line = "275x5, 315 2x5{remark}, 225x8"
  expect marks_in(line) == "..R."
  expect topics_in(line) == Set.of([Topic.marked_record])
}

test "no gear but help stands in the way of a PR" {
  gear = each("bands", "chains", "2 board", "suit", "belt", "paused", "no slingshot", "warmup")
  expect marks_in(each("405x1 w/ {gear} PR", "405x1 new PR, w/ {gear}")) == "R"
}

test "a PR on a lift that was missed or helped is only a comment" {
  line = each(
    "405x0 PR",
    "405x1 missed PR",
    "405x1 new PR, missed",
    "405x5 got 3 PR",
    "405x5+ got 3, PR",
    "405 3x5 PR, last one missed",
    "405 3x5, last set helped, PR",
    "405x1 spotted new PR",
    "405x1 slingshot PR",
    "405x1 PR w/ reverse bands",
    "405x1 PR, 385x1 both with slingshot",
    "315x1, missed 405x1 PR",
    "assisted:\n405x1 PR",
  )
  expect not marks_in(line).has('R')
  expect topics_in(line).has(:detail(:comment)) and not topics_in(line).has(:marked_record)
}

test "words that aren't understood undo a PR, wherever they come from" {
  line = each(
    "405x1 PR?",
    "405x1 no new PR",
    "405x1 new belt PR",
    "405x1 PR, almost",
    "405x1 w/ Joe, new PR",
    "405x1 PR, 315x5 all w/ Joe",
    "w/ Joe:\n405x1 PR",
  )
  expect not marks_in(line).has('R')
  expect topics_in(line).has(:detail(:comment)) and not topics_in(line).has(:marked_record)
}

test "a PR before a group is a comment" {
  line = each("PR 405x1", "(PR):\n405x1", "365x3, PR 405x1", "365x3\nPR 405x1")
  expect not marks_in(line).has('R')
  expect topics_in(line) == Set.of([Topic.detail(:comment)])
}

test "an alias may stand for a PR" {
  expect marks_in("365x3\nalias best = new PR\n405x1 best") == ".R"
}

test "a marked set that doesn't count blocks no later record" {
  days = days_of("3/4/19 squat 405x1 chains PR\n3/8/19 squat 385x1")
  expect days.map(day => day[0].sets[0].is_record) == [true, true]
}

test "a PR that's set off in front of a group isn't given to the one before" {
  gap = each(", (PR)", "; PR -", ", top set (PR)", ", (PR) top set", " then PR,", ", then PR\n")
  expect marks_in("365x3{gap} 405x1") == ".."
  expect topics_in("365x3{gap} 405x1") == Set.of([Topic.detail(:comment)])
}

test "a PR that's closer to the group before it stays there" {
  gap = each(" (PR)", " - new PR -", ", PR!", ", (PR).", ", new PR then", ", PR, back off -")
  expect marks_in("405x1{gap} 315x5") == "R."
}

table Gap | written: Str | without_lead_in: Str {
  pr      | " PR"        | " PR"
  lead_in | " up to"     | ""
  comma   | ","          | ","
  stop    | ";"          | ";"
  dash    | " -"         | " -"
  then    | " then"      | " then"
}

// Returns none if the line is refused, or has words that aren't understood.
fn clear_marks_in(line: Str) -> Text? {
  topics = topics_in(line) catch _ { return none }
  if topics.has(:detail(:unknown)) { none } else { marks_in(line) }
}

test "a lead-in never moves a PR" {
  var gaps: List<List<Gap>> = [[]]
  for _ in 0..5 {
    gaps = gaps.flat_map(gap => Gap.all.map(next => gap + [next]))
  }

  for gap in gaps.filter(each => each.has(:pr) and each.has(:lead_in)) {
    led_in = clear_marks_in("365x3{gap.map(each => each.written).join("")} 405x1") else continue
    expect led_in == marks_in("365x3{gap.map(each => each.without_lead_in).join("")} 405x1")
  }

  expect clear_marks_in("340x8 (amrap) PR! 225x10") is none
}

test "a set that's marked PR is a record, whatever came before and whatever its gear"
    with scenarios {
  notebook = """
    3/4/19
    squat 405x1 belt
    3/11/19
    squat 385x1 beltless PR
    3/18/19
    squat 365x1 w/ chains, new PR!
    """
  printed = """
    Converted 3 sets in 3 sessions, with weights in kg.

    Templates
      1. squat 1x1 (3 sessions, 2019-03-04 to 2019-03-18)

    Exercises
      squat: 3 sets

    Records marked PR
      line 4 (2019-03-11): squat 385x1 beltless PR
      line 6 (2019-03-18): squat 365x1 w/ chains, new PR!

    Not recorded: Chains (these sets don't count for records)
      line 6 (2019-03-18): squat 365x1 w/ chains, new PR!

    Not recorded: Belts, wraps, sleeves and straps
      line 2 (2019-03-04): squat 405x1 belt
      line 4 (2019-03-11): squat 385x1 beltless PR

    """
  expect_conversion(notebook, printed, [
    "squat: 405x1 record",
    "squat: 385x1 record",
    "squat: 365x1 record",
  ])
  with_notebook(notebook, () => {
    expect converted("").sessions.map(day => day.exercises[0].sets[0].counts_for_records)
      == [true, true, false]
  })
}

test "a PR marks the last set of its group, even a warmup" with scenarios {
  notebook = """
    3/4/19
    squat 315x8 (pr), 405x1
    bench 225 3x5 PR, easy
    dl 435x3 PR, 455x1 New PR
    """
  printed = """
    Converted 7 sets in 1 session, with weights in kg.

    Templates
      1. squat 1x1, bench press 3x5, deadlift 3/1 (once, on 2019-03-04)

    Exercises
      bench press: 3 sets
      deadlift: 2 sets
      squat: 2 sets

    Records marked PR
      line 2 (2019-03-04): squat 315x8 (pr), 405x1
      line 3 (2019-03-04): bench 225 3x5 PR, easy
      line 4 (2019-03-04): dl 435x3 PR, 455x1 New PR

    Not recorded: Comments
      line 3 (2019-03-04): bench 225 3x5 PR, easy

    """
  expect_conversion(notebook, printed, [
    "squat: 315x8 warmup record, 405x1 record",
    "bench press: 225x5 record, 225x5, 225x5 record",
    "deadlift: 435x3 record, 455x1 record",
  ])
}

test "a PR before a group, or among words that aren't understood, marks nothing" with scenarios {
  notebook = """
    3/4/19
    squat 405x1 almost a PR
    bench 275x1 no PR
    deadlift PR 455x1
    press 165x1 PR
    """
  printed = """
    Converted 4 sets in 1 session, with weights in kg.

    Templates
      1. squat 1x1, bench press 1x1, deadlift 1x1, overhead press 1x1 (once, on 2019-03-04)

    Exercises
      bench press: 1 set
      deadlift: 1 set
      overhead press: 1 set
      squat: 1 set

    Records marked PR
      line 5 (2019-03-04): press 165x1 PR

    Not recorded: Comments
      line 2 (2019-03-04): squat 405x1 almost a PR
      line 3 (2019-03-04): bench 275x1 no PR
      line 4 (2019-03-04): deadlift PR 455x1

    Not recorded: Words that weren't understood (these sets don't count for records)
      line 2 (2019-03-04): squat 405x1 almost a PR
      line 3 (2019-03-04): bench 275x1 no PR

    """
  expect_conversion(notebook, printed, [
    "squat: 405x1",
    "bench press: 275x1",
    "deadlift: 455x1 record",
    "overhead press: 165x1 record",
  ])
}

test "lines that are marked PR are listed in the notebook's order" with scenarios {
  notebook = """
    3/11/19
    bench 160x1 shirt PR
    3/4/19
    bench 140x1
    130x1 paused PR
    """
  printed = """
    Converted 3 sets in 2 sessions, with weights in lb.

    Templates
      1. bench press 2x1 (once, on 2019-03-04)
      2. bench press 1x1 (once, on 2019-03-11)

    Exercises
      bench press: 3 sets

    Records marked PR
      line 2 (2019-03-11): bench 160x1 shirt PR
      line 5 (2019-03-04): 130x1 paused PR

    Not recorded: Suits and shirts (these sets don't count for records)
      line 2 (2019-03-11): bench 160x1 shirt PR

    Not recorded: Pauses and technique
      line 5 (2019-03-04): 130x1 paused PR

    """
  with_notebook(notebook, () => {
    expect run_command("log --out app.json --from kg --to lb")
      == CommandResult { exit_code: 0, stdout: printed }
    expect converted("--to lb").sessions.map(day => exported_sets(day.exercises[0]))
      == ["bench press: 140x1 record, 130x1 record", "bench press: 160x1 record"]
  })
}
