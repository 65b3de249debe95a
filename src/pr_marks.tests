// Which sets a PR marks, and what the report says of it.
import ./dialect { Dialect }
import ./helpers { days_of, records_in }
import ./notebooks { Topic, read_notebook }

// No set is a record by its own merit after this lift.
fn after_best(lines: Str) -> Text { "3/1/19 squat 900x20\n3/4/19\nsquat {lines}" }

fn marks_in(lines: Str) -> Text { records_in(after_best(lines)) }

fn topics_in(lines: Str) -> Set<Topic> {
  Set.of(read_notebook(after_best(lines), Dialect {}).findings.map(found => found.topic))
}

test "a PR marks the last set of its group and no other" {
  remark = each(" PR", ", new pr", " (a New PR!)", " - PR -", " all PR", ", both new PR", " PR PR")
  line = "275x5, 315 2x5{remark}, 225x8"
  expect marks_in(line) == "..R."
  expect topics_in(line) == Set.of([Topic.marked_record])
}

test "no gear but help stands in the way of a PR" {
  gear = each("bands", "chains", "2 board", "suit", "belt", "paused", "no slingshot", "warmup")
  expect marks_in(each("405x1 w/ {gear} PR", "405x1 new PR, w/ {gear}")) == "R"
}

test "a PR on a lift that was missed or helped is only a comment" {
  line = each(
    "405x0 PR",
    "405x1 missed PR",
    "405x1 new PR, missed",
    "405x5 got 3 PR",
    "405x5+ got 3, PR",
    "405 3x5 PR, last one missed",
    "405 3x5, last set helped, PR",
    "405x1 spotted new PR",
    "405x1 slingshot PR",
    "405x1 PR w/ reverse bands",
    "405x1 PR, 385x1 both with slingshot",
    "315x1, missed 405x1 PR",
    "assisted:\n405x1 PR",
  )
  expect not marks_in(line).has('R')
  expect topics_in(line).has(:detail(:comment)) and not topics_in(line).has(:marked_record)
}

test "words that aren't understood undo a PR, wherever they come from" {
  line = each(
    "405x1 PR?",
    "405x1 no new PR",
    "405x1 new belt PR",
    "405x1 PR, almost",
    "405x1 w/ Joe, new PR",
    "405x1 PR, 315x5 all w/ Joe",
    "w/ Joe:\n405x1 PR",
  )
  expect not marks_in(line).has('R')
  expect topics_in(line).has(:detail(:comment)) and not topics_in(line).has(:marked_record)
}

test "a PR before a group is a comment" {
  line = each("PR 405x1", "(PR):\n405x1", "365x3, PR 405x1", "365x3\nPR 405x1")
  expect not marks_in(line).has('R')
  expect topics_in(line) == Set.of([Topic.detail(:comment)])
}

test "an alias may stand for a PR" {
  expect marks_in("365x3\nalias best = new PR\n405x1 best") == ".R"
}

test "a marked set that doesn't count blocks no later record" {
  days = days_of("3/4/19 squat 405x1 chains PR\n3/8/19 squat 385x1")
  expect days.map(day => day[0].sets[0].is_record) == [true, true]
}

test "a PR that's set off in front of a group isn't given to the one before" {
  gap = each(", (PR)", "; PR -", ", top set (PR)", ", (PR) top set", " then PR,", ", then PR\n")
  expect marks_in("365x3{gap} 405x1") == ".."
  expect topics_in("365x3{gap} 405x1") == Set.of([Topic.detail(:comment)])
}

test "a PR that's closer to the group before it stays there" {
  gap = each(" (PR)", " - new PR -", ", PR!", ", (PR).", ", new PR then", ", PR, back off -")
  expect marks_in("405x1{gap} 315x5") == "R."
}

table Gap | written: Str | without_lead_in: Str {
  pr      | " PR"        | " PR"
  lead_in | " up to"     | ""
  comma   | ","          | ","
  stop    | ";"          | ";"
  dash    | " -"         | " -"
  then    | " then"      | " then"
}

// Returns none if the line is refused, or has words that aren't understood.
fn clear_marks_in(line: Str) -> Text? {
  topics = topics_in(line) catch _ { return none }
  if topics.has(:detail(:unknown)) { none } else { marks_in(line) }
}

test "a lead-in never moves a PR" {
  var gaps: List<List<Gap>> = [[]]
  for _ in 0..5 {
    gaps = gaps.flat_map(gap => Gap.all.map(next => gap + [next]))
  }

  for gap in gaps.filter(each => each.has(:pr) and each.has(:lead_in)) {
    led_in = clear_marks_in("365x3{gap.map(each => each.written).join("")} 405x1") else continue
    expect led_in == marks_in("365x3{gap.map(each => each.without_lead_in).join("")} 405x1")
  }

  expect clear_marks_in("340x8 (amrap) PR! 225x10") is none
}
