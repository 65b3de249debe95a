// Which sets a PR marks, and what the report says of it.
import ./dialect { Dialect }
import ./helpers { days_of }
import ./notebooks { Topic, read_notebook }

// No set is a record by its own merit after this lift.
fn after_best(lines: Str) -> Text { "3/1/19 squat 900x20\n3/4/19\nsquat {lines}" }

// Shows an R for a record and a dot for any other set.
fn records_in(lines: Str) -> Text {
  sets = days_of(after_best(lines))[1].flat_map(done => done.sets)
  sets.map(set => if set.is_record { "R" } else { "." }).join("")
}

fn topics_in(lines: Str) -> Set<Topic> {
  Set.of(read_notebook(after_best(lines), Dialect {}).findings.map(found => found.topic))
}

test "a PR marks the last set of its group and no other" {
  remark = each(" PR", ", new pr", " (a New PR!)", " - PR -", " all PR", ", both new PR", " PR PR")
  line = "275x5, 315 2x5{remark}, 225x8"
  expect records_in(line) == "..R."
  expect topics_in(line) == Set.of([Topic.marked_record])
}

test "no gear but help stands in the way of a PR" {
  gear = each("bands", "chains", "2 board", "suit", "belt", "paused", "no slingshot", "warmup")
  expect records_in(each("405x1 w/ {gear} PR", "405x1 new PR, w/ {gear}")) == "R"
}

test "a PR on a lift that was missed or helped is only a comment" {
  line = each(
    "405x0 PR",
    "405x1 missed PR",
    "405x1 new PR, missed",
    "405x5 got 3 PR",
    "405x5+ got 3, PR",
    "405 3x5 PR, last one missed",
    "405 3x5, last set helped, PR",
    "405x1 spotted new PR",
    "405x1 slingshot PR",
    "405x1 PR w/ reverse bands",
    "405x1 PR, 385x1 both with slingshot",
    "315x1, missed 405x1 PR",
    "assisted:\n405x1 PR",
  )
  expect not records_in(line).has('R')
  expect topics_in(line).has(:detail(:comment)) and not topics_in(line).has(:marked_record)
}

test "words that aren't understood undo a PR, wherever they come from" {
  line = each(
    "405x1 PR?",
    "405x1 no new PR",
    "405x1 new belt PR",
    "405x1 PR, almost",
    "405x1 w/ Joe, new PR",
    "405x1 PR, 315x5 all w/ Joe",
    "w/ Joe:\n405x1 PR",
  )
  expect not records_in(line).has('R')
  expect topics_in(line).has(:detail(:comment)) and not topics_in(line).has(:marked_record)
}

test "a PR before a group is a comment" {
  line = each("PR 405x1", "(PR):\n405x1", "365x3, PR 405x1", "365x3\nPR 405x1")
  expect not records_in(line).has('R')
  expect topics_in(line) == Set.of([Topic.detail(:comment)])
}

test "an alias may stand for a PR" {
  expect records_in("365x3\nalias best = new PR\n405x1 best") == ".R"
}

test "a marked set that doesn't count blocks no later record" {
  days = days_of("3/4/19 squat 405x1 chains PR\n3/8/19 squat 385x1")
  expect days.map(day => day[0].sets[0].is_record) == [true, true]
}
