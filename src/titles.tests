// What may follow a date on its line: a title, which is only reported, or sets.
import ./helpers { outline, problems_in, sets_in }

test "a title may name a lift, or have a number" {
  title = each("squat day 2", "bw 198", "5/3/1 week", "heavy bench, 20 degrees")
  expect outline("3/4/19 {title}\nbench 225x5") == "2019-03-04 bench press 1"
}

test "a title that may change the sets below it is refused" {
  expect problems_in("3/4/19 {each("kg plates", "all missed", "chains")}\nsq 140x1")
    == [(1, :title_changes_sets)]
}

test "sets that can't be read don't pass for a title" {
  line = each("squat 405", "squat 315 5 5 5", "pullups 8,8,6")
  expect problems_in("3/4/19 {line}\nbench 225x5") == [(1, :bad_name)]
}

test "a lift and its numbers are read the same on a date's line as below it" {
  lift = each("squat", "Sq:", "front squats -", "dl", "incline bench", "pull-ups", "chins")
  for sets in ["315x5", "3x8", "405", "405, 415", "315 5 5 5", "315/5", "315 by 5", "8,8,6", "x8"] {
    expect sets_in("3/5 {lift} {sets}") == sets_in("3/5\n{lift} {sets}")
  }
}
