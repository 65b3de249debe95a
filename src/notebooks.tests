import ./helpers { outline, problems_in }

test "lines about one exercise make one entry" {
  text = "3/4/19 heavy\r\nSquat\r\n  135x5\r\nsq 315 3x5\r\n\r\n-----\r\nzerchers:\r\n225x5\r\nsquat 225x10"
  expect outline(text) == "2019-03-04 squat 4, zercher 1, squat 1"
}

test "sessions are sorted, two on one day stay apart, and a rest day is none" {
  expect outline("3/6/19 dl 405x1\n3/4/19 sq 315x1\n3/4 bp 225x1\n3/5 rest")
    == "2019-03-04 squat 1; 2019-03-04 bench press 1; 2019-03-06 deadlift 1"
  expect outline("") == ""
}

test "notes, titles, details and guesses are each found once on a line" {
  text = "# book one\n3/4/19 cold\nsq 315 3x5 chains, last one missed\nnote: knee hurts"
  expect read_notebook(text, Dialect {}).findings.map(found => (found.line_number, found.topic))
    == [(1, :note), (2, :note), (3, :detail(:chains)), (3, :guess(:last_rep_missed)), (4, :note)]
}

test "every unreadable line is listed" {
  expect problems_in("sq 315x5\n3/4/19\ndips\nunits stone\n2/30/19\n3/6/19 slingshot day\n315x5")
    == [
      (1, :no_date),
      (3, :bad_name),
      (4, :bad_setting),
      (5, :bad_date),
      (6, :title_changes_sets),
      (7, :no_exercise),
    ]
}

test "a line of bare words is refused, since it may be about the sets above" {
  words = each("Joe grabbed it", "with chains", "assisted", "last one missed", "next day")
  expect problems_in("3/4/19\nsq 405x1\n{words}\n315x5").map(found => found.0) == [3]
}

test "a damaged notebook is read or refused" (position: u16, inserted: Text, is_cut: Bool) {
  text =
    "alias z = missed\nMon 3/4/19 a\nsq bar x5, 315 3x5 w/ 2 chains, last z\nMar 6th\ndips:\n3x8"
  at = Int(position) % text.size
  _ = problems_in(text[..at] + inserted + if is_cut { "" } else { text[at + 1..] })
}

test "a note ends at a carriage return" {
  expect outline("# my log\r3/4/19\rsquat 315x5") == "2019-03-04 squat 1"
}
