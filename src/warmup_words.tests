// Which sets a word for a warmup gives their role, and what the report says if it's only an aside.
import server/scenarios
import ./commands { expect_conversion }
import ./dialect { Dialect }
import ./helpers { days_of }
import ./notebooks { Topic, read_notebook }

const warmup_words: List<Text> = ["warmup", "Warmups", "warm up", "warm-ups", "wu"]

fn topics_on(lines: Str, line_number: Int) -> Set<Topic> {
  findings = read_notebook("3/4/19\n{lines}", Dialect {}).findings
  Set.of(findings.filter(found => found.line_number == line_number).map(found => found.topic))
}

// The words stand for the W. They have to change no set, and only add a comment to one line.
fn expect_only_comment(lines: Str, words: Str, line_number: Int) {
  (said, unsaid) = (lines.replace("W", words), lines.replace("W", ""))
  expect days_of("3/4/19\n{said}") == days_of("3/4/19\n{unsaid}")
  for number in 2..=5 {
    var expected = topics_on(unsaid, number)
    if number == line_number { expected.add(:detail(:comment)) }
    expect topics_on(said, number) == expected
  }
}

test "a warmup that 'then' parts from its sets is only a comment" {
  (lines, line_number) = each(
    ("squat W, then 315 3x5", 2),
    ("squat W then 135x5, 315x5\n335x1", 2),
    ("squat (W) then top set 315x5", 2),
    ("squat work, W, then 135x5, 315x5", 2),
    ("squat w/ chains, W, then W, then 315x5", 2),
    ("W, then squat 315x5", 2),
    ("3/5 W then squat 315x5", 2),
    ("squat 135x5\nW, then 315x5", 3),
    ("squat W, then:\n315 3x5", 2),
    ("squat W:\nthen 315 3x5\n335x1", 3),
    ("squat W\nback off:\nthen 315x5", 4),
    ("squat 315x5 then W", 2),
    ("squat 315x5, then belt, W\n335x1", 2),
    ("squat 315x5, then W, 335x1", 2),
    ("squat 315x5 then (W) 335x1", 2),
  )
  for word in warmup_words { expect_only_comment(lines, word, line_number) }
}

test "a warmup that's said to go with a group, or not to, is only a comment" {
  link = each("+", "plus", "with", "w/", "after", "no", "without", "w/o")
  for group in ["315 3x5", "3x5 @ 315", "315x5,5,4", "315x5+ got 8", "135x5, 315x5"] {
    for rest in [
      " W",
      ", W",
      " (W)",
      " W, 335x1",
      ", (W) 335x1",
      " then W, 335x1",
      " W\n335x1",
      ", belt W PR",
      " W, last set helped",
      " W w/ chains",
      ", W work",
    ] {
      for word in warmup_words {
        expect_only_comment("squat {group}{rest}", "{link} {word}", 2)
      }
    }
  }
}

test "the 'no' of a warmup before 'then' never goes to the help or gear after it" {
  link = each("+", "plus", "with", "after", "no", "w/o")
  for aid in ["", "slingshot", "spot", "chains"] {
    expect_only_comment("bench W, then {aid} 315x1", "{link} warmup", 2)
    expect_only_comment("bench 225x5\nW then {aid} 315x1", "{link} warmups", 3)
  }
}

test "any other word for a warmup gives its sets their role, and isn't reported" {
  (lines, roles) = each(
    ("125x1 W, then 135x5", "w."),
    ("125x1, W then 135x5", "w."),
    ("125x1 (W)\nthen 135x5", "w."),
    ("W 125x1, then 135x5", "w."),
    ("then W 125x1, 135x5", "w."),
    ("w/ W 125x1, 135x5", "w."),
    ("W:\n125x1\nthen 135x5", "w."),
    ("135x5 then W 125x1", ".w"),
    ("135x5 then 125x1 W", ".w"),
    ("135x5, + W 125x1", ".w"),
    ("125x1 then 130x1 both W, 135x5", "ww."),
  )
  for word in warmup_words {
    said = "press {lines.replace("W", word)}"
    sets = days_of("3/4/19\n{said}")[0][0].sets
    expect sets.map(set => if set.role is :warmup { "w" } else { "." }).join("") == roles
    expect read_notebook("3/4/19\n{said}", Dialect {}).findings.is_empty()
  }
}

test "a role in a heading goes to the first group below it, as it would on one line" {
  text = "3/4/19\nbench warmup:{each(" ", "\n", "\nup to:\n")}300 2x1\n315x1"
  sets = read_notebook(text, Dialect {}).sessions[0].entries[0].sets
  expect sets.map(set => set.written_role) == [:warmup, :warmup, none]
}

test "saying that he warmed up leaves his work as work" with scenarios {
  notebook = """
    3/4/19
    squat warmups, then 315 3x5
    bench 225 3x5 + warmups
    dl 405x5, no warmup
    press 95x5, 125x1 warmup, then 135 3x5
    """
  printed = """
    Converted 12 sets in 1 session, with weights in kg.

    Templates
      1. squat 3x5, bench press 3x5, deadlift 1x5, overhead press 3x5 (once, on 2019-03-04)

    Exercises
      bench press: 3 sets
      deadlift: 1 set
      overhead press: 5 sets
      squat: 3 sets

    Not recorded: Comments
      line 2 (2019-03-04): squat warmups, then 315 3x5
      line 3 (2019-03-04): bench 225 3x5 + warmups
      line 4 (2019-03-04): dl 405x5, no warmup

    """
  expect_conversion(notebook, printed, [
    "squat: 315x5 record, 315x5, 315x5",
    "bench press: 225x5 record, 225x5, 225x5",
    "deadlift: 405x5 record",
    "overhead press: 95x5 warmup, 125x1 warmup, 135x5 record, 135x5, 135x5",
  ])
}

test "a heading's warmup goes to its first group, unless 'then' comes first" with scenarios {
  notebook = """
    3/4/19
    bench warmup:
    215x1, 225x5
    squat warmup:
    then 315 3x5
    dl 365x3, top set (belt) 405x1 - new PR
    """
  printed = """
    Converted 7 sets in 1 session, with weights in kg.

    Templates
      1. bench press 1x5, squat 3x5, deadlift 3/1 (once, on 2019-03-04)

    Exercises
      bench press: 2 sets
      deadlift: 2 sets
      squat: 3 sets

    Records marked PR
      line 6 (2019-03-04): dl 365x3, top set (belt) 405x1 - new PR

    Not recorded: Belts, wraps, sleeves and straps
      line 6 (2019-03-04): dl 365x3, top set (belt) 405x1 - new PR

    Not recorded: Comments
      line 5 (2019-03-04): then 315 3x5
      line 6 (2019-03-04): dl 365x3, top set (belt) 405x1 - new PR

    """
  expect_conversion(notebook, printed, [
    "bench press: 215x1 warmup, 225x5 record",
    "squat: 315x5 record, 315x5, 315x5",
    "deadlift: 365x3 record, 405x1 record",
  ])
}
