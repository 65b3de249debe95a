import ./helpers { report_on }

test "the whole report" {
  notebook = """
    # book one
    3/4/19
    sq 315 3x5, last one missed
    3/6/19
    bp 185 8x3 w/ chains and belt
    3/8/19
    sq 315 3x5
    """
  expected = """
    Converted 14 sets in 3 sessions, with weights in kg.

    Templates
      1. squat 3x5 (2 sessions, 2019-03-04 to 2019-03-08)
      2. bench press 8x3 (once, on 2019-03-06)

    Exercises
      bench press: 8 sets
      squat: 6 sets

    Assumed: only the last rep was missed
      line 3 (2019-03-04): sq 315 3x5, last one missed

    Not recorded: Chains (these sets don't count for records)
      line 5 (2019-03-06): bp 185 8x3 w/ chains and belt

    Not recorded: Belts, wraps, sleeves and straps
      line 5 (2019-03-06): bp 185 8x3 w/ chains and belt

    Not recorded: Notes and titles
      line 1: # book one

    """
  expect report_on(notebook) == expected
}

expect report_on("") == "Converted 0 sets in 0 sessions, with weights in kg.\n"
expect not report_on("note \u{1b}[2J").contains("\u{1b}")
