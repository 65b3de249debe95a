// A plus set, such as "340x5+ got 8", has as many reps as he could do.
import server/scenarios
import ./commands { expect_conversion }
import ./helpers { read_line, shown }

test "a plus set has the reps that he got" {
  expect shown("sq 340x5+ got {each("8", "eight", "8 reps")}") == "squat: 340x8 comment"
  expect shown("sq 340x5+ got 5, 225x10") == "squat: 340x5 comment, 225x10"
  expect shown("dips 2x8+ got 40") == "dip: 0x8, 0x40 comment"
}

test "only the last of a group's sets is its plus set" {
  group = each("315 3x5", "315x5,5,5", "315x5/5/5", "315x5x3", "315 for three sets of five")
  expect shown("sq {group}+ got 8") == "squat: 315x5, 315x5, 315x8 comment"
}

test "a plus set that falls short is a miss" {
  expect shown(each("sq 340x5+ got 4", "sq 340x5+, got 4")) == "squat: 340x4 missed"
}

test "a plus set keeps its help and its gear" {
  expect shown("sq 340x5+ got 8, last rep forced") == "squat: 340x8 assisted comment"
  expect shown("sq 340x5+ got 8 w/ chains") == "squat: 340x8 comment chains"
}

test "a plus set whose reps are in doubt is refused" {
  for rest in [", last one missed", " missed", ", got 6", " sets"] {
    expect shown("sq 340x5+ got 8{rest}") fails :unclear_outcome
  }

  for line in ["missed 340x5+ got 8", "315 3x5+ got 3", "3x5 @ 315+ got 8", "340x0+ got 3"] {
    expect shown("sq {line}") fails :unclear_outcome
  }

  for rest in ["8x3", "8/10", "8,7", "100 kg"] {
    expect shown("sq 340x5+ got {rest}") fails :stray_number
  }

  expect shown(each("sq 340x5 got 8", "sq 340x5+ got 1001")) fails :impossible_outcome
  expect shown("curl 20x5+ got 225") fails :reps_first
  expect shown("sq 340x5+ got 365 for a single") fails :words_between_sets
}

test "amrap after a set is a comment" {
  expect shown(each("sq 340x8 amrap", "sq 340x8 (AMRAP)")) == "squat: 340x8 comment"
  expect shown("sq 340x8 belt amrap, 225x10") == "squat: 340x8 gear comment, 225x10"
  expect shown("sq 340x8 amrap spotted") == "squat: 340x8 assisted comment"
  expect shown("sq 340x8 amrap w/ Joe") == "squat: 340x8 comment unknown"
}

test "any other label after a set still isn't understood" {
  expect shown("sq 340x8{each(" top set", " no amrap", ", amrap:")}") == "squat: 340x8 unknown"
}

fn assumed_targets(text: Str) -> List<Bool> {
  read_line(text).sets.map(set => set.guess == :only_target)
}

test "a plus set with no count keeps its target, as a guess" {
  expect shown("sq 315 2x5+") == "squat: 315x5, 315x5"
  expect assumed_targets(each("sq 315 2x5+", "sq 315x5,5+.", "dips 2x8+")) == [false, true]
  for lead in ["", "then", "back off", "back off -", "slingshot"] {
    for joint in [",", ";", " then"] {
      expect assumed_targets("sq 340x5+{joint} {lead} 225x10") == [true, false]
    }
  }

  expect assumed_targets("sq 300x5+, 320x3, 340x1+") == [true, false, true]
}

test "nothing is assumed of any other plus" {
  line = each(
    "315x5 + chains",
    "315x5 + chains, 225x10",
    "315x5 + 225x10",
    "315x5 belt +",
    "bw x8, +25x5",
    "3x5 @ 315+",
    "340x5+ got 8",
    "340x5+, got 3, 225x10",
    "340x5+, belt, 225x10",
    "340x5+; got 3; 225x10",
    "340x5+; belt; 225x10",
    "340x5+ - 225x10",
    "340x5+ belt",
    "missed 340x5+",
    "340x0+",
  )
  expect not assumed_targets("sq {line}").has(true)
}

test "plus sets in the entries" with scenarios {
  notebook = """
    3/4/19
    squat 340x5+ got 8
    bench 225x7 amrap
    press 115 3x5+ got 9
    deadlift 405x5+ got 3
    row 185x5+, 135x10
    front squat 225x3 + chains
    """
  printed = """
    Converted 9 sets in 1 session, with weights in kg.

    Templates
      1. squat 1x8, bench press 1x7, overhead press 5/5/9, deadlift 1x5, row 5/10, front squat 1x3 (once, on 2019-03-04)

    Exercises
      bench press: 1 set
      deadlift: 1 set
      front squat: 1 set
      overhead press: 3 sets
      row: 2 sets
      squat: 1 set

    Assumed: a plus set got only its target
      line 6 (2019-03-04): row 185x5+, 135x10

    Not recorded: Chains (these sets don't count for records)
      line 7 (2019-03-04): front squat 225x3 + chains

    Not recorded: Comments
      line 2 (2019-03-04): squat 340x5+ got 8
      line 3 (2019-03-04): bench 225x7 amrap
      line 4 (2019-03-04): press 115 3x5+ got 9

    """
  expect_conversion(notebook, printed, [
    "squat: 340x8 record",
    "bench press: 225x7 record",
    "overhead press: 115x5 record, 115x5, 115x9 record",
    "deadlift: 405x3 missed",
    "row: 185x5 record, 135x10 record",
    "front squat: 225x3",
  ])
}

test "a plus set may be marked PR, and a bare plus is reported before any later group"
    with scenarios {
  notebook = """
    routine Week 1 = squat 5/5/5+
    3/4/19
    squat 260x5, 300x5, 340x5+ got 8 PR
    bench 225x5+; 135x10
    row 185x5+ then 135x10
    """
  printed = """
    Converted 7 sets in 1 session, with weights in kg.

    Templates
      1. Week 1 (once, on 2019-03-04)

    Exercises
      bench press: 2 sets
      row: 2 sets
      squat: 3 sets

    Records marked PR
      line 3 (2019-03-04): squat 260x5, 300x5, 340x5+ got 8 PR

    Assumed: a plus set got only its target
      line 4 (2019-03-04): bench 225x5+; 135x10
      line 5 (2019-03-04): row 185x5+ then 135x10

    Not recorded: Comments
      line 3 (2019-03-04): squat 260x5, 300x5, 340x5+ got 8 PR

    """
  expect_conversion(notebook, printed, [
    "squat: 260x5, 300x5, 340x8 record",
    "bench press: 225x5 record, 135x10 record",
    "row: 185x5 record, 135x10 record",
  ])
}
