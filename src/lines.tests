import ./helpers { read_line, shown }

test "the spec's example" {
  expect shown("squat 315 for three sets of five, last one missed")
    == "squat: 315x5, 315x5, 315x4 missed"
}

test "a line has several groups, each with its own remarks" {
  expect shown("SQ - 135x5 225x3, 315x5,4 w/ belt then missed 405x1")
    == "squat: 135x5, 225x3, 315x5 gear, 315x4 gear, 405x0 missed"
  expect shown("dl 500x0, 455x3 (got 2) @9") == "deadlift: 500x0 missed, 455x2 missed effort"
  expect shown("dips 2x8, +25x5") == "dip: 0x8, 0x8, 25x5"
}

test "a line that could be read two ways is refused" {
  expect shown(each("sq 405x1 missed 385x1", "sq 315x5, bench 225x5")) fails :words_between_sets
  expect shown(
    each("sq 135, 225, 315x5", "dips 25: 3x8", "pullups -30x5", "squat 315")
  ) fails :bad_name
  expect shown(
    each("missed sq 405x1, 385x1", "missed squats:", "bp 225x5, 2 forced")
  ) fails :unclear_outcome
  expect shown("sq 100kg x5, 120x3") fails :mixed_units
}

test "'got' beside a name is a miss, so it needs just one group" {
  expect shown("bench w/ belt got two{each(":", " 405x3, 415x3")}") fails :unclear_outcome
}

test "a plus set has the reps that he got" {
  expect shown("sq 340x5+ got {each("8", "eight", "8 reps")}") == "squat: 340x8 comment"
  expect shown("sq 340x5+ got 5, 225x10") == "squat: 340x5 comment, 225x10"
  expect shown("dips 2x8+ got 40") == "dip: 0x8, 0x40 comment"
}

test "only the last of a group's sets is its plus set" {
  group = each("315 3x5", "315x5,5,5", "315x5/5/5", "315x5x3", "315 for three sets of five")
  expect shown("sq {group}+ got 8") == "squat: 315x5, 315x5, 315x8 comment"
}

test "a plus set that falls short is a miss" {
  expect shown(each("sq 340x5+ got 4", "sq 340x5+, got 4")) == "squat: 340x4 missed"
}

test "a plus set keeps its help and its gear" {
  expect shown("sq 340x5+ got 8, last rep forced") == "squat: 340x8 assisted comment"
  expect shown("sq 340x5+ got 8 w/ chains") == "squat: 340x8 comment chains"
}

test "a plus set whose reps are in doubt is refused" {
  for rest in [", last one missed", " missed", ", got 6", " sets"] {
    expect shown("sq 340x5+ got 8{rest}") fails :unclear_outcome
  }

  for line in ["missed 340x5+ got 8", "315 3x5+ got 3", "3x5 @ 315+ got 8", "340x0+ got 3"] {
    expect shown("sq {line}") fails :unclear_outcome
  }

  for rest in ["8x3", "8/10", "8,7", "100 kg"] {
    expect shown("sq 340x5+ got {rest}") fails :stray_number
  }

  expect shown(each("sq 340x5 got 8", "sq 340x5+ got 1001")) fails :impossible_outcome
  expect shown("curl 20x5+ got 225") fails :reps_first
  expect shown("sq 340x5+ got 365 for a single") fails :words_between_sets
}

test "amrap after a set is a comment" {
  expect shown(each("sq 340x8 amrap", "sq 340x8 (AMRAP)")) == "squat: 340x8 comment"
  expect shown("sq 340x8 belt amrap, 225x10") == "squat: 340x8 gear comment, 225x10"
  expect shown("sq 340x8 amrap spotted") == "squat: 340x8 assisted comment"
  expect shown("sq 340x8 amrap w/ Joe") == "squat: 340x8 comment unknown"
}

test "any other label after a set still isn't understood" {
  expect shown("sq 340x8{each(" top set", " no amrap", ", amrap:")}") == "squat: 340x8 unknown"
}

fn assumed_targets(text: Str) -> List<Bool> {
  read_line(text).sets.map(set => set.guess == :only_target)
}

test "a plus set with no count keeps its target, as a guess" {
  expect shown("sq 315 2x5+") == "squat: 315x5, 315x5"
  expect assumed_targets(each("sq 315 2x5+", "sq 315x5,5+.", "dips 2x8+")) == [false, true]
  for lead in ["", "then", "back off", "back off -", "slingshot"] {
    for joint in [",", ";", " then"] {
      expect assumed_targets("sq 340x5+{joint} {lead} 225x10") == [true, false]
    }
  }

  expect assumed_targets("sq 300x5+, 320x3, 340x1+") == [true, false, true]
}

test "nothing is assumed of any other plus" {
  line = each(
    "315x5 + chains",
    "315x5 + chains, 225x10",
    "315x5 + 225x10",
    "315x5 belt +",
    "bw x8, +25x5",
    "3x5 @ 315+",
    "340x5+ got 8",
    "340x5+, got 3, 225x10",
    "340x5+, belt, 225x10",
    "340x5+; got 3; 225x10",
    "340x5+; belt; 225x10",
    "340x5+ - 225x10",
    "340x5+ belt",
    "missed 340x5+",
    "340x0+",
  )
  expect not assumed_targets("sq {line}").has(true)
}
