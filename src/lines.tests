import ./helpers { read_line, shown }

test "the spec's example" {
  expect shown("squat 315 for three sets of five, last one missed")
    == "squat: 315x5, 315x5, 315x4 missed"
}

test "a line has several groups, each with its own remarks" {
  expect shown("SQ - 135x5 225x3, 315x5,4 w/ belt then missed 405x1")
    == "squat: 135x5, 225x3, 315x5 gear, 315x4 gear, 405x0 missed"
  expect shown("dl 500x0, 455x3 (got 2) @9") == "deadlift: 500x0 missed, 455x2 missed effort"
  expect shown("dips 2x8, +25x5") == "dip: 0x8, 0x8, 25x5"
}

test "a name may hold words that are used in sets too" {
  expect shown("trap bar dl bar x 5") == "trap bar deadlift: 45x5"
  expect shown("one arm rows two sets of ten at 80") == "one arm row: 80x10, 80x10"
  expect shown("2-board press: 365x3") == "2 board press: 365x3"
  expect shown("squat, high bar 315x5") == "squat high bar: 315x5"
  expect shown("belt squat 200x10") == "belt squat: 200x10"
}

test "a line that could be read two ways is refused" {
  expect shown(each("sq 405x1 missed 385x1", "sq 315x5, bench 225x5")) fails :words_between_sets
  expect shown(
    each("sq 135, 225, 315x5", "dips 25: 3x8", "pullups -30x5", "squat 315")
  ) fails :bad_name
  expect shown(
    each("missed sq 405x1, 385x1", "missed squats:", "bp 225x5, 2 forced")
  ) fails :unclear_outcome
  expect shown("sq 100kg x5, 120x3") fails :mixed_units
}

test "a set isn't mistaken for an amount of chain" {
  expect shown("sq 315x1,1 + chains") == "squat: 315x1 chains, 315x1 chains"
  expect shown(
    each("sq 315x5,4 chains", "sq 315x5 chains 335", "sq with chains 135, 315x5")
  ) fails :stray_number
}

test "a lead-in stays inside a name" {
  expect shown("clean and jerk at 135x1") == "clean and jerk: 135x1"
  expect shown("squat on the box up to 315x5") == "squat on the box: 315x5"
  expect shown("pull up amrap bw x12") == "pull up: 0x12 comment"
}

test "gear and comments stay in a name that goes on after them" {
  expect shown("heavy squat 365x3") == "heavy squat: 365x3"
  expect shown("squat belt paused 365x3") == "squat belt paused: 365x3"
  expect shown("deadlift (sumo, belt) 405x1") == "deadlift sumo: 405x1 gear"
}

test "a remark after a name covers its later sets, and hides no miss" {
  expect shown("275x8", read_line("squat (belt):").subject) == "squat: 275x8 gear"
  expect shown("squat (belt, missed) 405x1") == "squat: 405x0 missed gear"
  expect shown("bench (ugly, spotter helped) 245x1") == "bench press: 245x1 assisted comment"
  expect shown(each("squat (no good) 405x1", "squat not easy 405x1")) fails :maybe_not_lifted
}

test "lead-ins and details alone continue the exercise above" {
  squat = read_line("squat:").subject
  expect shown("back off paused 275x8", squat) == "squat: 275x8 technique comment"
  expect shown("on pins 315x3", squat) == "squat: 315x3 short_range"
  expect shown("top set: 365x3") fails :no_exercise
}

fn role_in(text: Str) -> Role? { read_line(text).sets[0].written_role }

test "a role is kept beside a lead-in" {
  expect role_in("sq {each("work sets", "work: up to", "(work) up to")} 225x5") == :working
  expect role_in("sq {each("warmup sets", "warm up to", "warm-up to")} 225x5") == :warmup
  expect role_in("sq {each("work up to", "work up to:", "w/ belt work up to")} 225x5") is none
  expect shown("sq warm up to 225x5") == "squat: 225x5"
}

test "a word that says which set was missed isn't a link" {
  expect shown("sq 275x1, {each("missed last set", "missed the last set at")} 315 2x5")
    == "squat: 275x1, 315x5, 315x0 missed"
  expect shown("sq 275x1, help on the last 2 sets 315 3x5")
    == "squat: 275x1, 315x5, 315x5 assisted, 315x5 assisted"
  expect shown("sq 275x1, missed last one on the set 315x5") == "squat: 275x1, 315x4 missed"
  expect shown("sq 275x1, missed last drop set 315 2x5") fails :unclear_outcome
}

test "a lead-in doesn't make a doubtful line clear" {
  expect shown(
    each("sq 405x1 missed at 385x1", "sq 365x3 back off 275x8")
  ) fails :words_between_sets
  expect shown(
    "bp 315x1, slingshot 365x1, {each("top set", "and")} 405x1"
  ) fails :words_between_sets
  expect shown("sq 315x5, two sets at 275x8") fails :stray_number
  expect shown("tried top set 405x1") fails :maybe_not_lifted
}

test "a dash or brackets may set a lead-in off" {
  expect shown("sq 365x3, {each("back off -", "(back off)", "(back off) - at")} 275x8")
    == "squat: 365x3, 275x8 comment"
  expect shown("sq 365x3, back off (belt) 275x8") == "squat: 365x3, 275x8 gear comment"
  expect shown("sq 365x3, top set - missed 405x1") == "squat: 365x3, 405x0 missed comment"
  expect shown(
    "sq 365x3, top set ({each("missed", "spotter helped", "chains", "warmup")}) 405x1"
  ) fails :words_between_sets
}

test "words after their sets are no lead-in" {
  expect shown("sq 365x3 (top set), 275x8") == "squat: 365x3 unknown, 275x8"
  expect shown("sq 315 2x5 (missed the last set) 275x8") == "squat: 315x5, 315x0 missed, 275x8"
  expect shown(each("sq 365x3 top set", "sq 365x3, hit")) == "squat: 365x3 unknown"
}

test "'got' beside a name is a miss, so it needs just one group" {
  expect shown("bench w/ belt got two{each(":", " 405x3, 415x3")}") fails :unclear_outcome
}

test "a name after 'with' doesn't continue the exercise above" {
  bench = read_line("bench:").subject
  expect shown("w/ belt: squat 405x1", bench) fails :no_exercise
}

test "a plus set has the reps that he got" {
  expect shown("sq 340x5+ got {each("8", "eight", "8 reps")}") == "squat: 340x8 comment"
  expect shown("sq 340x5+ got 5, 225x10") == "squat: 340x5 comment, 225x10"
  expect shown("dips 2x8+ got 40") == "dip: 0x8, 0x40 comment"
}

test "only the last of a group's sets is its plus set" {
  group = each("315 3x5", "315x5,5,5", "315x5/5/5", "315x5x3", "315 for three sets of five")
  expect shown("sq {group}+ got 8") == "squat: 315x5, 315x5, 315x8 comment"
}

test "a plus set that falls short is a miss" {
  expect shown(each("sq 340x5+ got 4", "sq 340x5+, got 4")) == "squat: 340x4 missed"
}

test "a plus set keeps its help and its gear" {
  expect shown("sq 340x5+ got 8, last rep forced") == "squat: 340x8 assisted comment"
  expect shown("sq 340x5+ got 8 w/ chains") == "squat: 340x8 comment chains"
}

test "a plus set whose reps are in doubt is refused" {
  for rest in [", last one missed", " missed", ", got 6", " sets"] {
    expect shown("sq 340x5+ got 8{rest}") fails :unclear_outcome
  }

  for line in ["missed 340x5+ got 8", "315 3x5+ got 3", "3x5 @ 315+ got 8", "340x0+ got 3"] {
    expect shown("sq {line}") fails :unclear_outcome
  }

  for rest in ["8x3", "8/10", "8,7", "100 kg"] {
    expect shown("sq 340x5+ got {rest}") fails :stray_number
  }

  expect shown(each("sq 340x5 got 8", "sq 340x5+ got 1001")) fails :impossible_outcome
  expect shown("curl 20x5+ got 225") fails :reps_first
  expect shown("sq 340x5+ got 365 for a single") fails :words_between_sets
}

test "amrap after a set is a comment" {
  expect shown(each("sq 340x8 amrap", "sq 340x8 (AMRAP)")) == "squat: 340x8 comment"
  expect shown("sq 340x8 belt amrap, 225x10") == "squat: 340x8 gear comment, 225x10"
  expect shown("sq 340x8 amrap spotted") == "squat: 340x8 assisted comment"
  expect shown("sq 340x8 amrap w/ Joe") == "squat: 340x8 comment unknown"
}

test "any other label after a set still isn't understood" {
  expect shown("sq 340x8{each(" top set", " no amrap", ", amrap:")}") == "squat: 340x8 unknown"
}

fn assumed_targets(text: Str) -> List<Bool> {
  read_line(text).sets.map(set => set.guess == :only_target)
}

test "a plus set with no count keeps its target, as a guess" {
  expect shown("sq 315 2x5+") == "squat: 315x5, 315x5"
  expect assumed_targets(each("sq 315 2x5+", "sq 315x5,5+.", "dips 2x8+")) == [false, true]
  for lead in ["", "then", "back off", "back off -", "slingshot"] {
    for joint in [",", ";", " then"] {
      expect assumed_targets("sq 340x5+{joint} {lead} 225x10") == [true, false]
    }
  }

  expect assumed_targets("sq 300x5+, 320x3, 340x1+") == [true, false, true]
}

test "nothing is assumed of any other plus" {
  line = each(
    "315x5 + chains",
    "315x5 + chains, 225x10",
    "315x5 + 225x10",
    "315x5 belt +",
    "bw x8, +25x5",
    "3x5 @ 315+",
    "340x5+ got 8",
    "340x5+, got 3, 225x10",
    "340x5+, belt, 225x10",
    "340x5+; got 3; 225x10",
    "340x5+; belt; 225x10",
    "340x5+ - 225x10",
    "340x5+ belt",
    "missed 340x5+",
    "340x0+",
  )
  expect not assumed_targets("sq {line}").has(true)
}
