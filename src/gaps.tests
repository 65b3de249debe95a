// Which of two groups the words between them are about. A line that may be meant either way has to
// be refused, or else do no harm whichever way he meant it.
import server/scenarios
import ./commands { expect_refusal }
import ./helpers { other_remarks, sets_in, shown }

test "help that's set off in front of a group isn't given to the one before" {
  gap = each(", (slingshot)", ", slingshot -", " then (assisted)", ", then slingshot,")
  expect shown("bp 385x1{gap} 405x1") fails :words_between_sets
}

test "a remark that's closer to the group before it stays there" {
  gap = each(" (missed)", " - missed -", ", missed;", ", (missed).", ", missed then")
  expect shown("sq 405x1{gap} 315x5") == "squat: 405x0 missed, 315x5"
}

test "a miss may lead into a heavier weight, and gear into a lighter one" {
  expect shown("sq 385x1, missed 405x1") == "squat: 385x1, 405x0 missed"
  expect shown("sq 405x1, missed, 315x5") == "squat: 405x0 missed, 315x5"
  expect shown("bp 315x1, slingshot 305x8") == "bench press: 315x1, 305x8 assisted slingshot"
  expect shown("sq 135x5, 405x1, {each("missed", "helped")} 315x5") fails :miss_or_back_off
}

test "a miss or help isn't moved across an 'and' to the next lead-in" {
  expect shown(
    "sq 405x1, {each("missed and back off", "spotter helped and hit")} 315x5"
  ) fails :words_between_sets
  expect shown("sq 405x1, missed, and back off 315x5") == "squat: 405x0 missed, 315x5 comment"
}

test "a line's first fault is reported, unless the words with it depend on a faulty group" {
  expect shown("sq 365x3{each(" twice,", ", (twice)")} 405x1001") fails :stray_number
  expect shown(
    "sq 365x3{each(" belt", ", (PR twice)", ", top set (twice)")} 405x1001"
  ) fails :bad_reps
}

const spoilers: List<Text> = ["missed", "spotter helped", "slingshot", "w/ chains", "boards"]

test "no lift counts for records if a miss, help or chains in front of it may be about it" {
  joint = each(",", ";", ".", " then", ", then")
  (open, close) = each(("", ""), ("(", ")"), ("[", "]"), ("", " -"), ("- ", " -"))
  for spoiler in spoilers {
    aside = "{open}{spoiler}{close}"
    for other in other_remarks {
      for rest in [
        "{joint} {other} {aside} 385x1",
        "{joint} {aside} {other} 385x1",
        "{joint} {aside} 385x1{joint} {other} 405x1",
        " then {aside}, {other} 385x1",
      ] {
        sets = sets_in("bench 315x1{rest}") else continue
        expect sets[1..].all(set => not set.counts_for_records)
      }
    }
  }
}

const between_groups: List<Text> = [
  "missed", "failed last rep", "last one missed", "spotter helped", "w/ chains missed",
  "missed and", "missed at", "missed back off", "drop set: assisted", "top set - missed",
]

test "a miss or help between two weights marks the first, unless the second is no lighter" {
  joint = each(",", ";", ".", " -", " then")
  for words in between_groups {
    for mark in ["", ",", " -"] {
      for lighter in ["310lb x5", "140kg x5", "bw x5"] {
        sets = sets_in("squat 315lb x2{joint} {words}{mark} {lighter}") else continue
        expect sets.map(set => set.outcome is :completed) == [false, true]
      }
    }

    for weight in ["315lb", "320lb", "145kg"] {
      for reps in [1, 2] {
        sets = sets_in("squat 315lb x{reps}{joint} {words} {weight} x5")
        expect sets?.map(set => set.outcome is :completed)
          == if reps > 1 and words.contains("last") { none } else { [true, false] }
      }
    }
  }
}

// Ways to say why a lift doesn't count. Those in one row may be the same thing said of two lifts.
const reasons: List<Text> = [
  "missed,failed last rep,f,spotted,spotter helped,last rep forced",
  "slingshot,w/ sling shot",
  "reverse bands,reverse band",
  "banded,w/ minis",
  "chains,+ 80 lb of chain",
  "boards,w/ two board",
  "on pins",
  "suit",
  "briefs",
]

// He may write each lift's reason after it, with no mark before the next lift.
test "a reason on both sides of a lift is refused just if the first may be the lift's before" {
  (joint, lead_in) = (each(",", ";", " -", " then"), each("", "top set -"))
  for row, firsts in reasons {
    for other_row, seconds in reasons {
      for first in firsts.split(',') {
        for second in seconds.split(',') {
          for end in [" S", " - S", " (S), raw 225x5", ", belt, S"] {
            after = end.replace("S", second)
            sets = sets_in("bench 315x1{joint} {lead_in} {first} 335x2{after}")
            expect sets?.map(set => set.counts_for_records).first_items(2)
              == if row == other_row { none } else { [true, false] }
          }
        }
      }
    }
  }
}

test "a count that falls short is a miss after its lift, but going without a thing isn't" {
  word = each("missed", "spotted", "chains")
  expect (sets_in("bench 315x1, {word} 335x3 got 2") is none) == (word != "chains")
  for end in ["no spot", "no chains", "got it", "belt", ", {word} 355x1"] {
    expect sets_in("bench 315x1, {word} 335x3 {end}")?.first()?.counts_for_records == true
  }
}

test "the last of several sets or reps never counts if the words after them may be about it" {
  (joint, lead_in) = (each(",", ";", " -", " then"), each("", "top set -"))
  for before in ["315x1", "315x0", "135x5, 315 1x1", "315x2", "315 2x1", "315x1,1", "315 3x5"] {
    is_one_single = before is "315x1" | "315x0" | "135x5, 315 1x1"
    for which in ["last", "last one", "last rep", "the last set", "last 2 reps", "last two sets"] {
      for word in ["missed", "spotter helped"] {
        for words in ["{which} {word}", "{word} {which}"] {
          sets = sets_in("squat {before}{joint} {lead_in} {words} 335 2x3")
          expect (sets is not none) == is_one_single
        }
      }
    }
  }
}

test "a miss between a weight and a lighter one is refused" with scenarios {
  line = each(
    "405x1 - missed 315x5",
    "405x1, missed and 315x5",
    "405x1, missed back off 315x5",
    "315 3x5, last one missed 225x8",
  )
  expect_refusal("squat {line}", 2, "Write")
}

test "help on both sides of a later group is refused" with scenarios {
  expect_refusal("bench 315x1 - spotted 335x1 - spotted", 2, "Write '315x1 spotted, 335x1 spotted'")
}

test "a miss of the last one that leads into a later group is refused" with scenarios {
  expect_refusal(
    "squat 315 3x5, last one missed 335x1",
    2,
    "Write '315 3x5, last one missed, 335x1'",
  )
}
