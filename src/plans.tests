// A plan, an attempt or a lift from another day mustn't pass for one that he did that day.
import server/scenarios
import ./commands { expect_refusal }
import ./helpers { problems_in, sets_in, shown }

test "a plan, an attempt or a misspelled date isn't an exercise" {
  expect shown(
    each("next week 325x5", "tried squat 500x1", "skipped sq 315 3x5", "no good 405x1")
  ) fails :maybe_not_lifted
  expect shown("sq 315x5, next week 325x5") fails :maybe_not_lifted
  expect shown("Marhc 6: squat 315x5") fails :bad_name
  expect shown(each("bench no bands 225x5", "bench no spot 225x5")) == "bench press: 225x5 comment"
}

test "a plan or a skipped set isn't recorded, wherever he says so" {
  line = each(
    "3/5 note: want bench 300x1",
    "bench 315x1, 325x5 next week",
    "bench 315 3x5, skipped last set",
    "bench with belt tomorrow 405x1",
    "bench goals: 405x1",
  )
  expect problems_in("3/4/19\n{line}") == [(2, :maybe_not_lifted)]
  expect problems_in("3/4/19 planned\nsquat 500x1") == [(1, :title_changes_sets)]
}

test "a miss isn't an exercise in the plural, or without its apostrophe" {
  words = each("misses", "bench fails:", "didnt get")
  expect problems_in("3/4/19\nbench 315x1\n{words} 405x1") == [(3, :maybe_not_lifted)]
}

test "a plan is never recorded, wherever its word stands" {
  word = each("plan", "plans", "planned", "goal", "goals", "skipped", "next week", "tomorrow")
  for line in [
    "W bench 405x1",
    "bench W: 405x1",
    "bench (W):\n405x1",
    "bench w/ belt, W 405x1",
    "bench 405x1 W",
    "bench 405x1 (belt, W)",
    "bench 315x1, W 405x1",
    "bench 315x1, 405x1 for W",
    "bench 315x1\nW 405x1",
    "bench 315x1\n+ W 405x1",
    "3/5 W: bench 405x1",
  ] {
    expect sets_in(line.replace("W", word)) is none
  }
}

test "no lift in a note, or beside any form of a word for a miss, counts for records" {
  word = each("note", "notes", "miss", "misses", "fails", "attempts", "tries", "couldnt get")
  for start in ["", "- ", "bench ", "3/5 ", "3/5 cold, ", "alias z = {word}\n"] {
    written = if start.starts_with("alias") { "z" } else { word }
    sets = sets_in("{start}{written}: bench 405x1") else continue
    expect sets.all(set => not set.counts_for_records)
  }
}

test "no lift is recorded if 'was' or 'were' leads into it" {
  word = each("was", "Were", "z")
  for words in [
    "W", "PR W", "W at", "top set W", "top set - W", "W easy", "W w/ belt", "warmups W",
  ] {
    for group in ["405x1", "3x5 @ 405", "bw+25x5"] {
      for line in [
        "squat S",
        "S",
        "3/5 squat S",
        "squat:\nS",
        "squat 385x1\nS",
        "squat 385x1\n(S)",
        "squat 385x1 (S)",
        "squat 385x1, S",
        "squat 135x5, 385x1. S, 225x8",
        "squat 385x1 then S",
      ] {
        said = "{words.replace("W", word)} {group}"
        expect sets_in("alias z = was\n{line.replace("S", said)}") is none
      }
    }
  }

  for start in ["{word} squat", "squat {word}:", "squat ({word} sore),", "3/5 {word} cold, squat"] {
    expect sets_in("alias z = was\n{start} 405x1") is none
  }
}

test "a 'was' or 'were' that leads into no lift changes none" {
  word = each("was", "were")
  for lines in [
    "dl 455x1 W easy, 475x1",
    "dl 455x1 (W easy) 475x1",
    "dl 455x1, W easy - 475x1",
    "dl 455x1, top set (W easy) 475x1",
    "dl 455x1, 475x1 W spotted",
    "dl 455x1, last rep W helped\n475x1",
    "3/5 W cold\nnote: PR W 500x1\ndl 455x1",
    "dl w/ belt, W easy:\n455x1",
  ] {
    expect sets_in(lines.replace("W", word)) is some(sets)
      and sets == sets_in(lines.replace("W", ""))
  }
}

test "a lift that's only mentioned is refused" with scenarios {
  expect_refusal(each("squat 385x1 (PR was 405x1)", "squat 315x5 (was 305x5)"), 2, "'note'")
}
