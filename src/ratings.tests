// A rating of effort, as in "RPE 9", mustn't be taken for reps or sets.
import server/scenarios
import ./commands { expect_refusal }
import ./helpers { sets_in }

test "an RPE with its rating after it changes no set" {
  group =
    each("185x5", "185x5,5,4", "185x5, 9", "185x5/5/4", "185 3x5", "3x5 @ 185", "185x5+ got 8")
  for effort in ["RPE 8", "rpe8.5", "@ RPE 10", "(RPE 6)", "@9"] {
    expect sets_in("row {group} {effort}") is some(sets) and sets == sets_in("row {group}")
  }
}

test "an RPE that takes no reps for its rating is just a word that isn't understood" {
  line = each(
    "185x5 @ 9 W",
    "185x5, W",
    "185x5 (W)",
    "185x5,4 W @ 8",
    "3x5 @ 185 W",
    "185x5 for 3 sets W",
  )
  expect sets_in("row {line.replace("W", "RPE")}") is some(sets)
    and sets == sets_in("row {line.replace("W", "w/ Joe")}")
}

test "a number that may be the rating of the RPE after it is never taken for reps or sets" {
  rating = each("6", "9", "10")
  for group in [
    "405x1, N", "405x1,N", "405x5/5/N", "bw x5, 5, N", "405 x N", "405 for N reps", "405 3xN",
    "405x1xN", "405x1+ got N",
  ] {
    for end in ["", ", 315x5", " easy", " 80 lb chains", " - PR"] {
      for before in ["", "135x5, ", "135x5\n"] {
        expect sets_in("squat {before}{group.replace("N", rating)} RPE{end}") is none
      }
    }
  }

  for word in ["(RPE)", "- rpe", "@ RPE"] { expect sets_in("squat 405x1, {rating} {word}") is none }
}

test "a rating in front of RPE is refused" with scenarios {
  expect_refusal("squat 405x1, 9 RPE", 2, "Write '405x1 RPE 9'")
}
