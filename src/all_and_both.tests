// Which sets an "all" or a "both" takes in.
import ./helpers { read_line, sets_in, shown }

test "an 'all' or a 'both' may be about one group's sets or reps" {
  expect shown("sq 405 2x1 {each("both", "all", "all sets")} missed, 315x5")
    == "squat: 405x0 missed, 405x0 missed, 315x5"
  expect shown("sq 405 2x1 assisted (both)") == "squat: 405x1 assisted, 405x1 assisted"
  expect shown("sq 405x2 {each("both", "all")} helped") == "squat: 405x2 assisted"
}

test "'all' and 'both' spread a detail to the line's later sets, but not a role" {
  expect shown("sq 385x1 {each("both", "all")} with chains, 405x1")
    == "squat: 385x1 chains, 405x1 chains"
  expect read_line("sq 135x5, 225x5 both warmups, 315x5").sets.map(set => set.written_role)
    == [:warmup, :warmup, none]
}

test "an 'all' or a 'both' that may stretch a miss or help to other sets is refused" {
  remark = each("missed (both)", "(both - missed)", "assisted, all sets", "slingshot (both)")
  expect shown("bp {each("385x1, ", "")}405x1 {remark}") fails :words_between_sets
  expect shown("bp 385x1 both {each("missed", "helped")}, 405x1") fails :unclear_outcome
}

test "an 'all' or a 'both' isn't dropped from a remark about the last rep" {
  remark = each("last rep helped, all sets", "last rep missed (both)", "both, last rep missed")
  expect shown("bp 315 2x5, {remark}") fails :unclear_outcome
}

test "no set counts for records if a miss or help is said to be on all of them" {
  scheme = each("2x1", "2x2", "2x5")
  for which in ["", "last one", "last rep", "last 2 reps", "last set"] {
    for word in ["missed", "helped", "got 1"] {
      remark = "{which} {word}"
      for all in ["all", "all sets", "both", "both sets"] {
        for rest in ["{remark} ({all})", "{remark}, belt, {all}", "{all}, {remark}"] {
          sets = sets_in("bench 315 {scheme}, {rest}") else continue
          expect sets.all(set => not set.counts_for_records)
        }
      }
    }
  }
}

test "a warmup that's over doesn't say what a 'both' in front of one set is about" {
  expect shown("warmups, then with both 340x5", read_line("dl:").subject) fails :words_between_sets
  expect shown("dl 340x5, both + warmups") == "deadlift: 340x5 comment"
}
