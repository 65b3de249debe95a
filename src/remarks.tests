import ./helpers { shown }
import ./tokens { tokenize }
import ./weights { Weight }

fn details_of(text: Str) -> List<Detail> { read_remark(tokenize(text), :after_group).details }

// Applies a remark that follows the second of two singles.
fn two_singles(text: Str) -> List<LoggedSet> {
  var singles = List.filled(2, LoggedSet(Weight { amount: 405, unit: :lb }, 1))
  read_remark(tokenize(text), :after_group).apply(edit singles, 1, Dialect {})
  singles
}

test "details are picked out of a remark" {
  expect details_of(
    each("w/ chains", "+ 80 lb chains", "two chains", "with 2 chains", "80 lb of chain")
  ) == [:chains]
  expect details_of("belt and knee wraps @ 8.5 felt easy") == [:gear, :effort, :comment]
  expect details_of("reverse bands") == [:reverse_bands]
  expect details_of(each("no chains", "w/o belt", "no spot")) == [:comment]
}

test "words that may mean a miss are never taken as harmless" {
  expect details_of(each("Joe grabbed it", "no good", "not good", "✗", "?")).has(:unknown)
}

test "a remark that may hide sets is refused" {
  expect details_of(
    each("335", "twice", "one more", "kg", "@ 315", "chains x 2")
  ) fails :stray_number
}

test "a remark is about the latest group, unless it says all or both" {
  expect two_singles("chains").map(set => set.details.size) == [0, 1]
  expect two_singles("both with chains").map(set => set.details.size) == [1, 1]
  expect two_singles(each("warm-up", "warm up set", "wu")).map(set => set.written_role)
    == [none, :warmup]
  expect two_singles("missed with belt").map(set => set.outcome) == [:completed, :missed]
  expect two_singles("both missed") fails :unclear_outcome
}

test "gear that lifts the bar makes a set assisted" {
  expect two_singles(each("slingshot", "reverse band"))[1].outcome == :assisted
}

test "a set isn't mistaken for an amount of chain" {
  expect shown("sq 315x1,1 + chains") == "squat: 315x1 chains, 315x1 chains"
  expect shown(
    each("sq 315x5,4 chains", "sq 315x5 chains 335", "sq with chains 135, 315x5")
  ) fails :stray_number
}
