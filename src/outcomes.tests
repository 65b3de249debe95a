import ./helpers { sets_in }
import ./tokens { tokenize }
import ./weights { Weight }

// Shows each set's completed reps, with m if it's missed, a if it's assisted and ? for a guess.
fn after(scheme: [Reps], phrases: Str, dialect: Dialect = Dialect {}) -> Text {
  var group = scheme.map(reps => LoggedSet(Weight { amount: 315, unit: :lb }, reps))
  for phrase in phrases.split(',') { apply_outcome(edit group, tokenize(phrase), dialect) }
  group
    .map(set => {
      mark = match set.outcome {
        :completed => ""
        :missed => "m"
        :assisted => "a"
      }

      "{set.reps}{mark}{if set.guess is none { "" } else { "?" }}"
    })
    .join(" ")
}

test "last one missed is the last rep, unless the dialect says the last set" {
  expect after([5, 5, 5], each("last one missed", "missed last")) == "5 5 4m?"
  expect after([5, 5, 5], "last one missed", Dialect { last_one: :set }) == "5 5 0m?"
  expect after([1, 1, 1], "last one missed") == "1 1 0m"
}

test "a miss that says how far he got needs no guess" {
  expect after([5, 5], "failed last rep") == "5 4m"
  expect after(
    [5, 5],
    each("last two reps missed", "last set got 3", "last set missed, only got 3"),
  ) == "5 3m"
  expect after([5], each("got 3 reps", "got 3, failed")) == "3m"
  expect after([1], "missed") == "0m"
}

test "a missed set is credited with no reps that weren't written" {
  expect after([5], "missed") == "0m?"
  expect after([5, 5, 5], "last 2 sets missed") == "5 0m? 0m?"
}

test "help keeps the reps, and doesn't undo a miss" {
  expect after([5, 5], "spotter helped") == "5a 5a"
  expect after([5, 5], each("last one assisted", "last 2 reps forced")) == "5 5a"
  expect after([5, 5], "last rep missed, assisted") == "5a 4m"
}

test "a phrase that could mean another set is refused" {
  phrase =
    each("missed", "almost missed", "second set missed", "missed last two", "got 2", "not assisted")
  expect after([5, 5, 5], phrase) fails :unclear_outcome
  expect after([5, 5, 4], "last one missed") fails :miss_in_list
}

test "he can't miss more than he tried" {
  phrase = each("last 3 sets missed", "last 6 reps missed", "last set got 5", "last 3 sets helped")
  expect after([5, 5], phrase) fails :impossible_outcome
}

test "every word for a miss or for help" {
  expect after([1], each("missed", "miss", "failed", "fail", "f", "bailed", "dumped", "bombed"))
    == "0m"
  expect after([1], each("assisted", "assist", "helped", "help", "forced")) == "1a"
  expect after([1], each("spot", "spotted", "spotter")) == "1a"
}

test "a count that can't be read is refused" {
  phrase = each(
    "last few reps missed",
    "last 0 sets helped",
    "got",
    "got some",
    "got 3 sets",
    "all got 3",
    "spotter got 3",
  )
  expect after([5], phrase) fails :unclear_outcome
}

test "help with more reps than the last set has isn't put on that set alone" {
  expect after([1, 1], "last 2 reps forced") fails :impossible_outcome
}

test "a second count of reps doesn't replace the first" {
  expect after([5], each("got 3, got 4", "last rep missed, got 2")) fails :unclear_outcome
}

test "no rep that was missed or helped is in a set that counts for records" {
  (count, reps, spoiled) = (each(1..=3), each(1..=3), each(1..=7))
  for word in ["missed", "forced"] {
    sets = sets_in("bench 315 {count}x{reps}, last {spoiled} reps {word}") else continue
    expect sets.filter(set => not set.counts_for_records).sum(set => set.intended_reps) >= spoiled
  }
}
