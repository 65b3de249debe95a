// Reads a phrase such as "last one missed", and applies it to the group of sets that it's about.
//
// Only the phrases listed here are accepted. Picking the word "missed" out of any other, such as
// "almost missed" or "missed the second", would mark the wrong set.
import ./dialect { Dialect }
import ./problems { Problem }
import ./sets { LoggedSet, Outcome, Reps }
import ./tokens { whole_number }

pub table outcome_named(word: Str) -> Outcome? {
  "missed" or "miss" or "failed" or "fail" or "f" => :missed
  "bailed" or "dumped" or "bombed" => :missed
  "assisted" or "assist" or "helped" or "help" or "forced" => :assisted
  "spot" or "spotted" or "spotter" => :assisted
  else                             => none
}

// The part of a group that a phrase is about.
type Scope = unstated | every_set | last_one | last_sets(Int) | last_reps(Int)

pub fn mentions_outcome(words: [Text]) -> Bool {
  words.any(word => word == "got" or outcome_named(word) is not none)
}

pub fn apply_outcome(edit group: [LoggedSet], words: [Text], dialect: Dialect) {
  require group.size > 0

  outcomes = words.filter_map(word => outcome_named(word))
  if outcomes.has(:missed) and outcomes.has(:assisted) { fail Problem.unclear_outcome }

  // With one set, and not two reps, "both" takes in a set that's written somewhere else.
  if words.has("both") and group is [only] and only.intended_reps != 2 {
    fail Problem.unclear_outcome
  }

  rest = words.filter(word => outcome_named(word) is none and word is not "it" | "only" | "but")
  if rest.find_where(word => word == "got") is some(at) {
    if outcomes.has(:assisted) { fail Problem.unclear_outcome }
    mark_got(edit group, read_scope(rest[..at]), rest[at + 1..])
  } else if outcomes.has(:missed) {
    mark_missed(edit group, read_scope(rest), dialect)
  } else {
    mark_assisted(edit group, read_scope(rest))
  }
}

fn read_scope(words: [Text]) -> Scope {
  match words {
    [] => :unstated
    ["all"] | ["all", "sets"] | ["both"] => :every_set
    ["last"] | ["last", "one"] => :last_one
    ["last", "set"] => :last_sets(1)
    ["last", "rep"] => :last_reps(1)
    ["last", count, "sets"] => :last_sets(read_count(count))
    ["last", count, "reps"] => :last_reps(read_count(count))
    else => fail Problem.unclear_outcome
  }
}

fn read_count(word: Str) -> Int {
  count = whole_number(word) else fail Problem.unclear_outcome
  if count < 1 { fail Problem.unclear_outcome }
  count
}

// "got 3" says just how far the last set went, so it may follow "last set missed".
fn mark_got(edit group: [LoggedSet], scope: Scope, words: [Text]) {
  if words is not [_] | [_, "rep" | "reps"] { fail Problem.unclear_outcome }
  reps = whole_number(words[0]) else fail Problem.unclear_outcome

  last = group.size - 1
  is_about_last_set = match scope {
    :last_one | :last_sets(1) => true
    :unstated => last == 0 or group.find_where(set => set.outcome is :missed) == last
    :every_set | :last_sets(_) | :last_reps(_) => false
  }

  if not is_about_last_set { fail Problem.unclear_outcome }
  miss_after(edit group[last], reps)
}

fn mark_missed(edit group: [LoggedSet], scope: Scope, dialect: Dialect) {
  // In "5,5,4, last one missed", the 4 may or may not have the miss taken off already.
  if group.any(set => set.intended_reps != group[0].intended_reps) { fail Problem.miss_in_list }

  match scope {
    :unstated if group.size > 1 => fail Problem.unclear_outcome
    :unstated | :every_set => miss_last_sets(edit group, group.size)
    :last_sets(count) => miss_last_sets(edit group, count)
    :last_reps(count) => miss_last_reps(edit group, count)
    :last_one if dialect.last_one is :set => miss_last_sets(edit group, 1)
    :last_one => miss_last_reps(edit group, 1)
  }

  edit last = group[group.size - 1]
  if scope is :last_one and last.reps > 0 { last.guess = :last_rep_missed }
}

fn miss_last_sets(edit group: [LoggedSet], count: Int) {
  if count > group.size { fail Problem.impossible_outcome }
  for edit set in group[group.size - count..] {
    if set.outcome is :missed { continue }
    miss_after(edit set, 0)
    if set.intended_reps > 1 { set.guess = :no_reps_completed }
  }
}

fn miss_last_reps(edit group: [LoggedSet], count: Int) {
  edit last = group[group.size - 1]
  if last.outcome is :missed { fail Problem.unclear_outcome }
  miss_after(edit last, last.intended_reps - count)
}

fn miss_after(edit set: LoggedSet, completed: Int) {
  if completed >= set.intended_reps { fail Problem.impossible_outcome }
  set.reps = Reps.of(completed) else fail Problem.impossible_outcome
  set.outcome = :missed
  set.guess = none
}

fn mark_assisted(edit group: [LoggedSet], scope: Scope) {
  count = match scope {
    :unstated | :every_set => group.size
    :last_sets(sets) => sets
    :last_one | :last_reps(_) => 1
  }

  if count > group.size { fail Problem.impossible_outcome }
  for edit set in group[group.size - count..] { set.mark_assisted() }
}
