// Reads a phrase such as "last one missed", and applies it to the group of sets that it's about.
//
// Only the phrases listed here are accepted. Picking the word "missed" out of any other, such as
// "almost missed" or "missed the second", would change the wrong set.
import ./dialect { Dialect }
import ./problems { Problem }
import ./sets { LoggedSet, Outcome, Reps, all_follow_from }
import ./tokens { whole_number }

pub table outcome_named(word: Str) -> Outcome? {
  "missed" or "miss" or "failed" or "fail" or "f" => :missed
  "bailed" or "dumped" or "bombed" => :missed
  "assisted" or "assist" or "helped" or "help" or "forced" => :assisted
  "spot" or "spotted" or "spotter" => :assisted
  else                             => none
}

// The part of a group that a phrase is about.
type Scope = unstated | every_set | last_one | last_sets(Int) | last_reps(Int)

// Whether the scope takes in this one of a group's sets.
spec fn covers(scope: Scope, at: Int, size: Int) -> Bool {
  match scope {
    :unstated | :every_set => true
    :last_sets(count) => at >= size - count
    :last_one | :last_reps(_) => at == size - 1
  }
}

pub spec fn is_phrase_word(word: Str) -> Bool {
  word is "got" | "it" | "only" | "but" | "all" | "both" | "last" | "one" | "set" | "sets" | "rep"
      | "reps"
    or outcome_named(word) is not none
    or whole_number(word) is not none
}

pub fn mentions_outcome(words: [Text]) -> Bool {
  words.any(word => word == "got" or outcome_named(word) is not none)
}

pub fn apply_outcome(edit group: [LoggedSet], words: [Text], dialect: Dialect) {
  require group.size > 0
  claim if succeeds { all_follow_from(group, old group) }
  claim if succeeds {
    every at, set in group { set.is_marked_pr == (old group)[at].is_marked_pr }
  }

  claim if succeeds {
    every word in words { is_phrase_word(word) }
  }

  // Whatever the phrase, it's about the last set. Only "last" or "got" can spare the others.
  claim if succeeds { group[group.size - 1].outcome is not :completed }
  claim if succeeds and words.any(word => word == "got" or outcome_named(word) == :missed) {
    group[group.size - 1].outcome is :missed
  }

  claim if succeeds and not words.has("last") and not words.has("got") {
    every set in group { set.outcome is not :completed }
  }

  outcomes = words.filter_map(word => outcome_named(word))
  if outcomes.has(:missed) and outcomes.has(:assisted) { fail Problem.unclear_outcome }

  // With one set, and not two reps, "both" takes in a set that's written somewhere else.
  if words.has("both") and group is [only] and only.intended_reps != 2 {
    fail Problem.unclear_outcome
  }

  rest = words.filter(word => outcome_named(word) is none and word is not "it" | "only" | "but")
  if rest.find_where(word => word == "got") is some(at) {
    if outcomes.has(:assisted) { fail Problem.unclear_outcome }
    apply_got(edit group, read_scope(rest[..at]), rest[at + 1..])
  } else if outcomes.has(:missed) {
    apply_miss(edit group, read_scope(rest), dialect)
  } else {
    apply_help(edit group, read_scope(rest))
  }
}

fn read_scope(words: [Text]) -> Scope {
  match words {
    [] => :unstated
    ["all"] | ["all", "sets"] | ["both"] => :every_set
    ["last"] | ["last", "one"] => :last_one
    ["last", "set"] => :last_sets(1)
    ["last", "rep"] => :last_reps(1)
    ["last", count, "sets"] => :last_sets(read_count(count))
    ["last", count, "reps"] => :last_reps(read_count(count))
    else => fail Problem.unclear_outcome
  }
}

fn read_count(word: Str) -> Int {
  count = whole_number(word) else fail Problem.unclear_outcome
  if count < 1 { fail Problem.unclear_outcome }
  count
}

// "got 3" says just how far the last set went, so it may follow "last set missed".
fn apply_got(edit group: [LoggedSet], scope: Scope, words: [Text]) {
  require group.size > 0
  claim if succeeds { all_follow_from(group, old group) }
  claim if succeeds {
    every at, set in group {
      if at == group.size - 1 {
        set.outcome is :missed and whole_number(words[0]) == set.reps
      } else {
        set == (old group)[at]
      }
    }
  }

  // Reps that were written down, and not guessed, stay as they are.
  claim if succeeds {
    every at, set in old group {
      if set.outcome is :missed and set.guess is none { group[at].reps == set.reps }
    }
  }

  if words is not [_] | [_, "rep" | "reps"] { fail Problem.unclear_outcome }
  reps = whole_number(words[0]) else fail Problem.unclear_outcome

  last = group.size - 1
  is_about_last_set = match scope {
    :last_one | :last_sets(1) => true
    :unstated => last == 0 or group.find_where(set => set.outcome is :missed) == last
    :every_set | :last_sets(_) | :last_reps(_) => false
  }

  has_other_count =
    group[last].outcome is :missed and group[last].guess is none and group[last].reps != reps
  if not is_about_last_set or has_other_count { fail Problem.unclear_outcome }
  miss_after(edit group[last], reps)
}

fn apply_miss(edit group: [LoggedSet], scope: Scope, dialect: Dialect) {
  require group.size > 0
  claim if succeeds { all_follow_from(group, old group) }
  claim if succeeds {
    every at, set in group {
      if covers(scope, at, group.size) { set.outcome is :missed } else { set == (old group)[at] }
    }
  }

  claim if succeeds {
    every at, set in old group {
      if covers(scope, at, group.size) and set.outcome is not :missed {
        group[at].reps == match scope {
          :last_reps(count) => set.intended_reps - count
          :last_one if dialect.last_one is :rep => set.intended_reps - 1
          else => 0
        }
      }
    }
  }

  // In "5,5,4, last one missed", the 4 may or may not have the miss taken off already.
  if group.any(set => set.intended_reps != group[0].intended_reps) { fail Problem.miss_in_list }

  match scope {
    :unstated if group.size > 1 => fail Problem.unclear_outcome
    :unstated | :every_set => miss_last_sets(edit group, group.size)
    :last_sets(count) => miss_last_sets(edit group, count)
    :last_reps(count) => miss_last_reps(edit group, count)
    :last_one if dialect.last_one is :set => miss_last_sets(edit group, 1)
    :last_one => miss_last_reps(edit group, 1)
  }

  edit last = group[group.size - 1]
  if scope is :last_one and last.reps > 0 { last.guess = :last_rep_missed }
}

fn miss_last_sets(edit group: [LoggedSet], count: Int) {
  if count > group.size { fail Problem.impossible_outcome }
  for edit set in group[group.size - count..] {
    if set.outcome is :missed { continue }
    miss_after(edit set, 0)
    if set.intended_reps > 1 { set.guess = :no_reps_completed }
  }
}

fn miss_last_reps(edit group: [LoggedSet], count: Int) {
  edit last = group[group.size - 1]
  if last.outcome is :missed { fail Problem.unclear_outcome }
  miss_after(edit last, last.intended_reps - count)
}

fn miss_after(edit set: LoggedSet, completed: Int) {
  if set.has_final_reps { fail Problem.unclear_outcome }
  if completed >= set.intended_reps { fail Problem.impossible_outcome }
  set.reps = Reps.of(completed) else fail Problem.impossible_outcome
  set.outcome = :missed
  set.guess = none
}

fn apply_help(edit group: [LoggedSet], scope: Scope) {
  require group.size > 0
  claim if succeeds { all_follow_from(group, old group) }
  claim if succeeds {
    every at, set in old group {
      group[at]
        == if covers(scope, at, group.size) and set.outcome is :completed {
          LoggedSet { ..set, outcome: :assisted }
        } else {
          set
        }
    }
  }

  count = match scope {
    :unstated | :every_set => group.size
    :last_sets(sets) => sets
    :last_reps(reps) if reps > group[group.size - 1].intended_reps =>
      fail Problem.impossible_outcome
    :last_one | :last_reps(_) => 1
  }

  if count > group.size { fail Problem.impossible_outcome }
  for edit set in group[group.size - count..] { set.add_help() }
}
