// What the notebook says about one set.
import ./details { Detail }
import ./weights { Weight }

pub const max_reps = 1000

pub type Reps = Int where 0 <= it <= max_reps
pub type Outcome = completed | assisted | missed
pub type Role = warmup | working

// What we assumed, where the notebook doesn't say how far a missed set or a plus set got.
pub type Guess = last_rep_missed | no_reps_completed | only_target

pub data LoggedSet {
  weight: Weight,
  intended_reps: Reps,
  reps: Reps,  // These are the reps that were completed.
  outcome: Outcome,
  guess: Guess? = none,
  has_final_reps: Bool = false,  // He said what a plus set got, so no miss can take reps off it.
  written_role: Role? = none,
  is_marked_pr: Bool = false,  // He wrote PR after it, though that may not make it a record.
  details: List<Detail> = [],
}

// A set falls short of its intended reps just when it's missed.
pub spec fn is_consistent(set: LoggedSet) -> Bool {
  if set.outcome is :missed { set.reps < set.intended_reps } else { set.reps == set.intended_reps }
}

// All that remarks may do to a set. None takes back a miss, help, a detail or a PR.
pub spec fn follows_from(set: LoggedSet, earlier: LoggedSet) -> Bool {
  set.weight == earlier.weight
    and set.intended_reps == earlier.intended_reps
    and (is_consistent(set) or not is_consistent(earlier))
    and (set.outcome is :missed or earlier.outcome is not :missed)
    and (set.outcome is not :completed or earlier.outcome is :completed)
    and (set.is_marked_pr or not earlier.is_marked_pr)
    and every detail in earlier.details { set.details.has(detail) }
}

pub spec fn all_follow_from(sets: [LoggedSet], earlier: [LoggedSet]) -> Bool {
  sets.size == earlier.size and every at, set in sets { follows_from(set, earlier[at]) }
}

// The set may have gained help, details or a guess, but no miss or PR mark.
pub spec fn is_annotated(set: LoggedSet, earlier: LoggedSet) -> Bool {
  follows_from(set, earlier)
    and set.reps == earlier.reps
    and set.is_marked_pr == earlier.is_marked_pr
}

// Zero reps, as in 405x0, is a missed single.
pub fn LoggedSet.new(weight: Weight, reps: Reps) -> LoggedSet {
  outcome: Outcome = if reps == 0 { :missed } else { :completed }
  LoggedSet { weight, intended_reps: max(reps, 1), reps, outcome }
}

pub fn LoggedSet.add_help(edit self) {
  if @outcome is :completed { @outcome = :assisted }
}

pub fn LoggedSet.add_detail(edit self, detail: Detail) {
  @details.push_unique(detail)
  if detail.assists() { @add_help() }
}

pub fn LoggedSet.add_details(edit self, details: [Detail]) {
  claim follows_from(self, old self) and @reps == old @reps
  claim @is_marked_pr == old @is_marked_pr
  claim every detail in details { @details.has(detail) }
  claim if details.has(:slingshot) or details.has(:reverse_bands) { @outcome is not :completed }

  for detail in details { @add_detail(detail) }
}
