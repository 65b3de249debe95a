// What the notebook says about one set.
import ./details { Detail }
import ./weights { Weight }

pub const max_reps = 1000

pub type Reps = Int where 0 <= it <= max_reps
pub type Outcome = completed | assisted | missed
pub type Role = warmup | working

// What we assumed, where the notebook doesn't say how far a missed set got.
pub type Guess = last_rep_missed | no_reps_completed

pub data LoggedSet {
  weight: Weight,
  intended_reps: Reps,
  reps: Reps,  // These are the reps that were completed.
  outcome: Outcome,
  guess: Guess? = none,
  marked_role: Role? = none,
  details: List<Detail> = [],
}

// Zero reps, as in 405x0, is a missed single.
pub fn LoggedSet.new(weight: Weight, reps: Reps) -> LoggedSet {
  outcome: Outcome = if reps == 0 { :missed } else { :completed }
  LoggedSet { weight, intended_reps: max(reps, 1), reps, outcome }
}

pub fn LoggedSet.mark_assisted(edit self) {
  if @outcome is :completed { @outcome = :assisted }
}

pub fn LoggedSet.add_detail(edit self, detail: Detail) {
  @details.push_unique(detail)
  if detail.assists() { @mark_assisted() }
}

pub fn LoggedSet.add_details(edit self, details: [Detail]) {
  for detail in details { @add_detail(detail) }
}
