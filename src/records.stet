// Decides which sets are personal records.
import ./sets { LoggedSet }

pub fn counts_for_records(set: LoggedSet) -> Bool {
  claim if result { set.outcome is not :missed and set.outcome is not :assisted }
  claim if result { not set.details.has(:bands) and not set.details.has(:chains) }

  set.outcome is :completed and not set.details.any(detail => detail.rules_out_record)
}

// A PR mark overrules gear and earlier lifts, but not a miss, help, or words such as "almost".
pub fn is_marked_record(set: LoggedSet) -> Bool {
  set.is_marked_pr and set.outcome is :completed and not set.details.has(:unknown)
}

data Lift { mass: Int, reps: Int }

fn Lift.matches(self, other: Lift) -> Bool { @mass >= other.mass and @reps >= other.reps }

// One exercise's lifts that no other has bettered.
pub type Bests { lifts: List<Lift> }

pub fn Bests.new() -> Bests { Bests { lifts: [] } }

// Returns true for a record: no earlier set that counts had as much weight for as many reps.
pub fn Bests.add(edit self, set: LoggedSet) -> Bool {
  // A set that doesn't count is no record, and can't stand in the way of a later one.
  claim if not counts_for_records(set) { not result and @lifts == old @lifts }
  claim if counts_for_records(set) {
    result == not (old @lifts).any(best => best.mass >= set.weight.mass() and best.reps >= set.reps)
  }

  lift = Lift { mass: set.weight.mass(), reps: set.reps }
  if not counts_for_records(set) or @lifts.any(best => best.matches(lift)) { return false }

  @lifts.retain(best => not lift.matches(best))
  @lifts.push(lift)
  true
}
