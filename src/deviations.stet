// Lists how a session differs from its template. It can't lack a set, so there's no such case.
import ./history { PerformedExercise, PerformedSet }
import ./routines { Placement, Slot }
import ./sets { Reps }

pub type Kind = extra_exercise | extra_set | different_reps

// Both numbers count from 1: the exercise among the session's, and the set among its working sets.
pub data Deviation {
  kind: Kind,
  exercise_number: Int,
  working_set: Int? = none,
  template_reps: Reps? = none,
  reps: Reps? = none,
}

// The placements are those of the template in the day's routine.
pub fn deviations_of(
  day: [PerformedExercise],
  template: [Slot],
  placements: [Placement],
) -> List<Deviation> {
  var found = List<Deviation>(), slot = 0
  for index, done in day {
    working = done.working_sets()
    if working.is_empty() { continue }  // Warmups alone take no slot in the routine.

    exercise_number = index + 1
    if placements.find_where(placement => placement.slot == slot) is some(at) {
      found.append(
        set_deviations(exercise_number, working, template[at].reps, placements[at].first_set)
      )
    } else {
      found.push(Deviation { kind: :extra_exercise, exercise_number })
    }

    slot += 1
  }

  found
}

fn set_deviations(
  exercise_number: Int,
  working: [PerformedSet],
  planned: [Reps],
  first_set: Size,
) -> List<Deviation> {
  var found = List<Deviation>()
  for index, set in working {
    template_reps: Reps? = planned.get(index - first_set)
    if template_reps == set.reps { continue }

    kind: Kind = if template_reps is none { :extra_set } else { :different_reps }
    found.push(Deviation {
      kind,
      exercise_number,
      working_set: index + 1,
      template_reps,
      reps: set.reps,
    })
  }

  found
}
