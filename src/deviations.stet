// Lists how a session differs from its template. It can't lack a set, so there's no such case.
import ./history { PerformedExercise, PerformedSet, slot_count, work_of }
import ./shapes { Placement, Slot }
import ./sets { Reps }

pub type Kind = extra_exercise | extra_set | different_reps

// Both numbers count from 1: the exercise among the session's, and the set among its working sets.
pub data Deviation {
  kind: Kind,
  exercise_number: Int,
  working_set: Int? = none,
  template_reps: Reps? = none,
  reps: Reps? = none,
}

// Whether the deviation tells of a real difference, and has all of its numbers right.
pub spec fn is_real(
  deviation: Deviation,
  day: [PerformedExercise],
  template: [Slot],
  placements: [Placement],
) -> Bool {
  index = deviation.exercise_number - 1
  if not (0 <= index < day.size) { return false }

  working = work_of(day[index])
  if working.size == 0 { return false }
  match placements.find_where(placement => placement.slot == slot_count(day[..index])) {
    some(at) => at < template.size
      and is_real_for_set(deviation, working, template[at], placements[at].first_set)
    none => deviation
      == Deviation { kind: :extra_exercise, exercise_number: deviation.exercise_number }
  }
}

spec fn is_real_for_set(
  deviation: Deviation,
  working: [PerformedSet],
  planned: Slot,
  first_set: Int,
) -> Bool {
  number = deviation.working_set else return false
  if not (1 <= number <= working.size and deviation.reps == working[number - 1].reps) {
    return false
  }

  if first_set < number <= first_set + planned.reps.size {
    (reps, target) = (working[number - 1].reps, planned.reps[number - 1 - first_set])
    is_plus_set = planned.last_set_plus and number == first_set + planned.reps.size
    deviation.kind is :different_reps
      and deviation.template_reps == target
      and if is_plus_set { reps < target } else { reps != target }
  } else {
    deviation.kind is :extra_set and deviation.template_reps is none
  }
}

// The placements are those of the template in the day's shape.
pub fn deviations_of(
  day: [PerformedExercise],
  template: [Slot],
  placements: [Placement],
) -> List<Deviation> {
  // Each real difference is listed once, and nothing else is.
  claim every deviation: Deviation {
    result.count_of(deviation) == if is_real(deviation, day, template, placements) { 1 } else { 0 }
  }

  var found = List<Deviation>(), slot = 0
  for index, done in day {
    invariant slot == slot_count(day[..index])
    invariant every deviation: Deviation {
      found.count_of(deviation)
        == if deviation.exercise_number <= index and is_real(deviation, day, template, placements) {
          1
        } else {
          0
        }
    }

    working = done.working_sets()
    if working.is_empty() { continue }  // Warmups alone take no slot in the shape.

    exercise_number = index + 1
    if placements.find_where(placement => placement.slot == slot) is some(at) {
      found.append(set_deviations(exercise_number, working, template[at], placements[at].first_set))
    } else {
      found.push(Deviation { kind: :extra_exercise, exercise_number })
    }

    slot += 1
  }

  found
}

fn set_deviations(
  exercise_number: Int,
  working: [PerformedSet],
  planned: Slot,
  first_set: Size,
) -> List<Deviation> {
  claim every deviation: Deviation {
    result.count_of(deviation)
      == if deviation.exercise_number == exercise_number
          and is_real_for_set(deviation, working, planned, first_set) {
            1
          } else {
            0
          }
  }

  var found = List<Deviation>()
  for index, set in working {
    template_reps: Reps? = planned.reps.get(index - first_set)
    if template_reps == set.reps { continue }

    is_plus_set = planned.last_set_plus and index - first_set == planned.reps.size - 1
    if is_plus_set and template_reps is some(target) and set.reps > target { continue }

    kind: Kind = if template_reps is none { :extra_set } else { :different_reps }
    found.push(Deviation {
      kind,
      exercise_number,
      working_set: index + 1,
      template_reps,
      reps: set.reps,
    })
  }

  found
}
