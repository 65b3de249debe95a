// Finds the consecutive sets that a routine's scheme stands for, in one visit to an exercise.
//
// A visit's sets are given twice, since only the logged ones say which roles he wrote himself.
import ./history { PerformedSet }
import ./named_routines { Prescription }
import ./sets { LoggedSet }

pub spec fn is_run(
  planned: Prescription,
  logged: [LoggedSet],
  sets: [PerformedSet],
  start: Int,
) -> Bool {
  last = start + planned.slot.reps.size - 1
  0 <= start <= last < min(sets.size, logged.size) and every at in start..last + 1 {
    target = planned.slot.reps[at - start]
    logged[at].written_role != :warmup
      and (sets[at].role is :working or (planned.has_slashes and at < last))
      and if planned.slot.last_set_plus and at == last {
        sets[at].intended_reps >= target
          and (at == start or sets[at].written.mass() >= sets[at - 1].written.mass())
      } else {
        sets[at].intended_reps == target
      }
  }
}

// Of two runs, the one whose last set is heavier wins, and then the earlier.
spec fn is_preferred(sets: [PerformedSet], size: Int, start: Int, other: Int) -> Bool {
  last = sets.get(start + size - 1) else return false
  other_last = sets.get(other + size - 1) else return false
  last.written.mass() > other_last.written.mass()
    or (last.written.mass() == other_last.written.mass() and start <= other)
}

// Returns where the run begins.
pub fn find_run(planned: Prescription, logged: [LoggedSet], sets: [PerformedSet]) -> Size? {
  require logged.size == sets.size
  claim if result is some(start) { is_run(planned, logged, sets, start) }
  claim every other in 0..sets.size {
    if is_run(planned, logged, sets, other) {
      result is some(start) and is_preferred(sets, planned.slot.reps.size, start, other)
    }
  }

  size = planned.slot.reps.size
  var best: Size? = none
  var heaviest = -1
  for start in 0..sets.size - size + 1 {
    invariant match best {
      some(found) => found < start
        and is_run(planned, logged, sets, found)
        and heaviest == sets[found + size - 1].written.mass()
      none => heaviest == -1
    }

    if logged[start..start + size].any(set => set.written_role == :warmup) { continue }

    mass = sets[start + size - 1].written.mass()
    if mass > heaviest and follows_scheme(sets[start..start + size], planned) {
      best = start
      heaviest = mass
    }
  }

  best
}

fn follows_scheme(run: [PerformedSet], planned: Prescription) -> Bool {
  (earlier, last) = (run[..run.size - 1], run[run.size - 1])
  for at, set in earlier {
    if set.intended_reps != planned.slot.reps[at] { return false }
    if set.role is :warmup and not planned.has_slashes { return false }
  }

  if last.role is :warmup { return false }

  target = planned.slot.reps[earlier.size]
  if not planned.slot.last_set_plus { return last.intended_reps == target }

  is_back_off = earlier.last() is some(before) and last.written.mass() < before.written.mass()
  last.intended_reps >= target and not is_back_off
}
