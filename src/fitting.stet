// Decides which named routine a session joins, and turns the warmups of its runs into work.
import ./discovery { Choice, Pattern }
import ./history { PerformedExercise, PerformedSet, shape_of, slot_count, work_of }
import ./named_routines { NamedRoutine, Prescription }
import ./notebooks { Entry, Session }
import ./shapes { Placement, best_start, is_placed }
import ./runs { find_run }

// A session's exercises as they are once it has joined the routine.
data Fit { routine: Size, exercises: List<PerformedExercise>, placements: List<Placement> }

// The visit is as it was, except that sets which he didn't call warmups may have become work.
spec fn is_promoted(visit: PerformedExercise, plain: PerformedExercise, entry: Entry) -> Bool {
  visit.exercise == plain.exercise
    and visit.sets.size == plain.sets.size
    and every at, set in plain.sets {
      visit.sets[at] == set
        or (visit.sets[at] == PerformedSet { ..set, role: :working }
          and entry.sets.get(at) is some(logged)
          and logged.written_role != :warmup)
    }
}

pub spec fn only_promotes(
  day: [PerformedExercise],
  plain: [PerformedExercise],
  entries: [Entry],
) -> Bool {
  day.size == plain.size
    and plain.size <= entries.size
    and every at, visit in day { is_promoted(visit, plain[at], entries[at]) }
}

pub spec fn is_template_of(routine: NamedRoutine, template: Pattern) -> Bool {
  template.name == routine.name and template.shape == routine.slots()
}

// Returns the routine that each session joins, if any.
pub fn join_routines(
  routines: [NamedRoutine],
  sessions: [Session],
  edit days: [List<PerformedExercise>],
) -> List<Choice?> {
  require days.size == sessions.size
  claim result.size == sessions.size
  claim every at, session in sessions {
    match result[at] {
      some(choice) => only_promotes(days[at], (old days)[at], session.entries)
        and is_placed(choice.template.shape, shape_of(days[at]), choice.placements)
        and any routine in routines { is_template_of(routine, choice.template) }
      none => days[at] == (old days)[at]
    }
  }

  var joined = List<Choice?>.filled(sessions.size, none)
  for at, session in sessions {
    found = best_fit(routines, session, days[at]) else continue
    routine = routines[found.routine]
    template = Pattern { name: routine.name, shape: routine.slots() }
    joined[at] = Choice { template, placements: found.placements }
    days[at] = found.exercises
  }

  joined
}

// The routine with the most sets wins, and then the first that was written.
fn best_fit(routines: [NamedRoutine], session: Session, day: [PerformedExercise]) -> Fit? {
  claim if result is some(found) {
    session.routines.has(found.routine)
      and found.routine < routines.size
      and only_promotes(found.exercises, day, session.entries)
      and is_placed(routines[found.routine].slots(), shape_of(found.exercises), found.placements)
  }

  var best: Fit? = none
  var most_sets = 0
  for routine in session.routines {
    sets = routines[routine].exercises.sum(planned => planned.slot.reps.size)
    if sets <= most_sets { continue }

    (exercises, placements) = fit(routines[routine], session.entries, day) else continue
    best = Fit { routine, exercises, placements }
    most_sets = sets
  }

  best
}

spec fn has_room(visit: PerformedExercise, planned: Prescription, first_set: Size) -> Bool {
  visit.exercise == planned.slot.exercise
    and first_set + planned.slot.reps.size <= work_of(visit).size
}

// Each of the routine's exercises takes the first visit that fits, after that of the one before.
fn fit(
  routine: NamedRoutine,
  entries: [Entry],
  day: [PerformedExercise],
) -> (List<PerformedExercise>, List<Placement>)? {
  require entries.size == day.size
  claim if result is some((exercises, placements)) {
    only_promotes(exercises, day, entries)
      and is_placed(routine.slots(), shape_of(exercises), placements)
  }

  var exercises = List<PerformedExercise>(), placements = List<Placement>()
  var slot: Size = 0
  spec var visits: [Int] = []  // Where each placement is among the exercises.
  for at, done in day {
    invariant only_promotes(exercises, day[..at], entries) and slot == slot_count(exercises)

    invariant visits.size == placements.size and every index, placement in placements {
      0 <= visits[index] < at
        and placement.slot < slot
        and placement.slot == slot_count(exercises[..visits[index]])
        and has_room(exercises[visits[index]], routine.exercises[index], placement.first_set)
    }

    var visit = done
    if routine.exercises.get(placements.size) is some(planned)
        and fit_visit(planned, entries[at], edit visit, is_first: placements.is_empty())
          is some(first_set) {
      placements.push(Placement { slot, first_set })
      spec visits = visits + [at]
    }

    if visit.sets.any(set => set.role is :working) { slot += 1 }
    exercises.push(visit)
  }

  if placements.size == routine.exercises.size { (exercises, placements) } else { none }
}

// Makes work of the scheme's sets, and returns where they begin among the visit's working sets.
fn fit_visit(
  planned: Prescription,
  entry: Entry,
  edit visit: PerformedExercise,
  is_first: Bool,
) -> Size? {
  claim is_promoted(visit, old visit, entry)
  claim if result is some(first_set) { has_room(visit, planned, first_set) }

  if visit.exercise != planned.slot.exercise { return none }

  reps = planned.slot.reps
  if not (is_first or planned.has_slashes or planned.slot.last_set_plus) {
    worked = visit.working_sets().map(set => set.intended_reps)
    return if worked.size >= reps.size { best_start(reps, worked) } else { none }
  }

  start = try find_run(planned, entry.sets, visit.sets)
  for edit set in visit.sets[start..start + reps.size] { set.role = :working }
  proof run_is_among_work(visit, start, start + reps.size)
  visit.sets[..start].count(set => set.role is :working)
}

proof fn run_is_among_work(visit: PerformedExercise, start: Int, end: Int) {
  require 0 <= start <= end <= visit.sets.size
  require every at in start..end { visit.sets[at].role is :working }
  claim visit.sets[..start].count(set => set.role is :working) + end - start <= work_of(visit).size
  decreases end - start

  if start < end { run_is_among_work(visit, start + 1, end) }
}
