// Turns the notebook's sets into the app's: converted, with their roles and records.
import ./notebooks { Entry, Session }
import ./records { Bests, counts_for_records, is_marked_record }
import ./shapes { Shape, Slot }
import ./sets { LoggedSet, Outcome, Reps, Role }
import ./warmups { roles_of }
import ./weights { Hundredths, Unit, Weight }

pub data PerformedSet {
  weight: Hundredths,
  written: Weight,
  reps: Reps,
  intended_reps: Reps,
  role: Role,
  outcome: Outcome,
  counts_for_records: Bool,
  is_record: Bool,
}

pub data PerformedExercise { exercise: Text, sets: List<PerformedSet> }

spec fn keeps_set(performed: PerformedSet, logged: LoggedSet, unit: Unit) -> Bool {
  performed.written == logged.weight
    and performed.weight == logged.weight.amount_in(unit)
    and performed.reps == logged.reps
    and performed.intended_reps == logged.intended_reps
    and performed.outcome == logged.outcome
    and performed.counts_for_records == is_fair_lift(logged)
    and (if logged.outcome is :missed | :assisted { not performed.is_record })
    and if is_proud_lift(logged) {
      performed.is_record
    } else {
      is_fair_lift(logged) or not performed.is_record
    }
}

// He wrote PR after a lift that he finished by himself, and no word casts doubt on it.
spec fn is_proud_lift(set: LoggedSet) -> Bool {
  set.is_marked_pr
    and set.outcome is not :missed | :assisted
    and every detail in set.details { detail is not :unknown }
}

// He lifted just the weight on the bar, all the way and by himself, as far as we can tell.
spec fn is_fair_lift(set: LoggedSet) -> Bool {
  set.outcome is not :missed | :assisted
    and every detail in set.details { detail is :gear | :technique | :effort | :comment }
}

spec fn keeps_entry(performed: PerformedExercise, entry: Entry, unit: Unit) -> Bool {
  performed.exercise == entry.exercise
    and performed.sets.size == entry.sets.size
    and every at, set in entry.sets { keeps_set(performed.sets[at], set, unit) }
}

// Each set comes out once, in its place, and only a fair or a proud lift is a record.
pub spec fn keeps_entries(performed: [PerformedExercise], entries: [Entry], unit: Unit) -> Bool {
  performed.size == entries.size
    and every at, entry in entries { keeps_entry(performed[at], entry, unit) }
}

// Returns each session's exercises. Records depend on the order, so pass the oldest session first.
pub fn replay(sessions: [Session], unit: Unit) -> List<List<PerformedExercise>> {
  claim result.size == sessions.size
  claim every at, session in sessions { keeps_entries(result[at], session.entries, unit) }

  var bests = Map<Text, Bests>(), days = List<List<PerformedExercise>>()
  for session in sessions { days.push(replay_day(session.entries, unit, edit bests)) }
  days
}

fn replay_day(
  entries: [Entry],
  unit: Unit,
  edit bests: Map<Text, Bests>,
) -> List<PerformedExercise> {
  claim keeps_entries(result, entries, unit)

  roles = roles_by_exercise(entries)
  var day = List<PerformedExercise>(), sets_done = Map<Text, Size>()
  for entry in entries {
    edit done = sets_done.get_or_insert(entry.exercise, 0)
    edit own_bests = bests.get_or_insert(entry.exercise, Bests())
    day.push(replay_entry(entry, roles[entry.exercise][done..], unit, edit own_bests))
    done += entry.sets.size
  }

  day
}

// An exercise's sets are judged together, even if he does another between them.
fn roles_by_exercise(entries: [Entry]) -> Map<Text, List<Role>> {
  var sets = Map<Text, List<LoggedSet>>()
  for entry in entries { sets.get_or_insert(entry.exercise, []).extend(entry.sets) }
  Map.of_pairs(sets.map((exercise, own) => (exercise, roles_of(own))))
}

fn replay_entry(entry: Entry, roles: [Role], unit: Unit, edit bests: Bests) -> PerformedExercise {
  claim keeps_entry(result, entry, unit)

  var sets = List<PerformedSet>()
  for at, set in entry.sets {
    // A warmup with no PR mark isn't celebrated, but a later set has to beat it.
    is_best = bests.add(set)
    sets.push(PerformedSet {
      weight: set.weight.amount_in(unit),
      written: set.weight,
      reps: set.reps,
      intended_reps: set.intended_reps,
      role: roles[at],
      outcome: set.outcome,
      counts_for_records: counts_for_records(set),
      is_record: is_marked_record(set) or (is_best and roles[at] is :working),
    })
  }

  PerformedExercise { exercise: entry.exercise, sets }
}

pub fn PerformedExercise.working_sets(self) -> List<PerformedSet> {
  @sets.filter(set => set.role is :working)
}

pub spec fn work_of(done: PerformedExercise) -> [PerformedSet] {
  done.sets.filter(set => set.role is :working)
}

// Warmups alone take no slot in a shape.
pub spec fn slot_count(day: [PerformedExercise]) -> Int {
  day.count(done => work_of(done).size > 0)
}

spec fn is_slot_of(slot: Slot, done: PerformedExercise) -> Bool {
  slot.exercise == done.exercise and slot.reps == work_of(done).map(set => set.intended_reps)
}

// A shape has the reps that he set out to do, so a bad day doesn't look like a new program.
pub fn shape_of(day: [PerformedExercise]) -> Shape {
  claim every name: Text {
    result.sum(slot => if slot.exercise == name { slot.reps.size } else { 0 })
      == day.sum(done => if done.exercise == name {
        done.sets.count(set => set.role is :working)
      } else {
        0
      })
  }

  claim result.size == slot_count(day)
  claim every at, done in day {
    if work_of(done).size > 0 {
      result.get(slot_count(day[..at])) is some(slot) and is_slot_of(slot, done)
    }
  }

  var shape = List<Slot>()
  for done in day {
    reps = done.working_sets().map(set => set.intended_reps)
    if not reps.is_empty() { shape.push(Slot { exercise: done.exercise, reps }) }
  }

  shape
}
