// The shape of a workout, and how a template lines up with a session.
import json { Json }
import ./sets { Reps }

// An exercise, and the intended reps of each of its working sets.
pub data Slot {
  exercise: Text,
  reps: List<Reps>,
  last_set_plus: Bool = false,  // In a named shape, the last set may have more reps than this.
}

pub Slot is Json { omits_defaults = true }

// Weights aren't part of a shape, since they change from week to week.
pub type Shape = List<Slot>

// Where a template's slot was performed: in which of the session's slots, and from which set on.
pub data Placement { slot: Size, first_set: Size }

// Every set of the template has a set of its own in the session, and the order is the same.
pub spec fn is_placed(template: [Slot], session: [Slot], placements: [Placement]) -> Bool {
  placements.size == template.size
    and every at in 1..placements.size { placements[at - 1].slot < placements[at].slot }
    and every at, placement in placements {
      placement.slot < session.size
        and session[placement.slot].exercise == template[at].exercise
        and placement.first_set + template[at].reps.size <= session[placement.slot].reps.size
    }
}

// Each of the template's exercises has reps that the session's work on that exercise began with.
pub spec fn is_drawn_from(template: [Slot], session: [Slot]) -> Bool {
  every planned in template {
    any slot in session {
      slot.exercise == planned.exercise and planned.reps.is_prefix_of(slot.reps)
    }
  }
}

// Returns none if the template has a set that the session doesn't.
pub fn place(template: [Slot], session: [Slot]) -> List<Placement>? {
  claim if result is some(placements) { is_placed(template, session, placements) }

  var placements = List<Placement>()
  for slot, performed in session {
    planned = template.get(placements.size) else break
    if performed.reps.size >= planned.reps.size and performed.exercise == planned.exercise {
      placements.push(Placement { slot, first_set: best_start(planned.reps, performed.reps) })
    }
  }

  if placements.size == template.size { placements } else { none }
}

// Finds the run of sets that's most like the plan, so a heavy single before 3x5 is the extra one.
pub fn best_start(planned: [Reps], performed: [Reps]) -> Size {
  require planned.size <= performed.size
  claim result + planned.size <= performed.size

  var best: Size = 0
  for start in 1..=performed.size - planned.size {
    if equal_sets(planned, performed[start..]) > equal_sets(planned, performed[best..]) {
      best = start
    }
  }

  best
}

fn equal_sets(planned: [Reps], performed: [Reps]) -> Int {
  var count = 0
  for at, reps in planned {
    if performed[at] == reps { count += 1 }
  }

  count
}

pub fn set_count(shape: [Slot]) -> Int { shape.sum(slot => slot.reps.size) }

const similar_percent = 60

// Returns how many of the session's sets are just as the template has them, or none if the session
// can't belong to the template.
pub fn likeness(template: [Slot], session: [Slot]) -> Int? {
  var count = 0
  for at, placement in try place(template, session) {
    planned = template[at].reps
    equal = equal_sets(planned, session[placement.slot].reps[placement.first_set..])

    // The main lift's scheme is what tells a day of fives from a day of triples.
    if at == 0 and equal * 2 < planned.size { return none }
    count += equal
  }

  if count * 100 >= set_count(session) * similar_percent { count } else { none }
}
