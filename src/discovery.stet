// Finds the repeated routines behind the sessions, and gives each session a template.
import ./routines { Placement, Routine, Slot, is_drawn_from, is_placed, likeness, place, set_count }

pub data Membership { template: Size, placements: List<Placement> }

// The templates are in order of first use, and there's a membership for each session.
pub data Grouping { templates: List<Routine>, memberships: List<Membership> }

pub spec fn belongs(session: [Slot], membership: Membership, templates: [Routine]) -> Bool {
  membership.template < templates.size
    and is_placed(templates[membership.template], session, membership.placements)
}

pub spec fn has_source(template: [Slot], sessions: [Routine]) -> Bool {
  any session in sessions { is_drawn_from(template, session) }
}

pub fn discover(sessions: [Routine]) -> Grouping {
  claim result.memberships.size == sessions.size
  claim every at, session in sessions { belongs(session, result.memberships[at], result.templates) }
  claim every template in result.templates { has_source(template, sessions) }

  repeated = repeated_routines(sessions)
  var templates = List<Routine>(), memberships = List<Membership>()
  for session in sessions {
    (routine, placements) = choose_template(repeated, session)
    template = templates.find(routine) else templates.size
    if template == templates.size { templates.push(routine) }
    memberships.push(Membership { template, placements })
  }

  Grouping { templates, memberships }
}

// A session that's like no repeated routine is its own template.
fn choose_template(repeated: [Routine], session: Routine) -> (Routine, List<Placement>) {
  claim is_placed(result.0, session, result.1)
  claim result.0 == session or repeated.has(result.0)

  if closest(repeated, session) is some(at) and place(repeated[at], session) is some(placements) {
    return (repeated[at], placements)
  }

  (session, List.filled_by(session.size, slot => Placement { slot, first_set: 0 }))
}

// The commonest routines go first, so that a rare one is seen as a deviation from them.
fn repeated_routines(sessions: [Routine]) -> List<Routine> {
  claim every routine in result { has_source(routine, sessions) }

  var counts = Map<Routine, Int>()
  for session in sessions {
    invariant every routine, _ in counts { sessions.has(routine) }

    counts.increment(session)
  }

  var repeated = List<Routine>(), one_offs = List<Routine>()
  for entry in counts.entry_list().sorted_by(each => (-each.value, set_count(each.key))) {
    invariant every routine in repeated { has_source(routine, sessions) }
    invariant every routine in one_offs { sessions.has(routine) }

    if closest(repeated, entry.key) is not none { continue }

    if entry.value > 1 {
      repeated.push(entry.key)
    } else if find_partner(one_offs, entry.key) is some((at, core)) {
      _ = one_offs.remove(at)
      repeated.push(core)
    } else {
      one_offs.push(entry.key)
    }
  }

  repeated
}

// The earlier template wins a tie.
fn closest(templates: [Routine], session: [Slot]) -> Size? {
  var best: Size? = none
  var most = -1
  for at, template in templates {
    if likeness(template, session) is some(count) and count > most {
      best = at
      most = count
    }
  }

  best
}

// Two sessions that were never repeated may still share most of their work, as when the last
// exercise changes every week. Returns the first such partner, and what they share.
fn find_partner(one_offs: [Routine], session: [Slot]) -> (Size, Routine)? {
  claim if result is some((at, core)) { at < one_offs.size and is_drawn_from(core, one_offs[at]) }

  for at, other in one_offs {
    core = common_core(other, session)
    if likeness(core, session) is not none and likeness(core, other) is not none {
      return (at, core)
    }
  }

  none
}

fn common_core(first: [Slot], second: [Slot]) -> Routine {
  claim is_drawn_from(result, first)

  var core = List<Slot>(), rest = second
  for slot in first {
    at = rest.find_where(other => other.exercise == slot.exercise) else continue
    core.push(Slot {
      exercise: slot.exercise,
      reps: copy slot.reps.first_items(rest[at].reps.size),
    })

    rest = rest[at + 1..]
  }

  core
}
