// Finds the shapes that the sessions repeat, and gives each session a template.
import ./shapes { Placement, Shape, Slot, is_drawn_from, is_placed, likeness, place, set_count }

// A template that has no number yet. It only has a name if he gave it one.
pub data Pattern { name: Text? = none, shape: Shape }

// The template of one session, and where it was performed.
pub data Choice { template: Pattern, placements: List<Placement> }

pub data Membership { template: Size, placements: List<Placement> }

// The templates are in order of first use, and there's a membership for each session.
pub data Grouping { templates: List<Pattern>, memberships: List<Membership> }

pub spec fn belongs(session: [Slot], membership: Membership, templates: [Pattern]) -> Bool {
  membership.template < templates.size
    and is_placed(templates[membership.template].shape, session, membership.placements)
}

pub spec fn has_source(template: [Slot], sessions: [Shape]) -> Bool {
  any session in sessions { is_drawn_from(template, session) }
}

// A session keeps the named routine that it has joined. The others are grouped among themselves.
pub fn discover(sessions: [Shape], joined: [Choice?]) -> Grouping {
  proved require joined.size == sessions.size
  proved require every at, session in sessions {
    if joined[at] is some(choice) { is_placed(choice.template.shape, session, choice.placements) }
  }

  claim result.memberships.size == sessions.size
  claim every at, session in sessions { belongs(session, result.memberships[at], result.templates) }
  claim every template in result.templates {
    (template.name is none and has_source(template.shape, sessions))
      or any named in joined { named is some(choice) and choice.template == template }
  }

  repeated = repeated_shapes(sessions, joined)
  var templates = List<Pattern>(), memberships = List<Membership>()
  for at, session in sessions {
    choice = joined[at] else choose_template(repeated, session)
    template = templates.find(choice.template) else templates.size
    if template == templates.size { templates.push(choice.template) }
    memberships.push(Membership { template, placements: choice.placements })
  }

  Grouping { templates, memberships }
}

// A session that's like no repeated shape is its own template.
fn choose_template(repeated: [Shape], session: Shape) -> Choice {
  claim result.template.name is none
    and is_placed(result.template.shape, session, result.placements)
  claim result.template.shape == session or repeated.has(result.template.shape)

  if closest(repeated, session) is some(at) and place(repeated[at], session) is some(placements) {
    return Choice { template: Pattern { shape: repeated[at] }, placements }
  }

  placements = List.filled_by(session.size, slot => Placement { slot, first_set: 0 })
  Choice { template: Pattern { shape: session }, placements }
}

// The commonest shapes go first, so that a rare one is seen as a deviation from them.
fn repeated_shapes(sessions: [Shape], joined: [Choice?]) -> List<Shape> {
  claim every shape in result { has_source(shape, sessions) }

  var counts = Map<Shape, Int>()
  for at, session in sessions {
    invariant every shape, _ in counts { sessions.has(shape) }

    if joined[at] is none { counts.increment(session) }
  }

  var repeated = List<Shape>(), one_offs = List<Shape>()
  for entry in counts.entry_list().sorted_by(each => (-each.value, set_count(each.key))) {
    invariant every shape in repeated { has_source(shape, sessions) }
    invariant every shape in one_offs { sessions.has(shape) }

    if closest(repeated, entry.key) is not none { continue }

    if entry.value > 1 {
      repeated.push(entry.key)
    } else if find_partner(one_offs, entry.key) is some((at, core)) {
      _ = one_offs.remove(at)
      repeated.push(core)
    } else {
      one_offs.push(entry.key)
    }
  }

  repeated
}

// The earlier template wins a tie.
fn closest(templates: [Shape], session: [Slot]) -> Size? {
  var best: Size? = none
  var most = -1
  for at, template in templates {
    if likeness(template, session) is some(count) and count > most {
      best = at
      most = count
    }
  }

  best
}

// Two sessions that were never repeated may still share most of their work, as when the last
// exercise changes every week. Returns the first such partner, and what they share.
fn find_partner(one_offs: [Shape], session: [Slot]) -> (Size, Shape)? {
  claim if result is some((at, core)) { at < one_offs.size and is_drawn_from(core, one_offs[at]) }

  for at, other in one_offs {
    core = common_core(other, session)
    if likeness(core, session) is not none and likeness(core, other) is not none {
      return (at, core)
    }
  }

  none
}

fn common_core(first: [Slot], second: [Slot]) -> Shape {
  claim is_drawn_from(result, first)

  var core = List<Slot>(), rest = second
  for slot in first {
    at = rest.find_where(other => other.exercise == slot.exercise) else continue
    core.push(Slot {
      exercise: slot.exercise,
      reps: copy slot.reps.first_items(rest[at].reps.size),
    })

    rest = rest[at + 1..]
  }

  core
}
