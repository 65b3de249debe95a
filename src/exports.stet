// The file that the app imports.
import json { Json }
import time { Date }
import ./deviations { Deviation, deviations_of, is_real }
import ./discovery { discover }
import ./fitting { join_routines, only_promotes }
import ./history { PerformedExercise, keeps_entries, replay, shape_of }
import ./named_routines { NamedRoutine }
import ./notebooks { Session }
import ./shapes { Placement, Shape, Slot, is_drawn_from, is_placed }
import ./weights { Unit }

pub data Export {
  unit: Unit,
  templates: List<Template>,
  sessions: List<PerformedSession>,
  unused_routines: List<Text> = [],  // These names are for the report, and aren't written.
}

// Ids count from 1, in the list's order.
pub data Template { id: Int, name: Text, exercises: Shape }

pub data PerformedSession {
  date: Date,
  template: Int,
  exercises: List<PerformedExercise>,
  deviations: List<Deviation>,
  placements: List<Placement> = [],  // These show that the template fits, and aren't written.
}

pub Export is Json { skip unused_routines }
pub PerformedSession is Json { skip placements }

pub fn convert(sessions: [Session], routines: [NamedRoutine], unit: Unit) -> Export {
  claim result.unit == unit and result.sessions.size == sessions.size
  claim every at, session in sessions {
    result.sessions[at].date == session.date
      and keeps_entries(result.sessions[at].exercises, session.entries, unit)
  }

  // Routines change nothing about a set, not even a record, except to turn a warmup into work.
  claim every at, session in sessions {
    only_promotes(result.sessions[at].exercises, replay(sessions, unit)[at], session.entries)
  }

  // Every session has a template, each of whose sets is a working set of that session.
  claim every at, template in result.templates { template.id == at + 1 }
  claim every session in result.sessions {
    1 <= session.template <= result.templates.size
      and is_placed(
        result.templates[session.template - 1].exercises,
        shape_of(session.exercises),
        session.placements,
      )
  }

  // No template has reps that he never set out to do.
  claim every template in result.templates {
    (any routine in routines {
      template.name == routine.name and template.exercises == routine.slots()
    })
      or any session in result.sessions {
        is_drawn_from(template.exercises, shape_of(session.exercises))
      }
  }

  // A session lists each of its differences from its template once, and nothing else.
  claim every session in result.sessions {
    every deviation: Deviation {
      result.templates.get(session.template - 1) is some(template)
        and session.deviations.count_of(deviation)
          == if is_real(deviation, session.exercises, template.exercises, session.placements) {
            1
          } else {
            0
          }
    }
  }

  var days = replay(sessions, unit)
  joined = join_routines(routines, sessions, edit days)
  grouping = discover(days.map(day => shape_of(day)), joined)

  var templates = List<Template>()
  for at, pattern in grouping.templates {
    invariant templates.size == at and every index, template in templates {
      template.id == index + 1
        and template.exercises == grouping.templates[index].shape
        and if grouping.templates[index].name is some(given) { template.name == given }
    }

    name = pattern.name else template_name(pattern.shape)
    templates.push(Template { id: at + 1, name, exercises: pattern.shape })
  }

  var performed = List<PerformedSession>()
  for at, member in grouping.memberships {
    invariant performed.size == at  // Each membership is that of the session in the same place.

    performed.push(PerformedSession {
      date: sessions[at].date,
      template: member.template + 1,
      exercises: days[at],
      deviations: deviations_of(days[at], templates[member.template].exercises, member.placements),
      placements: member.placements,
    })
  }

  used = Set.of(grouping.templates.filter_map(pattern => pattern.name))
  unused_routines = routines.map(routine => routine.name).filter(name => not used.has(name))
  Export { unit, templates, sessions: performed, unused_routines }
}

// Returns a name such as "squat 3x5, deadlift 5/3/1".
fn template_name(shape: [Slot]) -> Text {
  if shape.is_empty() { return "warmups only" }
  shape.map(slot => "{slot.exercise} {scheme(slot)}").join(", ")
}

fn scheme(slot: Slot) -> Text {
  if slot.reps is [first, ..] and slot.reps.all(reps => reps == first) {
    return "{slot.reps.size}x{first}"
  }

  slot.reps.map(reps => "{reps}").join("/")
}
