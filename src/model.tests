// Writes generated training down in varied shorthand, and checks the app's file against what was
// really done. The checks use none of the converter's own rules.
import json
import ./dialect { Dialect }
import ./exports { Export, convert }
import ./model_lines { Lifted, Line }
import ./notebooks { read_notebook }
import ./sets { Outcome }
import ./weights { Unit }

table Lift    | written: Str | exercise: Str {
  short_squat | "Sq"         | "squat"
  squat       | "squats:"    | "squat"
  bench       | "bench -"    | "bench press"
}

data Fact {
  year: Int,
  exercise: Text,
  written: (Int, Unit),
  weight: Int,
  intended_reps: Int,
  reps: Int,
  outcome: Outcome,
  counts: Bool,
}

fn fact_of(set: Lifted, year: Int, lift: Lift) -> Fact {
  Fact {
    year,
    exercise: lift.exercise,
    written: (set.load.amount, set.unit),
    weight: set.weight_in(:kg),
    intended_reps: set.intended_reps,
    reps: set.reps,
    outcome: if set.outcome is :completed and set.gear is :slingshot {
      :assisted
    } else {
      set.outcome
    },
    counts: set.outcome is :completed and set.gear.counts,
  }
}

fn expect_sets_and_records(export: Export, facts: [Fact]) {
  var seen = List<Fact>()
  for session in export.sessions {
    for done in session.exercises {
      for set in done.sets {
        fact = Fact {
          year: session.date.year,
          exercise: done.exercise,
          written: (set.written.amount.units, set.written.unit),
          weight: set.weight.units,
          intended_reps: set.intended_reps,
          reps: set.reps,
          outcome: set.outcome,
          counts: set.counts_for_records,
        }

        was_matched = seen.any(
          earlier => earlier.counts
            and earlier.exercise == fact.exercise
            and earlier.weight >= fact.weight
            and earlier.reps >= fact.reps
        )
        expect set.is_record == (fact.counts and set.role is :working and not was_matched)
        seen.push(fact)
      }
    }
  }

  expect seen == facts
}

// Undoing a session's deviations has to leave just its template.
fn expect_templates(export: Export) {
  for session in export.sessions {
    var undone = List<Text>()
    for index, done in session.exercises {
      deviations = session.deviations.filter(found => found.exercise_number == index + 1)
      if deviations.any(found => found.kind is :extra_exercise) { continue }
      for at, set in done.sets.filter(each => each.role is :working) {
        match deviations.first_where(found => found.working_set == at + 1) {
          none => undone.push("{done.exercise} {set.reps}")
          some(found) => if found.template_reps is some(reps) {
            undone.push("{done.exercise} {reps}")
          }
        }
      }
    }

    template = export.templates.first_where(each => each.id == session.template)
      else panic("a session has a template")
    expect undone
      == template.exercises.flat_map(slot => slot.reps.map(reps => "{slot.exercise} {reps}"))
  }
}

test "the file says what was done" (days: List<List<(Lift, Line)>>) {
  var text = "", facts = List<Fact>()
  for index, day in days {
    year = 2000 + index
    text.add("3/4/{year}\n")
    for (lift, line) in day {
      text.add("{lift.written} {line.written(Dialect {})}\n")
      facts.append(line.lifted(Dialect {}).map(set => fact_of(set, year, lift)))
    }
  }

  file = json.encode(convert(read_notebook(text, Dialect {}).sessions, :kg))
  export = json.decode<Export>(file)
  expect_sets_and_records(export, facts)
  expect_templates(export)
}
