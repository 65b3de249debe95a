// Writes generated training down in varied shorthand, and checks the app's file against what was
// really done. The checks use none of the converter's own rules.
import json
import ./dialect { Dialect }
import ./exports { Export, convert }
import ./notebooks { read_notebook }
import ./sets { Outcome }

table Lift    | written: Str | exercise: Str {
  short_squat | "Sq"         | "squat"
  squat       | "squats:"    | "squat"
  bench       | "bench -"    | "bench press"
}

table Load | written: Str | hundredths_of_kg: Int {
  light    | "135"        | 6123
  metric   | "140kg"      | 14_000
  heavy    | "315 lbs"    | 14_288
}

table Ending  | written: Str {
  clean       | ""
  belt        | " w/ belt"
  chains      | " + chains"
  last_missed | ", last one missed"
  helped      | " (spotter helped)"
}

type Style = weight_first | sets_first | triple | listed | spelled
type Few = Int where 1 <= it <= 5
data Work { lift: Lift, load: Load, sets: Few, reps: Few, style: Style, ending: Ending }
data Fact { year: Int, exercise: Text, weight: Int, reps: Int, outcome: Outcome, counts: Bool }

fn Work.line(self) -> Text {
  weight = @load.written
  group = match @style {
    :weight_first => "{weight} {@sets}x{@reps}"
    :sets_first => "{@sets} x {@reps} @ {weight}"
    :triple => "{weight}x{@reps}x{@sets}"
    :listed => "{weight}x{@reps}" + ",{@reps}".repeat(@sets - 1)
    :spelled => "{weight} for {@sets} sets of {@reps}"
  }

  "{@lift.written} {group}{@ending.written}\n"
}

fn Work.facts(self, year: Int) -> List<Fact> {
  List.filled_by(@sets, at => {
    is_missed = @ending is :last_missed and at == @sets - 1
    Fact {
      year,
      exercise: @lift.exercise,
      weight: @load.hundredths_of_kg,
      reps: if is_missed { @reps - 1 } else { @reps },
      outcome: if is_missed {
        :missed
      } else if @ending is :helped {
        :assisted
      } else {
        :completed
      },
      counts: not is_missed and @ending is not :helped | :chains,
    }
  })
}

fn expect_sets_and_records(export: Export, facts: [Fact]) {
  var seen = List<Fact>()
  for session in export.sessions {
    for done in session.exercises {
      for set in done.sets {
        fact = Fact {
          year: session.date.year,
          exercise: done.exercise,
          weight: set.weight.units,
          reps: set.reps,
          outcome: set.outcome,
          counts: set.counts_for_records,
        }

        was_matched = seen.any(
          earlier => earlier.counts
            and earlier.exercise == fact.exercise
            and earlier.weight >= fact.weight
            and earlier.reps >= fact.reps
        )
        expect set.is_record == (fact.counts and set.role is :working and not was_matched)
        seen.push(fact)
      }
    }
  }

  expect seen == facts
}

// Undoing a session's deviations has to leave just its template.
fn expect_templates(export: Export) {
  for session in export.sessions {
    var undone = List<Text>()
    for index, done in session.exercises {
      deviations = session.deviations.filter(found => found.exercise_number == index + 1)
      if deviations.any(found => found.kind is :extra_exercise) { continue }
      for at, set in done.sets.filter(each => each.role is :working) {
        match deviations.first_where(found => found.working_set == at + 1) {
          none => undone.push("{done.exercise} {set.reps}")
          some(found) => if found.template_reps is some(reps) {
            undone.push("{done.exercise} {reps}")
          }
        }
      }
    }

    template = export.templates.first_where(each => each.id == session.template)
      else panic("a session has a template")
    expect undone
      == template.exercises.flat_map(slot => slot.reps.map(reps => "{slot.exercise} {reps}"))
  }
}

test "the file says what was done" (days: List<List<Work>>) {
  var text = "", facts = List<Fact>()
  for index, day in days {
    year = 2000 + index
    text.add("3/4/{year}\n")
    for work in day {
      text.add(work.line())
      facts.append(work.facts(year))
    }
  }

  file = json.encode(convert(read_notebook(text, Dialect {}).sessions, :kg))
  export = json.decode<Export>(file)
  expect_sets_and_records(export, facts)
  expect_templates(export)
}
