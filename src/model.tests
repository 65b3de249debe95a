// Writes generated training down in varied shorthand, and checks the app's file against what was
// really done. The checks use none of the converter's own rules.
import json
import ./dialect { Dialect }
import ./exports { Export }
import ./helpers { conversion_of, export_of }
import ./history { PerformedSet }
import ./sets { Outcome }
import ./weights { Unit }
import ./model_lines { Mark }
import ./model_notebooks { Day, Diary, Done, diary_of }

data Fact {
  exercise: Text,
  written: (Int, Unit),
  weight: Int,
  intended_reps: Int,
  reps: Int,
  outcome: Outcome,
  counts: Bool,
}

fn true_fact(done: Done, unit: Unit) -> Fact {
  set = done.set
  gear = [set.gear, done.name_gear]
  Fact {
    exercise: done.exercise,
    written: (set.load.amount, set.unit),
    weight: set.weight_in(unit),
    intended_reps: set.intended_reps,
    reps: set.reps,
    outcome: if set.outcome is :completed and gear.has(:slingshot) {
      :assisted
    } else {
      set.outcome
    },
    counts: set.outcome is :completed and gear.all(each => each.counts),
  }
}

fn exported_fact(exercise: Str, set: PerformedSet) -> Fact {
  Fact {
    exercise,
    written: (set.written.amount.units, set.written.unit),
    weight: set.weight.units,
    intended_reps: set.intended_reps,
    reps: set.reps,
    outcome: set.outcome,
    counts: set.counts_for_records,
  }
}

fn expect_sets(export: Export, diary: Diary, unit: Unit) {
  workouts =
    diary.workouts.filter(each => not each.sets.is_empty()).sorted_by(each => each.date[..])
  expect export.unit == unit
  expect export.sessions.map(session => "{session.date}") == workouts.map(each => each.date)
  for at, session in export.sessions {
    expect session.exercises.flat_map(
      done => done.sets.map(set => exported_fact(done.exercise, set))
    ) == workouts[at].sets.map(done => true_fact(done, unit))
  }
}

fn expect_records(export: Export, diary: Diary) {
  lifted = diary.workouts.sorted_by(each => each.date[..]).flat_map(each => each.sets)
  var seen = List<Fact>()
  for done in export.sessions.flat_map(session => session.exercises) {
    for set in done.sets {
      fact = exported_fact(done.exercise, set)
      was_matched = seen.any(
        earlier => earlier.counts
          and earlier.exercise == fact.exercise
          and earlier.weight >= fact.weight
          and earlier.reps >= fact.reps
      )
      is_earned = fact.counts and set.role is :working and not was_matched
      expect set.is_record == (is_earned or lifted[seen.size].is_marked_record())
      seen.push(fact)
    }
  }
}

// Undoing a session's deviations has to leave just its template.
fn expect_templates(export: Export) {
  for session in export.sessions {
    var undone = List<Text>()
    for index, done in session.exercises {
      deviations = session.deviations.filter(found => found.exercise_number == index + 1)
      if deviations.any(found => found.kind is :extra_exercise) { continue }
      for at, set in done.sets.filter(each => each.role is :working) {
        match deviations.first_where(found => found.working_set == at + 1) {
          none => undone.push("{done.exercise} {set.reps}")
          some(found) => if found.template_reps is some(reps) {
            undone.push("{done.exercise} {reps}")
          }
        }
      }
    }

    template = export.templates.first_where(each => each.id == session.template)
      else panic("a session has a template")
    expect undone
      == template.exercises.flat_map(slot => slot.reps.map(reps => "{slot.exercise} {reps}"))
  }
}

fn expect_reported(printed: Str, diary: Diary) {
  var found = List<(Text, Text)>(), heading = ""
  for line in printed.lines() {
    match line.strip_prefix("  ") {
      none => heading = line
      some(text) => if heading is not "Templates" | "Exercises" { found.push((heading, text)) }
    }
  }

  expect found.sorted() == diary.reported.sorted()
}

pub fn expect_truth(diary: Diary, unit: Unit, file: Str, printed: Str) {
  export = json.decode<Export>(file)
  expect_sets(export, diary, unit)
  expect_records(export, diary)
  expect_templates(export)
  expect_reported(printed, diary)
}

table LineEnd | text: Str {
  unix        | "\n"
  windows     | "\r\n"
  old_mac     | "\r"
  unicode     | "\u{2028}"
}

test "the file and the report say what was done" (
  days: List<Day>,
  dialect: Dialect,
  unit: Unit,
  line_end: LineEnd,
) {
  diary = diary_of(days, dialect)
  (export, printed) = conversion_of(diary.lines.join(line_end.text), dialect, unit)
  expect_truth(diary, unit, json.encode(export), printed)
}

test "a PR changes nothing in the file but its own set's record" (
  days: List<Day>,
  dialect: Dialect,
) {
  diary = diary_of(days, dialect)
  marked = diary.lines.join("\n")
  var plain = copy marked
  for mark in Mark.all[1..] { plain = plain.replace(mark.written, "") }

  lifted = diary.workouts.sorted_by(each => each.date[..]).flat_map(each => each.sets)
  var expected = export_of(plain, dialect), at = 0
  for edit session in expected.sessions {
    for edit done in session.exercises {
      for edit set in done.sets {
        if lifted[at].is_marked_record() { set.is_record = true }
        at += 1
      }
    }
  }

  expect export_of(marked, dialect) == expected
}
