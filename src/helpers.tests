// Ways to read a line or a notebook, which the tests of several rules share.
import ./dialect { Dialect }
import ./exports { Export, convert }
import ./history { PerformedExercise, PerformedSet, replay }
import ./lines { SetLine, Subject, read_set_line }
import ./notebooks { read_notebook }
import ./problems { Problem }
import ./reports { report }
import ./sets { Reps }
import ./shapes { Shape, Slot }
import ./tokens { tokenize }
import ./weights { Unit }

// "sq:555 bp:33" is three fives of sq, and then two triples of bp.
pub fn shape(text: Str) -> Shape {
  text.words().map(word => {
    (exercise, some(digits)) = word.cut(':') else panic("a slot has a colon")
    Slot { exercise, reps: digits.bytes.map(digit => Reps(Int(digit - '0'))) }
  })
}

pub fn days_of(notebook: Str) -> List<List<PerformedExercise>> {
  replay(read_notebook(notebook, Dialect {}).sessions, :kg)
}

// Returns none if the notebook is refused.
pub fn exercises_in(lines: Str) -> List<PerformedExercise>? {
  days = days_of("3/4/19\n{lines}") catch _ { return none }
  days.flat_map(day => day)
}

pub fn sets_in(lines: Str) -> List<PerformedSet>? {
  exercises_in(lines)?.flat_map(done => done.sets)
}

// Each set is a weight in pounds, and its reps.
pub fn expect_refused_or(line: Str, lifted: [(Int, Int)]) {
  sets = sets_in(line) else return
  expect sets.map(set => (set.written.amount.units / 100, Int(set.reps))) == lifted
}

// Shows the latest session, with an R for a record and a dot for any other set.
pub fn records_in(notebook: Str) -> Text {
  days = days_of(notebook)
  sets = days[days.size - 1].flat_map(done => done.sets)
  sets.map(set => if set.is_record { "R" } else { "." }).join("")
}

pub fn read_line(text: Str, previous: Subject? = none) -> SetLine {
  read_set_line(tokenize(text), previous, Dialect {})
}

pub fn shown(text: Str, previous: Subject? = none) -> Text {
  line = read_line(text, previous)
  sets = line.sets.map(set => {
    var words: List<Text> = ["{set.weight.amount.text().without_trailing_zeros()}x{set.reps}"]
    if set.outcome is not :completed { words.push(set.outcome.name) }
    for detail in set.details { words.push(detail.name) }
    words.join(" ")
  })

  "{line.subject.exercise}: {sets.join(", ")}"
}

pub fn outline(text: Str) -> Text {
  read_notebook(text, Dialect {}).sessions
    .map(session => {
      entries = session.entries.map(entry => "{entry.exercise} {entry.sets.size}")
      "{session.date} {entries.join(", ")}"
    })
    .join("; ")
}

pub fn problems_in(text: Str) -> List<(Int, Problem)> {
  _ = read_notebook(text, Dialect {}) catch e {
    return e.lines.map(line => (line.line_number, line.problem))
  }

  []
}

// Returns the app's file and the report.
pub fn conversion_of(text: Str, dialect: Dialect, unit: Unit) -> (Export, Text) {
  notebook = read_notebook(text, dialect)
  export = convert(notebook.sessions, notebook.routines, unit)
  (export, report(export, notebook.findings))
}

pub fn export_of(text: Str, dialect: Dialect = Dialect {}) -> Export {
  conversion_of(text, dialect, :kg).0
}

pub fn report_on(text: Str) -> Text { conversion_of(text, Dialect {}, :kg).1 }

// None of these is a miss, help or gear, and none ends one.
pub const other_remarks: List<Text> = ["", "paused", "no belt", "easy", "work", "top set"]
