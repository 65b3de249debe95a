// Runs the real command on a simulated machine, so that each rule's tests can try it end to end.
import json
import server/scenarios { CommandResult, read_file, run_command }
import ./exports { Export }
import ./history { PerformedExercise, PerformedSet }
import ./main

pub fn with_notebook(text: Str, scene: fn()) {
  scenarios.run(main.main, autostart: false, files: [("log", text), ("app.json", "old")], scene)
}

pub fn converted(options: Str) -> Export {
  expect run_command("log -o app.json {options}").exit_code == 0
  saved = read_file("app.json") else panic("the file is there")
  json.try_decode<Export>(saved) else panic("the file is an export")
}

pub fn first_sets(options: Str) -> List<PerformedSet> {
  converted(options).sessions[0].exercises[0].sets
}

pub fn exported_sets(done: PerformedExercise) -> Text {
  sets = done.sets.map(set => {
    var words: List<Text> = ["{set.weight.text().without_trailing_zeros()}x{set.reps}"]
    if set.role is :warmup { words.push("warmup") }
    if set.outcome is not :completed { words.push(set.outcome.name) }
    if set.is_record { words.push("record") }
    words.join(" ")
  })

  "{done.exercise}: {sets.join(", ")}"
}

// Checks the report, and each exercise's sets in the app's file.
pub fn expect_conversion(notebook: Str, printed: Str, exercises: [Text]) {
  with_notebook(notebook, () => {
    expect run_command("log --out app.json") == CommandResult { exit_code: 0, stdout: printed }
    days = converted("--to lb").sessions
    expect days.flat_map(day => day.exercises.map(done => exported_sets(done))) == exercises
  })
}

// The line has to be listed with what to write, and the app's file left alone.
pub fn expect_refusal(lines: Str, line_number: Int, advice: Str) {
  notebook = "3/4/19\n{lines}\n"
  with_notebook(notebook, () => {
    refused = run_command("log --out app.json")
    expect refused.exit_code == 1 and refused.stdout == ""
    [listed, message, _] = refused.stderr.lines().list() else panic("one line is listed")
    expect listed == "line {line_number}: {notebook.lines().list()[line_number - 1]}"
    expect message.contains(advice) and read_file("app.json") == "old"
  })
}
