// These tests run the real main on a simulated machine.
import server/scenarios {
  CommandResult, check_all_or_nothing, check_concurrent, read_file, run_command, start_command,
}
import ./exports { Export }
import ./history { PerformedSet }

const example = "3/4/19\nsquat 315 for three sets of five, last one missed\n"

fn with_notebook(text: Str, scene: fn()) {
  scenarios.run(main, autostart: false, files: [("log", text), ("app.json", "old")], scene)
}

fn converted(options: Str) -> Export {
  expect run_command("log -o app.json {options}").exit_code == 0
  saved = read_file("app.json") else panic("the file is there")
  json.try_decode<Export>(saved) else panic("the file is an export")
}

fn first_sets(options: Str) -> List<PerformedSet> {
  converted(options).sessions[0].exercises[0].sets
}

test "the spec's example" with scenarios {
  with_notebook(example, () => {
    sets = first_sets("")
    expect sets.all(set => set.weight == 142.88)
    expect sets.map(set => (set.reps, set.outcome, set.is_record))
      == [(5, :completed, true), (5, :completed, false), (4, :missed, false)]
  })
}

test "each option reaches the file" with scenarios {
  with_notebook("3/4/19 sq 100x3x2, last one missed", () => {
    expect first_sets("").map(set => set.reps) == [3, 2]
    expect first_sets("--last-one set").map(set => set.reps) == [3, 0]
    expect first_sets("--triple sets-reps").map(set => set.reps) == [2, 2, 1]
    expect first_sets("--to lb")[0].weight == 100
    expect first_sets("--from kg --to lb")[0].weight == 220.46
  })
}

test "an unreadable line is shown, and nothing is written" with scenarios {
  with_notebook("sq 315x5\n3/4/19\nsq 315x5", () => {
    expect run_command("log -o app.json") == CommandResult {
      exit_code: 1,
      stderr: "line 1: sq 315x5\n  these sets have no date above them\n"
        + "liftlog: nothing was written. Mend the lines above, and run it again\n",
    }

    expect read_file("app.json") == "old"
  })
}

test "files that can't be used" with scenarios {
  with_notebook(example, () => {
    expect run_command("log -o ./log")
      == CommandResult { exit_code: 2, stderr: "liftlog: --out is the notebook itself\n" }
    expect read_file("log") == example
    expect run_command("x -o app.json")
      == CommandResult { exit_code: 2, stderr: "liftlog: \"x\": no such file or folder\n" }
    expect run_command("log -o nowhere/app.json").exit_code == 3
  })
}

test "whatever fails, the app's file is the old one or the new one" with scenarios {
  with_notebook(example, () => check_all_or_nothing("log -o app.json"))
}

test "two commands at once act as if one ran after the other" with scenarios {
  with_notebook(example, () => check_concurrent("log -o app.json", "log -o app.json --to lb"))
}

test "a reader that goes away ends the tool with 141" with scenarios {
  with_notebook(example, () => {
    process = start_command("log -o app.json")
    process.close_output()
    expect process.wait_for_exit(1m) == 141
  })
}
