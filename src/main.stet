// liftlog NOTEBOOK --out FILE
import cli
import io
import json
import ./dialect { Dialect, LastOne, TripleOrder }
import ./exports { Export, convert }
import ./notebooks { Unreadable, read_notebook }
import ./reports { report }
import ./weights { Unit }

// Converts a lifter's shorthand notebook into workout templates and performed sets.
data Options {
  notebook: cli.File,
  out: cli.File,                     // where to write the app's JSON file
  from: Unit = :lb,                  // the unit of a weight that's written without one
  to: Unit = :kg,                    // the app's unit
  last_one: LastOne = :rep,          // what "last one missed" is about
  triple: TripleOrder = :reps_sets,  // what follows the weight in 315x5x3
}

Options is cli.Cli {
  notebook as "NOTEBOOK",
  out as "-o --out",
  from as "--from",
  to as "--to",
  last_one as "--last-one",
  triple as "--triple"
}

type Failure = out_is_notebook | read_failed(io.Error) | write_failed(io.Error)

fn run(options: Options) {
  // Nothing is saved unless every line was read, and the output isn't the notebook.
  claim before io.save(path, _, _) {
    read_notebook returned _ and io.is_same_file(options.notebook.path(), path) returned false
  }

  // What's saved and printed comes from the notebook's text, read and converted as the options say.
  claim before read_notebook(text, chosen) {
    last io.read_text returned contents
      and contents == text
      and chosen.unit == options.from
      and chosen.triple == options.triple
      and chosen.last_one == options.last_one
  }

  claim before convert(sessions, routines, unit) {
    last read_notebook returned parsed
      and sessions == parsed.sessions
      and routines == parsed.routines
      and unit == options.to
  }

  claim before report(_, findings) {
    last read_notebook returned parsed and findings == parsed.findings
  }

  claim before io.save(_, saved, _) {
    last convert returned converted and saved == file_text(converted).bytes
  }

  claim if succeeds {
    io.save returned _ and last report returned printed and io.printed() == printed.bytes
  }

  source = options.notebook.path()
  target = options.out.path()
  text = io.read_text(source) catch e { fail Failure.read_failed(e) }
  is_notebook = io.is_same_file(source, target) catch e { fail Failure.write_failed(e) }
  if is_notebook { fail Failure.out_is_notebook }

  dialect = Dialect { unit: options.from, triple: options.triple, last_one: options.last_one }
  notebook = read_notebook(text, dialect)
  export = convert(notebook.sessions, notebook.routines, options.to)

  io.save(target, file_text(export)) catch e { fail Failure.write_failed(e) }
  io.with_stdout(print => print(report(export, notebook.findings))) catch e {
    fail Failure.write_failed(e)
  }
}

fn file_text(export: Export) -> Text { json.pretty(json.encode(export)) + "\n" }

fn report_unreadable(unreadable: Unreadable) -> u8 {
  for line in unreadable.lines {
    io.print_error("line {line.line_number}: {line.text}\n  {line.problem.message}")
  }

  io.report(1, "liftlog: nothing was written. Mend the lines above, and run it again")
}

pub fn main() -> u8 {
  options = cli.read<Options>("liftlog") catch e { return cli.report(e) }
  run(options) catch failure {
    return match failure {
      Unreadable(unreadable) => report_unreadable(unreadable)
      Failure(:out_is_notebook) => io.report(2, "liftlog: --out is the notebook itself")
      Failure(:read_failed(e)) => io.report(2, "liftlog: {e}")
      Failure(:write_failed(e)) => io.report(3, "liftlog: {e}")
    }
  }

  0
}
