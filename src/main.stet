// payload-range chart STUDY [-o FILE]
// payload-range report STUDY [-o FILE]
import cli
import io
import system
import ./chart
import ./report
import ./study { Study }

// Shows how much an aircraft can carry over each distance, and which routes it can serve.
type Command =
  | chart(Files)   // draw the envelopes and the routes as SVG
  | report(Files)  // list the corners and the routes as text

data Files {
  study: cli.FileOrDash,  // the variants and routes as JSON, or - for standard input
  out: cli.File?,         // save to this file instead of printing
}

Command is cli.Cli
Files is cli.Cli { study as "STUDY", out as "-o --out FILE" }

table Failure | exit_code: u8 {
  bad_study   | 1
  bad_file    | 2
  lost_output | 3
}

fn complain(failure: Failure, message: Str) -> u8 {
  io.report(failure.exit_code, "payload-range: {system.unquoted_line(message)}")
}

fn overwrites_study(files: Files) -> Bool {
  files.study.path() is some(study)
    and files.out is some(out)
    and io.is_same_file(study, out.path())
}

fn run(files: Files, render: fn(Study) -> Text) -> u8 {
  source = io.reader_or_stdin(files.study.path()).read_all() catch e {
    return complain(:bad_file, "{e}")
  }

  is_overwritten = overwrites_study(files) catch e { return complain(:bad_file, "{e}") }
  if is_overwritten {
    return complain(:bad_file, "--out would overwrite the study")
  }

  output = render(Study.read(source)) catch e { return complain(:bad_study, e.message) }
  io.save_or_print(files.out?.path(), add => add(output)) catch e {
    return complain(:lost_output, "{e}")
  }

  0
}

fn main() -> u8 {
  command = cli.read<Command>("payload-range") catch e { return cli.report(e) }
  match command {
    :chart(files) => run(files, study => chart.chart(study))
    :report(files) => run(files, study => report.report(study))
  }
}
