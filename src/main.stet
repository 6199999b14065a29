// payload-range chart STUDY [-o FILE]
// payload-range report STUDY [-o FILE]
import cli
import io
import system
import ./chart
import ./report
import ./study { Study }

// Shows how much an aircraft can carry over each distance, and which routes it can serve.
type Command =
  | chart(Files)   // draw the envelopes and the routes as SVG
  | report(Files)  // list the corners and the routes as text

data Files {
  study: cli.FileOrDash,  // the variants and routes as JSON, or - for standard input
  out: cli.File?,         // save to this file instead of printing
}

Command is cli.Cli
Files is cli.Cli { study as "STUDY", out as "-o --out FILE" }

table Failure | exit_code: u8 {
  bad_study   | 1
  bad_file    | 2
  lost_output | 3
}

fn complain(failure: Failure, message: Str) -> u8 {
  io.report(failure.exit_code, "payload-range: {system.unquoted_line(message)}")
}

// `file` is none if the study came through a pipe.
data Source { bytes: List<u8>, file: io.Stat? }

// Standard input may be a file too, as in `report - < study.json`.
fn read_source(path: Path?) -> Source {
  if path is some(named) {
    return Source { bytes: io.reader(named).read_all(), file: io.stat(named) }
  }

  redirected = io.open_stdin() else return Source { bytes: io.read_stdin(), file: none }
  Source { bytes: redirected.read_all(), file: redirected.stat() }
}

fn overwrites(source: Source, out: cli.File?) -> Bool {
  path = (out else return false).path()
  existing = io.stat(path) else return false
  if existing.kind is not :file { return false }
  if source.file is some(study) and study.kind is :file { return existing.is_same_file(study) }

  // A pipe doesn't say which file it came from, so only the contents can tell.
  existing.size == source.bytes.size and io.read(path) == source.bytes
}

fn run(files: Files, render: fn(Study) -> Text) -> u8 {
  source = read_source(files.study.path()) catch e { return complain(:bad_file, "{e}") }
  is_overwritten = overwrites(source, files.out) catch e { return complain(:lost_output, "{e}") }
  if is_overwritten {
    return complain(:bad_file, "--out would overwrite the study")
  }

  output = render(Study.read(source.bytes)) catch e { return complain(:bad_study, e.message) }
  io.save_or_print(files.out?.path(), add => add(output)) catch e {
    return complain(:lost_output, "{e}")
  }

  0
}

fn main() -> u8 {
  command = cli.read<Command>("payload-range") catch e { return cli.report(e) }
  match command {
    :chart(files) => run(files, study => chart.chart(study))
    :report(files) => run(files, study => report.report(study))
  }
}
