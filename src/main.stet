// payload-range chart STUDY [-o FILE] [--season NAME]
// payload-range report STUDY [-o FILE] [--season NAME]
import cli
import io
import system
import ./chart
import ./opening
import ./report
import ./study { BadStudy, Study }
import ./units { Name }

// Shows how much an aircraft can carry over each distance, and which routes it can serve.
type Command =
  | chart(Options)   // draw the envelopes and the routes as SVG
  | report(Options)  // list the corners and the routes as text

data Options {
  study: cli.FileOrDash,  // the variants and routes as JSON, or - for standard input
  out: cli.File?,         // save to this file instead of printing
  season: Name?,          // show only this season of the routes that have seasons
}

Command is cli.Cli

Options is cli.Cli {
  study as "STUDY", out as "-o --out FILE", season as "--season NAME"
}

table Failure | exit_code: u8 {
  bad_study   | 1
  bad_file    | 2
  bad_season  | 2
  lost_output | 3
}

fn complain(failure: Failure, message: Str) -> u8 {
  io.report(failure.exit_code, "payload-range: {system.unquoted_line(message)}")
}

// `file` is none if the study came through a pipe.
data Source { bytes: List<u8>, file: io.Stat? }

// Standard input may be a file too, as in `report - < study.json`.
fn read_source(path: Path?) -> Source {
  if path is some(named) {
    return Source { bytes: io.reader(named).read_all(), file: io.stat(named) }
  }

  redirected = io.open_stdin() else return Source { bytes: io.read_stdin(), file: none }
  Source { bytes: redirected.read_all(), file: redirected.stat() }
}

// Whether `out` is the file that was read, whatever is in it, or holds any other study.
fn overwrites(source: Source, out: cli.File?) -> Bool {
  path = (out else return false).path()
  existing = io.stat(path) else return false
  if existing.kind is not :file { return false }
  if is_source(source, path, existing) { return true }

  // An empty file isn't opened, so it can be written even if it can't be read.
  existing.size > 0 and opening.looks_like_a_study(path)
}

fn is_source(source: Source, path: Path, existing: io.Stat) -> Bool {
  if source.file is some(study) and study.kind is :file { return existing.is_same_file(study) }

  // A pipe doesn't say which file it came from, so only the contents can tell.
  existing.size == source.bytes.size and io.read(path) == source.bytes
}

data NoSuchSeason { name: Text }

// The whole study is checked, even if only one season is wanted.
fn read_study(source: Source, season: Name?) -> Study {
  whole = Study.read(source.bytes)
  name = season else return whole
  whole.in_season(name) else fail NoSuchSeason { name }
}

fn run(options: Options, render: fn(Study) -> Text) -> u8 {
  source = read_source(options.study.path()) catch e { return complain(:bad_file, "{e}") }
  is_overwritten = overwrites(source, options.out) catch e { return complain(:lost_output, "{e}") }
  if is_overwritten {
    return complain(:bad_file, "--out would overwrite the study")
  }

  output = render(read_study(source, options.season)) catch e {
    return match e {
      BadStudy(mistake) => complain(:bad_study, mistake.message)
      NoSuchSeason(season) => complain(:bad_season, "no route has a season named {season.name}")
    }
  }

  io.save_or_print(options.out?.path(), add => add(output)) catch e {
    return complain(:lost_output, "{e}")
  }

  0
}

fn main() -> u8 {
  command = cli.read<Command>("payload-range") catch e { return cli.report(e) }
  match command {
    :chart(options) => run(options, study => chart.chart(study))
    :report(options) => run(options, study => report.report(study))
  }
}
