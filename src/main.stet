// The command line. This is the only module that reads files or prints.

import cli
import io
import system
import ./days { Site }
import ./readings { Readings }
import ./reports
import ./sheet { Sheet }

// Estimates annual average daily traffic (AADT) from short counts.
// Each file is CSV with the columns site, start and count, and a row for each hour.
data Options {
  csv: Bool,  // print CSV
  command: Command,
}

type Command =
  | days(files: Files)  // list each day's total, or why the day can't be used

type Files = List<cli.File> where it.size > 0

Options is cli.Cli { command as "COMMAND" }

type Failure { exit_code: u8, message: Text }

fn read_sites(files: [cli.File]) -> List<Site> {
  var all = Readings.new()
  for file in files {
    text = io.read_text(file.path()) catch e {
      fail Failure { exit_code: 2, message: e.unquoted() }
    }

    all.add_csv(text) catch e {
      fail Failure { exit_code: 1, message: "{file.text()}: line {e.line}: {e.problem}" }
    }
  }

  days.screen(all)
}

fn run(command: Command) -> Sheet {
  match command {
    :days(files) => reports.day_sheet(read_sites(files))
  }
}

fn main() -> u8 {
  options = cli.read<Options>("aadt") catch e { return cli.report(e) }
  results = run(options.command) catch e {
    return io.report(e.exit_code, "aadt: {system.unquoted_line(e.message)}")
  }

  text = if options.csv { results.as_csv() } else { results.aligned() }
  io.write_stdout(text) catch e { return io.report(3, "aadt: the output is incomplete: {e}") }
  0
}
