// The command line. This is the only module that reads files or prints.

import cli
import io
import system
import ./clock { Year }
import ./count_file
import ./counters { Counter }
import ./day_factors
import ./days { Site }
import ./estimates { Basis }
import ./expansion { Method }
import ./groups { Group }
import ./pattern
import ./readings { Readings }
import ./reports
import ./shape { Difference }
import ./sheet { Sheet }
import ./rivals

// Estimates annual average daily traffic (AADT) from short counts.
// Each file is CSV with the columns site, start and count, and a row for each hour.
// If it also has a direction column, each site's directions are added up.
data Options {
  csv: Bool,  // print CSV
  command: Command,
}

type Command =
  | estimate(permanent: cli.File, short: Files, Estimating)  // scale each short count to a year
  | groups(permanent: cli.File, Grouping)  // list each permanent counter's group and AADT
  | factors(permanent: cli.File, Scaling)  // list each group's weekday and month, or day, factors
  | errors(permanent: cli.File, Scaling)  // show how well one week predicts a permanent counter
  | days(files: Files)  // list each day's total, or why the day can't be used

data Grouping {
  year: Year?,  // the year of the factors, if not the one with the most usable days
  tolerance: Tolerance = default_tolerance,  // how far apart two patterns may be and still be alike
}

data Scaling {
  year: Year?,  // the year of the factors, if not the one with the most usable days
  tolerance: Tolerance = default_tolerance,  // how far apart two patterns may be and still be alike
  same_days: Bool,  // go by what the permanent counters saw on each date
}

data Estimating {
  year: Year?,  // the year of the factors, if not the one with the most usable days
  tolerance: Tolerance = default_tolerance,  // how far apart two patterns may be and still be alike
  counted: Year?,  // the year of the short counts, if not that of the factors
  same_days: Bool,  // go by what the permanent counters saw on each date
}

const default_tolerance: Difference = 12

type Tolerance = Difference where 0 <= it <= 100
type Files = List<cli.File> where it.size > 0

Options is cli.Cli { command as "COMMAND" }

Estimating is cli.Cli {
  year as "--year YEAR", tolerance as "--tolerance PERCENT", counted as "--counted YEAR"
}

Grouping is cli.Cli { year as "--year YEAR", tolerance as "--tolerance PERCENT" }
Scaling is cli.Cli { year as "--year YEAR", tolerance as "--tolerance PERCENT" }

type Failure { exit_code: u8, message: Text }

fn read_sites(files: [cli.File]) -> List<Site> {
  var all = Readings.new()
  for file in files {
    text = io.read_text(file.path()) catch e {
      fail Failure { exit_code: 2, message: e.unquoted() }
    }

    count_file.add_rows(edit all, text) catch e {
      fail Failure { exit_code: 1, message: "{file.text()}: line {e.line}: {e.problem}" }
    }
  }

  days.screen(all)
}

// A counter that can't be measured is reported, and the run goes on without it.
fn read_groups(file: cli.File, chosen_year: Year?, tolerance: Difference) -> (Year, List<Group>) {
  sites = read_sites([file])
  year = chosen_year
    else counters.fullest_year(sites)
    else fail Failure { exit_code: 1, message: "{file.text()}: no day is usable" }
  var measured = List<Counter>()
  for site in sites {
    counter = counters.measure(site, year) catch gap {
      Log.line("aadt: {system.unquoted_line(reports.describe_gap(site, year, gap))}")
      continue
    }

    measured.push(counter)
  }

  if measured.is_empty() {
    fail Failure { exit_code: 1, message: "{file.text()}: no permanent counter covers {year}" }
  }

  (year, groups.form_groups(measured, tolerance))
}

fn method_for(same_days: Bool) -> Method {
  if same_days { :same_days } else { :month_and_weekday }
}

spec fn chosen_tolerance(command: Command) -> Difference? {
  match command {
    :estimate(_, _, options) => options.tolerance
    :groups(_, options) => options.tolerance
    :factors(_, options) | :errors(_, options) => options.tolerance
    :days(_) => none
  }
}

spec fn wants_same_days(command: Command) -> Bool {
  match command {
    :estimate(_, _, options) => options.same_days
    :factors(_, options) | :errors(_, options) => options.same_days
    :groups(_, _) | :days(_) => false
  }
}

fn run(command: Command) -> Sheet {
  // The user's tolerance is the only one, for groups, short counts and trials alike.
  claim before groups.form_groups(_, used) { chosen_tolerance(command) == used }
  claim before expansion.assign(_, _, used) { chosen_tolerance(command) == used }

  // No figure and no trial falls back on the kind of factor that wasn't asked for. Looking for a
  // rival group uses month and weekday factors, but all that comes of it is a group's position.
  claim before day_factors.on(_, _) { wants_same_days(command) }
  claim before expansion.factor(_, _, method) { (method is :same_days) == wants_same_days(command) }
  claim never uses pattern.Pattern.factor except [expansion.factor, rivals.find]

  match command {
    :estimate(permanent, short, options) => {
      (tolerance, method) = (options.tolerance, method_for(options.same_days))
      (year, all) = read_groups(permanent, options.year, tolerance)
      basis = Basis { groups: all, year, tolerance, method }
      reports.estimate_sheet(read_sites(short), options.counted else year, basis)
    }
    :groups(permanent, options) => {
      (year, all) = read_groups(permanent, options.year, options.tolerance)
      reports.group_sheet(year, all)
    }
    :factors(permanent, options) => {
      (_, all) = read_groups(permanent, options.year, options.tolerance)
      if options.same_days { reports.day_factor_sheet(all) } else { reports.factor_sheet(all) }
    }
    :errors(permanent, options) => {
      (_, all) = read_groups(permanent, options.year, options.tolerance)
      reports.error_sheet(all, options.tolerance, method_for(options.same_days))
    }
    :days(files) => reports.day_sheet(read_sites(files))
  }
}

fn main() -> u8 {
  options = cli.read<Options>("aadt") catch e { return cli.report(e) }
  results = run(options.command) catch e {
    return io.report(e.exit_code, "aadt: {system.unquoted_line(e.message)}")
  }

  text = if options.csv { results.as_csv() } else { results.aligned() }
  io.write_stdout(text) catch e {
    if e.reason is :closed { return 141 }  // As other commands do after `| head`.
    return io.report(3, "aadt: the output is incomplete: {e}")
  }

  0
}
