// What the tests in this folder share. Each file runs the real main on a simulated machine, and has
// the tests for one rule or one option.
import time
import server/scenarios { run_command, write_file }
import ../roads { Road, commuter, visitor }
import ../samples { dates, first_weeks, header, rows_with, whole_year }

// The vehicles in each hour, on a commuter road that has 1,000 a day.
pub const per_thousand: [Int; 24] = [
  10, 5, 5, 5, 5, 10, 30, 80, 90, 60, 50, 50, 50, 50, 55, 65, 85, 90, 65, 45, 35, 25, 20, 15,
]

pub fn three_days() -> List<time.Date> { dates("2026-06-01", "2026-06-03") }

// The first week of each month that begins on a Monday.
pub fn full_weeks(year: Int = 2026) -> List<time.Date> {
  dates("{year}-01-01", "{year}-12-31")
    .filter(date => date.monday().year == year and date.monday().day <= 7)
}

pub fn is_never_zero(_date: time.Date, _hour: Int) -> Bool { false }

pub fn is_night(_date: time.Date, hour: Int) -> Bool { hour >= 22 or hour < 6 }

// A commuter road with `daily` vehicles a day, apart from the dates that have their own `totals`.
// Its counter sees `percent.0` of the traffic before noon and `percent.1` after, as one direction's
// would, and reads zero whenever `is_zero` says so.
pub fn commuter_rows(
  name: Str,
  counted: [time.Date],
  daily: Int,
  totals: [(Str, Int)] = [],
  percent: (Int, Int) = (100, 100),
  is_zero: fn(time.Date, Int) -> Bool = is_never_zero,
) -> Text {
  rows_with(name, counted, (date, hour) => {
    if is_zero(date, hour) { return 0 }
    total = totals.first_where(((day, _)) => day == "{date}")?.1 else daily
    per_thousand[hour] * total * (if hour < 12 { percent.0 } else { percent.1 }) / 100_000
  })
}

// A road with 24,000 vehicles a day. Against one that's even all day, it has `tenths` of a percent
// of its traffic out of place.
pub fn tilted_count(tenths: Int, hour: Int) -> Int {
  if hour < 12 { 1000 - 2 * tenths } else { 1000 + 2 * tenths }
}

pub fn write_one_counter() {
  write_file("permanent.csv", header + commuter_rows("P", first_weeks(), 1000))
}

pub fn write_three_counters() {
  write_file(
    "permanent.csv",
    header
      + commuter.rows("A470", whole_year())
      + visitor.rows("B4413", whole_year())
      + Road { ..commuter, size: 20, august: 80 }.rows("A483", whole_year()),
  )
}

// The rows that a command prints as CSV, without the titles.
pub fn rows_from(arguments: Str) -> List<Text> {
  ran = run_command("{arguments} --csv")
  expect ran.exit_code == 0
  ran.stdout.lines()[1..].map(line => "{line}")
}

// The rows that `estimate` prints for this file, by the counters that are in permanent.csv.
pub fn estimates_for(short_file: Str, options: Str = "") -> List<Text> {
  write_file("short.csv", short_file)
  rows_from("estimate permanent.csv short.csv {options}".trim())
}
