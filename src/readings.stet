// What the counters reported, sorted into sites, days and hours. Nothing is judged here.

import csv
import time { Date }
import unicode
import ./clock

// No road carries a million vehicles in an hour.
pub type Count = Int where 0 <= it <= 1_000_000

pub type DayLog {
  pub readonly date: Date,
  pub readonly slots: List<Count?>,
  // An hour was given twice, or the clocks never showed it.
  pub readonly has_extra_hour: Bool = false,
}
  claim @slots.size == clock.hours_in(@date)

pub type SiteLog = Map<Date, DayLog>

pub type Readings { pub readonly sites: Map<Text, SiteLog> }
  claim every _, logs in @sites {
    every date, log in logs { log.date == date }
  }

pub type BadLine { pub line: Int, pub problem: Text }

fn DayLog.new(date: Date) -> DayLog {
  DayLog { date, slots: List.filled_by(clock.hours_in(date), _ => none) }
}

// The vehicles in the hours that have a count.
pub fn DayLog.total(self) -> Int { @slots.sum(slot => Int(slot else 0)) }

fn DayLog.record(edit self, position: clock.Position, count: Count) {
  // A count is never overwritten, and none goes missing unnoticed.
  claim every at, kept in old @slots { kept is none or @slots[at] == kept }
  claim @has_extra_hour or (not old @has_extra_hour and @slots != old @slots)

  slot: Int? = match position {
    :slot(only) => only
    :repeated(first) => if @slots[first] is none { first } else { first + 1 }
    :skipped => none
  }

  if slot is some(at) and @slots[at] is none { @slots[at] = count } else { @has_extra_hour = true }
}

pub fn Readings.new() -> Readings { Readings { sites: Map() } }

// An hour with no count still shows that the site and the day exist.
pub fn Readings.add(edit self, site: Str, stamp: clock.Stamp, count: Count?) {
  edit days = @sites.get_or_insert_by(site, () => Map())
  edit day = days.get_or_insert_by(stamp.date, () => DayLog.new(stamp.date))
  if count is some(vehicles) { day.record(stamp.position, vehicles) }
}

table Problem     | message: Str {
  no_site         | "the site has no name"
  bad_time        | "the start isn't a time such as 2026-03-02 08:00"
  not_on_the_hour | "the start isn't on the hour"
  end_of_day      | "the start is 24:00, but each time must be when the hour begins"
  bad_count       | "the count isn't blank or a whole number from 0 to 1,000,000"
}

fn read_count(cell: Str) -> Count? {
  if cell.is_empty() { return none }
  number = cell.parse_digits(10) else fail Problem.bad_count
  count = Count.of(number) else fail Problem.bad_count
  count
}

fn Readings.add_row(edit self, site: Str, start: Str, count: Str) {
  // A spreadsheet writes an empty row as commas.
  if site.is_empty() and start.is_empty() and count.is_empty() { return }
  if site.is_empty() { fail Problem.no_site }
  stamp = clock.read_stamp(start) catch e {
    fail match e {
      :unreadable => Problem.bad_time
      :not_on_the_hour => Problem.not_on_the_hour
      :end_of_day => Problem.end_of_day
    }
  }

  @add(site, stamp, read_count(count))
}

// `header` is at the file's first row.
fn find_column(header: csv.Reader, name: Str) -> Int {
  names = header.row.map(each => each.trim().lower_ascii())
  if names.count(each => each == name) > 1 {
    fail BadLine { line: header.line, problem: "two columns are called {name}" }
  }

  names.find_where(each => each == name)
    else fail BadLine { line: header.line, problem: "there's no column called {name}" }
}

pub fn Readings.add_csv(edit self, text: Str) {
  {
    // csv.named_reader would refuse a repeated name even among the columns that are ignored.
    var rows = csv.reader(text, ',')
    if not rows.next() { fail BadLine { line: 1, problem: "the file is empty" } }
    width = rows.row.size
    site = find_column(rows, "site")
    start = find_column(rows, "start")
    count = find_column(rows, "count")
    while rows.next() {
      if rows.row.size != width {
        fail csv.ParseError { line: rows.line, kind: :wrong_cell_count }
      }

      @add_row(
        unicode.trim(rows.row[site]),
        rows.row[start].trim(),
        rows.row[count].trim(),
      ) catch e {
        fail BadLine { line: rows.line, problem: e.message }
      }
    }
  } catch csv.ParseError(e) {
    fail BadLine { line: e.line, problem: "{e.kind.message()}" }
  }
}
