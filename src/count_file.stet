// Reads a CSV file of hourly counts.

import csv
import unicode
import ./clock
import ./day_log { Count }
import ./readings { MixedRow, Readings, whole_road }

// No road carries a million vehicles in an hour.
const most_in_a_row = 1_000_000

pub type BadLine { pub line: Int, pub problem: Text }

table Problem     | message: Str {
  no_site         | "the site has no name"
  bad_time        | "the start isn't a time such as 2026-03-02 08:00"
  not_on_the_hour | "the start isn't on the hour"
  end_of_day      | "the start is 24:00, but each time must be when the hour begins"
  bad_count       | "the count isn't blank or a whole number from 0 to 1,000,000"
  mixed           | "the site has both rows with a direction and rows for the whole road"
}

fn read_count(cell: Str) -> Count? {
  if cell.is_empty() { return none }
  number = cell.parse_digits(10) else fail Problem.bad_count
  if number > most_in_a_row { fail Problem.bad_count }
  Count(number)
}

fn add_row(edit all: Readings, site: Str, direction: Str, start: Str, count: Str) {
  // A spreadsheet writes an empty row as commas.
  if site.is_empty() and start.is_empty() and count.is_empty() { return }
  if site.is_empty() { fail Problem.no_site }
  stamp = clock.read_stamp(start) catch e {
    fail match e {
      :unreadable => Problem.bad_time
      :not_on_the_hour => Problem.not_on_the_hour
      :end_of_day => Problem.end_of_day
    }
  }

  vehicles = read_count(count)
  all.add(site, direction, stamp, vehicles) catch MixedRow {} { fail Problem.mixed }
}

// `header` is at the file's first row.
fn find_column(header: csv.Reader, name: Str) -> Int? {
  names = header.row.map(each => each.trim().lower_ascii())
  if names.count(each => each == name) > 1 {
    fail BadLine { line: header.line, problem: "two columns are called {name}" }
  }

  names.find_where(each => each == name)
}

fn needed_column(header: csv.Reader, name: Str) -> Int {
  find_column(header, name)
    else fail BadLine { line: header.line, problem: "there's no column called {name}" }
}

pub fn add_rows(edit all: Readings, text: Str) {
  {
    // csv.named_reader would refuse a repeated name even among the columns that are ignored.
    var rows = csv.reader(text, ',')
    if not rows.next() { fail BadLine { line: 1, problem: "the file is empty" } }
    width = rows.row.size
    site = needed_column(rows, "site")
    start = needed_column(rows, "start")
    count = needed_column(rows, "count")
    direction = find_column(rows, "direction")
    while rows.next() {
      if rows.row.size != width {
        fail csv.ParseError { line: rows.line, kind: :wrong_cell_count }
      }

      add_row(
        edit all,
        unicode.trim(rows.row[site]),
        if direction is some(column) { unicode.trim(rows.row[column]) } else { whole_road },
        rows.row[start].trim(),
        rows.row[count].trim(),
      ) catch e {
        fail BadLine { line: rows.line, problem: e.message }
      }
    }
  } catch csv.ParseError(e) {
    fail BadLine { line: e.line, problem: "{e.kind.message()}" }
  }
}
