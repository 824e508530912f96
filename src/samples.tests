// Made-up data that the tests share.
import time { Date }
import ./clock
import ./count_file
import ./days { Site }
import ./readings { Readings, whole_road }

pub fn date(text: Str) -> Date { Date.parse(text) else panic("a test's date is valid") }

pub fn dates(first: Str, last: Str) -> List<Date> { date(first).through(date(last)) }

// The readings in one CSV file.
pub fn parse(text: Str) -> Readings {
  var all = Readings.new()
  count_file.add_rows(edit all, text)
  all
}

// The readings of a counter that gave `traffic(date, clock hour)` for each hour of these dates.
pub fn readings_with(name: Str, counted: [Date], traffic: fn(Date, Int) -> Int?) -> Readings {
  var all = Readings.new()
  for day in counted {
    for slot, hour in clock.clock_hours(day) {
      count = traffic(day, hour)
      all.add(name, whole_road, clock.Stamp { date: day, position: :slot(slot) }, count)
    }
  }

  all
}

// The same, once its days have been judged.
pub fn site_with(name: Str, counted: [Date], traffic: fn(Date, Int) -> Int?) -> Site {
  days.screen(readings_with(name, counted, traffic))[0]
}

// The same as rows of a file.
pub fn rows_with(name: Str, counted: [Date], traffic: fn(Date, Int) -> Int) -> Text {
  var text = ""
  for day in counted {
    for hour in clock.clock_hours(day) {
      text.add("{name},{day} {hour.zero_pad(2)}:00,{traffic(day, hour)}\n")
    }
  }

  text
}

pub const header = "site,start,count\n"

// For rows with a name such as "A470,N".
pub const direction_header = "site,direction,start,count\n"

pub fn whole_year() -> List<Date> { dates("2026-01-01", "2026-12-31") }

// The fewest days that a permanent counter can be measured from.
pub fn first_weeks() -> List<Date> { whole_year().filter(day => day.day <= 7) }

pub fn is_near(found: F64, expected: F64, margin: F64) -> Bool {
  (found - expected).abs() <= margin
}
