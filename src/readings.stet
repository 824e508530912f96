// What the counters reported, by site, direction, day and hour. Nothing is judged here.

import csv
import time { Date }
import unicode
import ./clock

pub type Count = Int where it >= 0

// No road carries a million vehicles in an hour.
const most_in_a_row = 1_000_000

pub type DayLog {
  pub readonly date: Date,
  pub readonly slots: List<Count?>,
  // An hour was given twice, or has a count though the clocks never showed it.
  pub readonly has_extra_hour: Bool = false,
  // The slots that had a row with no count.
  blanks: Set<Int> = Set(),
}
  claim @slots.size == clock.hours_in(@date)

// The days of one of a site's directions, or of their sum.
pub type SiteLog = Map<Date, DayLog>

// By name. A site that's counted as a whole has just `whole_road`.
pub type Directions = Map<Text, SiteLog>
pub const whole_road = ""

pub spec fn is_filed_by_date(directions: Directions) -> Bool {
  every _, logs in directions {
    every date, log in logs { log.date == date }
  }
}

pub type Readings { pub readonly sites: Map<Text, Directions> }
  claim every _, directions in @sites { is_filed_by_date(directions) }

  // No vehicle is counted both in its direction and in the whole road.
  claim every _, directions in @sites { not directions.has(whole_road) or directions.size == 1 }

pub type BadLine { pub line: Int, pub problem: Text }

fn DayLog.new(date: Date) -> DayLog {
  DayLog { date, slots: List.filled_by(clock.hours_in(date), _ => none) }
}

// The vehicles in the hours that have a count.
pub fn DayLog.total(self) -> Int { @slots.sum(slot => Int(slot else 0)) }

// An hour that the clock shows twice has to read zero both times, and one that it skips never does.
pub spec fn reads_zero(log: DayLog, hour: Int) -> Bool {
  shown = clock.clock_hours(log.date)
  shown.has(hour) and not any slot, at in shown { at == hour and log.slots[slot] != 0 }
}

pub fn DayLog.zero_hours(self) -> [Bool; 24] {
  claim every hour in 0..24 { result[hour] == reads_zero(self, hour) }

  var is_zero = [false; 24]
  hours = clock.clock_hours(@date)
  for done, hour in hours {
    invariant every at in 0..24 { is_zero[at] == hours[..done].has(at) }

    is_zero[hour] = true
  }

  for slot, hour in hours {
    if @slots[slot] != 0 { is_zero[hour] = false }
  }

  is_zero
}

fn DayLog.has_row(self, slot: Int) -> Bool { @slots[slot] is not none or @blanks.has(slot) }

// Where the next row for this time goes. When the clocks go back, the first 01:00 is the earlier.
fn DayLog.slot_for(self, position: clock.Position) -> Int? {
  match position {
    :slot(only) => only
    :repeated(first) => if @has_row(first) { first + 1 } else { first }
    :skipped => none
  }
}

spec fn higher(first: Count?, second: Count?) -> Count? {
  if first is some(one) and second is some(other) { max(one, other) } else { first else second }
}

fn DayLog.record(edit self, position: clock.Position, count: Count?) {
  // An hour stands at the highest count that it's given, so their order can't matter.
  claim every at, kept in old @slots {
    @slots[at] == if (old self).slot_for(position) == at { higher(kept, count) } else { kept }
  }

  // No row goes unnoticed, but for a blank in the hour that's skipped.
  claim if (old self).slot_for(position) is some(at) {
    @has_row(at) and @has_extra_hour == (old @has_extra_hour or (old self).has_row(at))
  } else {
    @has_extra_hour == (old @has_extra_hour or count is not none)
  }

  claim every at in 0..@slots.size {
    (old self).slot_for(position) == at or @has_row(at) == (old self).has_row(at)
  }

  at = @slot_for(position) else {
    if count is not none { @has_extra_hour = true }
    return
  }

  if @has_row(at) { @has_extra_hour = true }
  if count is some(vehicles) {
    @slots[at] = max(vehicles, @slots[at] else vehicles)
  } else {
    @blanks.add(at)
  }
}

spec fn count_at(logs: SiteLog, date: Date, slot: Int) -> Count? {
  if logs.get(date) is some(log) and 0 <= slot < log.slots.size { log.slots[slot] } else { none }
}

spec fn has_year(logs: SiteLog, year: Int) -> Bool {
  any date, _ in logs { date.year == year }
}

spec fn directions_in(directions: Directions, year: Int) -> Int {
  directions.values().count(logs => has_year(logs, year))
}

// Whether each of its year's directions has this date, and no earlier year had more of them.
spec fn has_every_direction(directions: Directions, date: Date) -> Bool {
  (every _, logs in directions { logs.has(date) or not has_year(logs, date.year) })
    and every earlier: Int {
      earlier >= date.year
        or directions_in(directions, earlier) <= directions_in(directions, date.year)
    }
}

// The road has a count for an hour only if every direction of that year does, and then it's their
// sum.
spec fn is_sum_at(sum: Count?, directions: Directions, date: Date, slot: Int) -> Bool {
  is_counted = has_every_direction(directions, date)
    and every _, logs in directions { not logs.has(date) or count_at(logs, date, slot) is not none }
  if sum is some(vehicles) {
    is_counted
      and vehicles == directions.values().sum(logs => Int(count_at(logs, date, slot) else 0))
  } else {
    not is_counted
  }
}

spec fn is_sum(day: DayLog, directions: Directions) -> Bool {
  (every slot, sum in day.slots { is_sum_at(sum, directions, day.date, slot) })
    and day.has_extra_hour
      == any _, logs in directions { logs.get(day.date) is some(log) and log.has_extra_hour }
}

fn years_of(logs: SiteLog) -> Set<Int> {
  claim every year: Int { result.has(year) == has_year(logs, year) }

  var years = Set<Int>()
  for date, _ in logs { years.add(date.year) }
  years
}

// Adds one for each of these years.
fn count_each(edit tally: Map<Int, Int>, years: Set<Int>) {
  claim every year: Int {
    (tally.get(year) else 0) == ((old tally).get(year) else 0) + Int(years.has(year))
  }

  for year in years {
    invariant every other: Int {
      (tally.get(other) else 0)
        == ((old tally).get(other) else 0) + Int(years.has(other) and not _rest.has(other))
    }

    tally.get_or_insert(year, 0) += 1
  }
}

// How many directions have a row in each calendar year.
fn count_by_year(directions: Directions) -> Map<Int, Int> {
  claim every year: Int { (result.get(year) else 0) == directions_in(directions, year) }

  var by_year = Map<Int, Int>()
  for done in 0..directions.size {
    invariant every year: Int {
      (by_year.get(year) else 0) == directions.values()[..done].count(logs => has_year(logs, year))
    }

    count_each(edit by_year, years_of(directions.value_at(done)))
  }

  by_year
}

proof fn date_is_in_its_year(all: [SiteLog], date: Date) {
  claim all.count(logs => logs.has(date)) <= all.count(logs => has_year(logs, date.year))
  claim (all.count(logs => logs.has(date)) == all.count(logs => has_year(logs, date.year)))
    == every logs in all { logs.has(date) or not has_year(logs, date.year) }
}

// A date has all of its year's directions just when it has as many. Names may change with the year,
// but a direction that's gone looks like one that failed, so it needs as many as earlier years too.
fn has_enough(directions: Directions, by_year: Map<Int, Int>, date: Date) -> Bool {
  proved require every year: Int {
    (by_year.get(year) else 0) == directions_in(directions, year)
  }

  claim result == has_every_direction(directions, date)

  present = directions.count((_, logs) => logs.has(date))
  prove present == directions.values().count(logs => logs.has(date))
  proof date_is_in_its_year(directions.values(), date)
  prove (by_year.get(date.year) else 0) == directions_in(directions, date.year)
  prove if directions_in(directions, date.year) <= present {
    every at in 0..directions.size {
      directions.values()[at].has(date) or not has_year(directions.values()[at], date.year)
    }
  }

  by_year.all((year, needed) => year > date.year or needed <= present)
}

fn sum_at(directions: Directions, date: Date, slot: Int) -> Count? {
  proved require has_every_direction(directions, date)
  claim is_sum_at(result, directions, date, slot)

  var sum: Count = 0
  for _, logs in directions {
    if logs.get(date) is some(log) { sum += try log.slots[slot] }
  }

  sum
}

fn sum_on(directions: Directions, date: Date, is_whole: Bool) -> DayLog {
  proved require is_whole == has_every_direction(directions, date)
  claim result.date == date and is_sum(result, directions)

  DayLog {
    date,
    slots: List.filled_by(clock.hours_in(date), slot => {
      if is_whole { sum_at(directions, date, slot) } else { none }
    }),
    has_extra_hour: directions.any((_, logs) => logs.get(date) is some(log) and log.has_extra_hour),
  }
}

// The whole road, on each date that any of its directions has.
pub fn add_up(directions: Directions) -> SiteLog {
  proved require is_filed_by_date(directions)
  claim every date, day in result { day.date == date and is_sum(day, directions) }
  claim every date: Date {
    result.has(date) == any _, logs in directions { logs.has(date) }
  }

  claim directions.size != 1 or identical(result, directions.value_at(0))

  if directions.size == 1 { return directions.value_at(0) }
  by_year = count_by_year(directions)
  var road = SiteLog()
  for _, logs in directions {
    for date, _ in logs {
      if not road.has(date) {
        road[date] = sum_on(directions, date, has_enough(directions, by_year, date))
      }
    }
  }

  road
}

pub fn Readings.new() -> Readings { Readings { sites: Map() } }

// An hour with no count still shows that the site, the direction and the day exist.
pub fn Readings.add(edit self, site: Str, direction: Str, stamp: clock.Stamp, count: Count?) {
  claim fails
    == ((old @sites).get(site) is some(known)
      and known.any((other, _) => { (other == whole_road) != (direction == whole_road) }))

  edit directions = @sites.get_or_insert_by(site, () => Map())
  if not directions.is_empty() and directions.has(whole_road) != (direction == whole_road) {
    fail Problem.mixed
  }

  edit days = directions.get_or_insert_by(direction, () => Map())
  edit day = days.get_or_insert_by(stamp.date, () => DayLog.new(stamp.date))
  day.record(stamp.position, count)
}

table Problem     | message: Str {
  no_site         | "the site has no name"
  bad_time        | "the start isn't a time such as 2026-03-02 08:00"
  not_on_the_hour | "the start isn't on the hour"
  end_of_day      | "the start is 24:00, but each time must be when the hour begins"
  bad_count       | "the count isn't blank or a whole number from 0 to 1,000,000"
  mixed           | "the site has both rows with a direction and rows for the whole road"
}

fn read_count(cell: Str) -> Count? {
  if cell.is_empty() { return none }
  number = cell.parse_digits(10) else fail Problem.bad_count
  if number > most_in_a_row { fail Problem.bad_count }
  Count(number)
}

fn Readings.add_row(edit self, site: Str, direction: Str, start: Str, count: Str) {
  // A spreadsheet writes an empty row as commas.
  if site.is_empty() and start.is_empty() and count.is_empty() { return }
  if site.is_empty() { fail Problem.no_site }
  stamp = clock.read_stamp(start) catch e {
    fail match e {
      :unreadable => Problem.bad_time
      :not_on_the_hour => Problem.not_on_the_hour
      :end_of_day => Problem.end_of_day
    }
  }

  @add(site, direction, stamp, read_count(count))
}

// `header` is at the file's first row.
fn find_column(header: csv.Reader, name: Str) -> Int? {
  names = header.row.map(each => each.trim().lower_ascii())
  if names.count(each => each == name) > 1 {
    fail BadLine { line: header.line, problem: "two columns are called {name}" }
  }

  names.find_where(each => each == name)
}

fn needed_column(header: csv.Reader, name: Str) -> Int {
  find_column(header, name)
    else fail BadLine { line: header.line, problem: "there's no column called {name}" }
}

pub fn Readings.add_csv(edit self, text: Str) {
  {
    // csv.named_reader would refuse a repeated name even among the columns that are ignored.
    var rows = csv.reader(text, ',')
    if not rows.next() { fail BadLine { line: 1, problem: "the file is empty" } }
    width = rows.row.size
    site = needed_column(rows, "site")
    start = needed_column(rows, "start")
    count = needed_column(rows, "count")
    direction = find_column(rows, "direction")
    while rows.next() {
      if rows.row.size != width {
        fail csv.ParseError { line: rows.line, kind: :wrong_cell_count }
      }

      @add_row(
        unicode.trim(rows.row[site]),
        if direction is some(column) { unicode.trim(rows.row[column]) } else { whole_road },
        rows.row[start].trim(),
        rows.row[count].trim(),
      ) catch e {
        fail BadLine { line: rows.line, problem: e.message }
      }
    }
  } catch csv.ParseError(e) {
    fail BadLine { line: e.line, problem: "{e.kind.message()}" }
  }
}
