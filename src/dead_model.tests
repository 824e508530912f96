// Compares the days that are judged dead with a plain reading of the rules in NOTES.md. The model
// lays all of a site's hours end to end, so midnight is nothing special to it. It shares no code
// with dead_counter.stet, zero_runs.stet or strays.stet, and must stay that way.
import random
import time { Date }
import ./clock
import ./dead_counter
import ./days
import ./readings { Readings, whole_road }
import ./samples { date, readings_with }

data Hour { date: Date, shown: Int, count: Int? }

fn vehicles_in(hours: [Hour]) -> Int { hours.sum(hour => hour.count else 0) }

fn is_comparable(first: Date, second: Date) -> Bool {
  1 <= (first.day_number() - second.day_number()).abs() <= 14
    and (first.weekday() <= 5) == (second.weekday() <= 5)
}

fn expected_in(hour: Hour, by_day: Map<Date, List<Hour>>, dead: Set<Date>) -> Int {
  var others = List<Int>()
  for day, hours in by_day {
    if is_comparable(day, hour.date) and vehicles_in(hours) > 0 and not dead.has(day) {
      others += hours.filter(other => other.shown == hour.shown).filter_map(other => other.count)
    }
  }

  total = vehicles_in(by_day[hour.date])
  least = match hour.shown {
    7..=18 => max(total / 50, 2)
    6 | 19..=22 => total / 200
    else => total / 1000
  }

  if others.is_empty() { least } else { max(least, others.sorted()[others.size / 2]) }
}

// `busiest` is the most that the site counted on one date, or none to judge just the runs of zeros.
fn dead_dates(hours: [Hour], known: Set<Date>, busiest: Int? = none) -> Set<Date> {
  by_day = hours.group_by(hour => hour.date)
  var dead = known
  for day, logged in by_day {
    vehicles = vehicles_in(logged)
    if busiest is some(most) and vehicles < 50 and 20 * vehicles < most { dead.add(day) }
  }

  for run in hours.split_where(hour => hour.count != 0) {
    if run.sum(hour => expected_in(hour, by_day, known)) >= 10 {
      dead.extend(run.map(hour => hour.date))
    }
  }

  if dead == known { dead } else { dead_dates(hours, dead, busiest) }
}

// Up to five weeks of a road of any size, with outages and blanks. A fault often starts in the
// evening, and the quieter roads miss about ten vehicles in one, which is where a slip would show.
fn made_up_hours(edit rng: random.Rng) -> List<Hour> {
  start = date(["2026-03-14", "2026-10-10", "2026-12-20"][rng.below(3)])
  peak = [2, 5, 12, 40, 150][rng.below(5)]
  counted = start.through(start.plus_days(rng.below(35)) else panic("it's in 2026 or 2027"))
  hours_on(edit rng, counted, peak)
}

fn hours_on(edit rng: random.Rng, counted: [Date], peak: Int) -> List<Hour> {
  var hours = List<Hour>()
  for day in counted {
    for shown in clock.clock_hours(day) {
      count = rng.below(if 7 <= shown <= 20 { 2 * peak } else { min(peak, 8) })
      hours.push(Hour { date: day, shown, count })
    }
  }

  for _ in 0..hours.size / 48 {
    from = if rng.chance(0.5) {
      rng.below(hours.size)
    } else {
      rng.below(hours.size / 24) * 24 + 21
    }

    size = 1 + rng.below(if rng.chance(0.2) { 60 } else { 6 })
    reading: Int? = if rng.chance(0.2) { none } else { 0 }
    for edit hour in hours[from..min(from + size, hours.size)] { hour.count = reading }
  }

  hours
}

test "a complete day is dead exactly when the plain model says so" (seed: u64) {
  var rng = random.new(seed), next = 0
  hours = made_up_hours(edit rng)
  readings = readings_with("a", Set.of(hours.map(hour => hour.date)).keys(), (_, _) => {
    next += 1
    hours[next - 1].count
  })

  logs = readings.sites["a"][whole_road]
  (found, dead) = (dead_counter.dead_alone(logs, Set()), dead_dates(hours, Set()))
  for day, log in logs {
    if log.slots.all(slot => slot is :counted(_)) {
      expect (day, found.has(day)) == (day, dead.has(day))
    }
  }
}

// Two or three directions. Each has faults of its own, and shares most of the first one's. Some
// then log only strays for a few days.
fn made_up_directions(edit rng: random.Rng) -> List<List<Hour>> {
  first = made_up_hours(edit rng)
  counted = Set.of(first.map(hour => hour.date)).keys()
  var directions: List<List<Hour>> = [first]
  for _ in 0..1 + rng.below(2) {
    var hours = hours_on(edit rng, counted, [3, 5, 12][rng.below(3)])
    for at, hour in first {
      if hour.count == 0 and rng.chance(0.7) { hours[at].count = 0 }
    }

    directions.push(hours)
  }

  for edit hours in directions {
    if rng.chance(0.5) { continue }
    (from, least, spread) = (rng.below(hours.size), rng.below(2), 1 + rng.below(3))
    for edit hour in hours[from..min(from + 24 * (1 + rng.below(6)), hours.size)] {
      hour.count = least + rng.below(spread)
    }
  }

  directions
}

// Each usable day's counts.
fn modelled_days(directions: [List<Hour>]) -> List<(Date, List<Int>)> {
  var road = copy directions[0], dead = Set<Date>()
  for at, edit hour in road {
    counts = directions.filter_map(hours => hours[at].count)
    hour.count = if counts.size == directions.size { counts.sum() } else { none }
  }

  by_date = directions.flat_map(hours => hours).group_by(hour => hour.date)
  busiest = by_date.map((_, hours) => vehicles_in(hours)).max()
  for hours in directions {
    dead.add_all(dead_dates(hours, Set(), busiest))
    for day, logged in hours.group_by(hour => hour.date) {
      if vehicles_in(logged) == 0 { dead.add(day) }
    }
  }

  if directions.size > 1 { dead = dead_dates(road, dead.union(dead_dates(road, Set()))) }
  road
    .group_by(hour => hour.date)
    .filter((day, hours) => not dead.has(day) and hours.all(hour => hour.count is not none))
    .map((day, hours) => (day, hours.filter_map(hour => hour.count)))
}

data Row { lane: Int, stamp: clock.Stamp, count: Int? }

fn rows_of(directions: [List<Hour>]) -> List<Row> {
  var rows = List<Row>()
  for lane, hours in directions {
    for day, logged in hours.group_by(hour => hour.date) {
      for slot, hour in logged {
        rows.push(Row {
          lane,
          stamp: clock.Stamp { date: day, position: :slot(slot) },
          count: hour.count,
        })
      }
    }
  }

  rows
}

fn screened_days(rows: [Row]) -> List<(Date, List<Int>)> {
  var all = Readings.new()
  for row in rows { all.add("a", "lane {row.lane}", row.stamp, row.count) }
  days.screen(all)[0].days.map(day => (day.date, day.counts.map(count => Int(count))))
}

test "a road has exactly the days and counts that the model says, in one direction or more" (
  seed: u64,
) {
  var rng = random.new(seed)
  directions = made_up_directions(edit rng)
  for size in [1, directions.size] {
    expect screened_days(rows_of(directions[..size])) == modelled_days(directions[..size])
  }
}

test "in any order, rows that repeat an hour with no more traffic cost only their own days" (
  seed: u64,
) {
  var rng = random.new(seed)
  directions = made_up_directions(edit rng)
  for size in [1, directions.size] {
    var rows = rows_of(directions[..size])
    repeated = Set.of(rows.map(row => row.stamp.date)).filter(_ => rng.chance(0.6))
    for row in rows.filter(row => repeated.has(row.stamp.date)) {
      lower = row.count.map(count => if rng.chance(0.7) { 0 } else { rng.below(count + 1) })
      rows.push(Row { ..row, count: if rng.chance(0.1) { none } else { lower } })
    }

    expected = modelled_days(directions[..size]).filter(((day, _)) => not repeated.has(day))
    expect screened_days(rows) == expected
    expect screened_days(rows.reversed()) == expected
    rng.shuffle(edit rows)
    expect screened_days(rows) == expected
  }
}
