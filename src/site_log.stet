// Adds up a site's directions. This decides which of them a date needs, by its calendar year. If
// one is lacking, the sum has no count for any hour, and so the day has hours missing.

import time { Date }
import ./clock
import ./day_log { Count, DayLog, DayLogs }
import ./readings { Directions }

pub type SiteLog {
  pub readonly directions: read Directions,
  // A site with one direction has nothing to add up.
  pub readonly sum: DayLogs?,
}
  claim (@sum is none) == (@directions.size == 1)

// The days of the road as a whole.
pub fn SiteLog.road(self) -> read DayLogs {
  if @sum is some(sum) { sum } else { @directions.value_at(0) }
}

spec fn count_at(logs: DayLogs, date: Date, slot: Int) -> Count? {
  if logs.get(date) is some(log) and 0 <= slot < log.slots.size {
    log.slots[slot].count()
  } else {
    none
  }
}

spec fn has_year(logs: DayLogs, year: Int) -> Bool {
  any date, _ in logs { date.year == year }
}

spec fn directions_in(directions: Directions, year: Int) -> Int {
  directions.values().count(logs => has_year(logs, year))
}

// Whether each of its year's directions has this date, and no earlier year had more of them.
spec fn has_every_direction(directions: Directions, date: Date) -> Bool {
  (every _, logs in directions { logs.has(date) or not has_year(logs, date.year) })
    and every earlier: Int {
      earlier >= date.year
        or directions_in(directions, earlier) <= directions_in(directions, date.year)
    }
}

// The road has a count for an hour only if every direction of that year does, and then it's their
// sum.
spec fn is_sum_at(sum: Count?, directions: Directions, date: Date, slot: Int) -> Bool {
  is_counted = has_every_direction(directions, date)
    and every _, logs in directions { not logs.has(date) or count_at(logs, date, slot) is not none }
  if sum is some(vehicles) {
    is_counted
      and vehicles == directions.values().sum(logs => Int(count_at(logs, date, slot) else 0))
  } else {
    not is_counted
  }
}

spec fn is_sum(day: DayLog, directions: Directions) -> Bool {
  (every slot, sum in day.slots { is_sum_at(sum.count(), directions, day.date, slot) })
    and day.has_extra_hour
      == any _, logs in directions { logs.get(day.date) is some(log) and log.has_extra_hour }
}

fn years_of(logs: DayLogs) -> Set<Int> {
  claim every year: Int { result.has(year) == has_year(logs, year) }

  var years = Set<Int>()
  for date, _ in logs { years.add(date.year) }
  years
}

// Adds one for each of these years.
fn count_each(edit tally: Map<Int, Int>, years: Set<Int>) {
  claim every year: Int {
    (tally.get(year) else 0) == ((old tally).get(year) else 0) + Int(years.has(year))
  }

  for year in years {
    invariant every other: Int {
      (tally.get(other) else 0)
        == ((old tally).get(other) else 0) + Int(years.has(other) and not _rest.has(other))
    }

    tally.get_or_insert(year, 0) += 1
  }
}

// How many directions have a row in each calendar year.
fn count_by_year(directions: Directions) -> Map<Int, Int> {
  claim every year: Int { (result.get(year) else 0) == directions_in(directions, year) }

  var by_year = Map<Int, Int>()
  for done in 0..directions.size {
    invariant every year: Int {
      (by_year.get(year) else 0) == directions.values()[..done].count(logs => has_year(logs, year))
    }

    count_each(edit by_year, years_of(directions.value_at(done)))
  }

  by_year
}

proof fn date_is_in_its_year(all: [DayLogs], date: Date) {
  claim all.count(logs => logs.has(date)) <= all.count(logs => has_year(logs, date.year))
  claim (all.count(logs => logs.has(date)) == all.count(logs => has_year(logs, date.year)))
    == every logs in all { logs.has(date) or not has_year(logs, date.year) }
}

// A date has all of its year's directions just when it has as many. Names may change with the year,
// but a direction that's gone looks like one that failed, so it needs as many as earlier years too.
fn has_enough_directions(directions: Directions, by_year: Map<Int, Int>, date: Date) -> Bool {
  proved require every year: Int {
    (by_year.get(year) else 0) == directions_in(directions, year)
  }

  claim result == has_every_direction(directions, date)

  present = directions.count((_, logs) => logs.has(date))
  prove present == directions.values().count(logs => logs.has(date))
  proof date_is_in_its_year(directions.values(), date)
  prove (by_year.get(date.year) else 0) == directions_in(directions, date.year)
  prove if directions_in(directions, date.year) <= present {
    every at in 0..directions.size {
      directions.values()[at].has(date) or not has_year(directions.values()[at], date.year)
    }
  }

  by_year.all((year, needed) => year > date.year or needed <= present)
}

fn sum_at(directions: Directions, date: Date, slot: Int) -> Count? {
  proved require has_every_direction(directions, date)
  claim is_sum_at(result, directions, date, slot)

  var sum: Count = 0
  for _, logs in directions {
    if logs.get(date) is some(log) { sum += try log.slots[slot].count() }
  }

  sum
}

fn sum_on(directions: Directions, date: Date, has_all_directions: Bool) -> DayLog {
  proved require has_all_directions == has_every_direction(directions, date)
  claim result.date == date and is_sum(result, directions)

  counts = List.filled_by(clock.hours_in(date), slot => {
    if has_all_directions { sum_at(directions, date, slot) } else { none }
  })

  has_extra_hour = directions.any((_, logs) => logs.get(date) is some(log) and log.has_extra_hour)
  DayLog.of_counts(date, counts, has_extra_hour)
}

// The road has each date that any of its directions has.
pub fn add_up(directions: Directions) -> SiteLog {
  proved require readings.is_filed_by_date(directions)
  claim identical(result.directions, directions)
  claim every date, day in result.road() { day.date == date and is_sum(day, directions) }
  claim every date: Date {
    result.road().has(date) == any _, logs in directions { logs.has(date) }
  }

  if directions.size == 1 { return SiteLog { directions, sum: none } }
  by_year = count_by_year(directions)
  var sum = DayLogs()
  for _, logs in directions {
    for date, _ in logs {
      if not sum.has(date) {
        sum[date] = sum_on(directions, date, has_enough_directions(directions, by_year, date))
      }
    }
  }

  SiteLog { directions, sum }
}
