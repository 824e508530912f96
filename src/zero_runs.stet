// Tells a dead counter's zeros from an empty road. A quiet lane can be empty all night, while one
// empty hour on a main road is a fault. So a run of zeros is judged by the traffic that it should
// have seen.

import time { Date }
import ./clock
import ./day_log { Count, DayLog, DayLogs }

// If 10 vehicles are due, the chance that none comes is about 1 in 22,000.
const too_many_to_miss = 10
const nearby_days = 14

// The least that an hour of any open road is expected to carry: a share of its day's total, and a
// number of vehicles. These catch a counter that fails at the same time every day.
table Period | per_thousand: Int | vehicles: Int {
  daytime    | 20                | 2
  twilight   | 5                 | 0
  night      | 1                 | 0
}

table period_of(hour: Int) -> Period {
  7..=18       => :daytime
  6 or 19..=22 => :twilight
  else         => :night
}

spec fn days_between(from: Date, to: Date) -> Int { to.day_number() - from.day_number() }

// Whether the counts on `date` show what's usual on `day`.
spec fn is_comparable(logs: DayLogs, dead: Set<Date>, day: Date, date: Date) -> Bool {
  1 <= days_between(day, date).abs() <= 14
    and (time.weekday_of(day) <= 5) == (time.weekday_of(date) <= 5)
    and not dead.has(date)
    and logs.get(date) is some(other)
    and other.slots.sum(slot => Int(slot.count() else 0)) > 0
}

// The day's counts for this hour of the clock, which it may show twice or not at all.
fn counts_at(log: DayLog, hour: Int) -> List<Count> {
  claim result
    == range_list(0, log.slots.size)
      .filter(slot => clock.clock_hours(log.date)[slot] == hour)
      .filter_map(slot => log.slots[slot].count())

  var counts = List<Count>()
  for slot, shown in clock.clock_hours(log.date) {
    if shown == hour and log.slots[slot] is :counted(vehicles) { counts.push(vehicles) }
  }

  counts
}

// The counts for this hour on the site's other working days or weekend days nearby, apart from
// those that are already known to be `dead`.
fn nearby_counts(logs: DayLogs, dead: Set<Date>, log: DayLog, hour: Int) -> List<Count> {
  claim result == range_list(-14, 15).flat_map(offset => {
    date = time.date_of_epoch_day(time.epoch_day(log.date) + offset)
    if is_comparable(logs, dead, log.date, date) { counts_at(logs[date], hour) } else { [] }
  })

  var counts = List<Count>()
  for offset in -nearby_days..nearby_days + 1 {
    date = log.date.plus_days(offset) else panic("a counted day has days around it")
    if offset == 0 or clock.is_weekend(date) != clock.is_weekend(log.date) { continue }
    other = logs.get(date) else continue
    if other.total() > 0 and not dead.has(date) { counts += counts_at(other, hour) }
  }

  counts
}

fn median(counts: [Count]) -> Count? {
  claim (result is none) == counts.is_empty()
  claim if result is some(middle) {
    2 * counts.count(count => count < middle) <= counts.size
      and 2 * counts.count(count => count > middle) < counts.size
  }

  counts.sorted().get(counts.size / 2)
}

spec fn least_expected(hour: Int, day_total: Int) -> Int {
  if 7 <= hour < 19 { return max(day_total / 50, 2) }
  if 6 <= hour < 23 { day_total / 200 } else { day_total / 1000 }
}

fn expected_count(logs: DayLogs, dead: Set<Date>, log: DayLog, slot: Int) -> Size {
  claim {
    hour = clock.clock_hours(log.date)[slot]
    result
      == max(least_expected(hour, log.total()), median(nearby_counts(logs, dead, log, hour)) else 0)
  }

  hour = clock.clock_hours(log.date)[slot]
  period = period_of(hour)
  least = max(log.total() * period.per_thousand / 1000, period.vehicles)
  if median(nearby_counts(logs, dead, log, hour)) is some(usual) {
    max(usual, least)
  } else {
    least
  }
}

// For each hour that reads zero, the vehicles that were expected in it. Other hours have none.
fn silences(logs: DayLogs, dead: Set<Date>, log: DayLog) -> List<Size?> {
  claim result.size == log.slots.size
  claim every slot, hour in result { (hour is not none) == (log.slots[slot] is :counted(0)) }
  claim every slot, hour in result {
    hour is none or hour == expected_count(logs, dead, log, slot)
  }

  List.filled_by(log.slots.size, slot => {
    if log.slots[slot] is :counted(0) { expected_count(logs, dead, log, slot) } else { none }
  })
}

fn silences_on(logs: DayLogs, dead: Set<Date>, log: DayLog, days_later: Int) -> List<Size?> {
  claim every date, other in logs {
    if days_between(log.date, date) == days_later { result == silences(logs, dead, other) }
  }

  claim result.is_empty() or any date, _ in logs { days_between(log.date, date) == days_later }

  date = log.date.plus_days(days_later) else panic("a counted day has days around it")
  if logs.get(date) is some(other) { silences(logs, dead, other) } else { [] }
}

spec fn is_run(hours: [Size?], from: Int, to: Int) -> Bool {
  0 <= from < to <= hours.size and every at in from..to { hours[at] is not none }
}

spec fn missed_in(hours: [Size?]) -> Int { hours.sum(hour => Int(hour else 0)) }

// Whether a run of zeros that missed ten vehicles has one of the hours in `start..end`.
spec fn touches_dead_run(hours: [Size?], start: Int, end: Int) -> Bool {
  any from in 0..end {
    any to in start + 1..=hours.size {
      is_run(hours, from, to) and missed_in(hours[from..to]) >= 10
    }
  }
}

// The day that's being judged is `hours[start..end]`, and the days around it fill the rest.
fn has_dead_run(hours: [Size?], start: Int, end: Int) -> Bool {
  claim result == touches_dead_run(hours, start, end)

  var from = 0, missed = 0
  for at, hour in hours {
    invariant 0 <= from <= at and (from == 0 or hours[from - 1] is none)
    invariant every zero in from..at { hours[zero] is not none }
    invariant missed == missed_in(hours[from..at])

    if hour is some(expected) {
      missed += expected
      if missed >= too_many_to_miss and from < end and at >= start { return true }
    } else {
      from = at + 1
      missed = 0
    }
  }

  false
}

// Whether this day has no traffic, or is touched by a run of zeros that missed too much. That goes
// by the days that aren't in `dead`.
pub fn has_dead_zeros(logs: DayLogs, dead: Set<Date>, log: DayLog) -> Bool {
  claim if log.total() == 0 {
    result
  } else if log.slots.all(slot => slot is not :counted(0)) {
    not result
  }

  // In the cases that the first claim leaves open, the runs of zeros decide it.
  claim if log.total() > 0 and not log.slots.all(slot => slot is not :counted(0)) {
    before = silences_on(logs, dead, log, -1)
    three_days = before + silences(logs, dead, log) + silences_on(logs, dead, log, 1)
    result == touches_dead_run(three_days, before.size, before.size + log.slots.size)
  }

  if log.total() == 0 { return true }
  if log.slots.all(slot => slot is not :counted(0)) { return false }
  var hours = silences_on(logs, dead, log, -1)
  start = hours.size
  hours += silences(logs, dead, log) + silences_on(logs, dead, log, 1)
  has_dead_run(hours, start, start + log.slots.size)
}
