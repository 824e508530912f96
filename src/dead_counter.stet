// Tells a dead counter from an empty road. A quiet lane can be empty all night, while one empty
// hour on a main road is a fault. So a run of zeros is judged by the traffic that it should have
// seen.

import ./clock
import ./readings { Count, DayLog, SiteLog }

// If 10 vehicles are due, the chance that none comes is about 1 in 22,000.
const too_many_to_miss = 10
const nearby_days = 14

// The least that an hour of any open road is expected to carry: a share of its day's total, and a
// number of vehicles. These catch a counter that fails at the same time every day.
table Period | per_thousand: Int | vehicles: Int {
  daytime    | 20                | 2
  twilight   | 5                 | 0
  night      | 1                 | 0
}

table period_of(hour: Int) -> Period {
  7..=18       => :daytime
  6 or 19..=22 => :twilight
  else         => :night
}

// The median for this hour on the site's other working days or weekend days nearby.
fn usual_count(logs: SiteLog, log: DayLog, hour: Int) -> Count? {
  var counts = List<Count>()
  for offset in -nearby_days..=nearby_days {
    date = log.date.plus_days(offset) else panic("a counted day has days around it")
    if offset == 0 or clock.is_weekend(date) != clock.is_weekend(log.date) { continue }
    other = logs.get(date) else continue
    if other.total() == 0 { continue }
    for slot, shown in clock.clock_hours(date) {
      if shown == hour and other.slots[slot] is some(vehicles) { counts.push(vehicles) }
    }
  }

  counts.sorted().get(counts.size / 2)
}

fn expected_count(logs: SiteLog, log: DayLog, slot: Int) -> Size {
  hour = clock.clock_hours(log.date)[slot]
  period = period_of(hour)
  least = max(log.total() * period.per_thousand / 1000, period.vehicles)
  if usual_count(logs, log, hour) is some(usual) { max(usual, least) } else { least }
}

// For each hour that reads zero, the vehicles that were expected in it. Other hours have none.
fn silences(logs: SiteLog, log: DayLog) -> List<Size?> {
  List.filled_by(log.slots.size, slot => {
    if log.slots[slot] == 0 { expected_count(logs, log, slot) } else { none }
  })
}

fn silences_on(logs: SiteLog, log: DayLog, days_later: Int) -> List<Size?> {
  date = log.date.plus_days(days_later) else panic("a counted day has days around it")
  if logs.get(date) is some(other) { silences(logs, other) } else { [] }
}

fn missed_at_start(hours: [Size?]) -> Size {
  var missed = 0
  for hour in hours { missed += hour else break }
  missed
}

spec fn is_run(hours: [Size?], from: Int, to: Int) -> Bool {
  0 <= from < to <= hours.size and every at in from..to { hours[at] is not none }
}

spec fn missed_in(hours: [Size?]) -> Int { hours.sum(hour => Int(hour else 0)) }

// `before` and `after` are the vehicles missed by zeros that reach this day's two midnights.
fn has_dead_run(hours: [Size?], before: Size, after: Size) -> Bool {
  claim if not result {
    every from in 0..hours.size {
      every to in 0..=hours.size {
        if is_run(hours, from, to) { missed_in(hours[from..to]) < 10 }
      }
    }
  }

  var missed = before
  for at, hour in hours {
    invariant every from in 0..at {
      if is_run(hours, from, at) { missed_in(hours[from..at]) <= missed }
    }

    invariant every from in 0..at {
      every to in 0..=at {
        if is_run(hours, from, to) { missed_in(hours[from..to]) < 10 }
      }
    }

    missed = if hour is some(expected) { missed + expected } else { 0 }
    if missed >= too_many_to_miss { return true }
    if hour is not none and at == hours.size - 1 { return missed + after >= too_many_to_miss }
  }

  false
}

// Whether the counter was dead for any part of this day.
pub fn was_dead(logs: SiteLog, log: DayLog) -> Bool {
  claim if log.total() == 0 { result } else if log.slots.all(count => count != 0) { not result }
  claim if not result {
    every from in 0..log.slots.size {
      every to in from..=log.slots.size {
        if log.slots[from..to].all(count => count == 0) {
          missed_in(silences(logs, log)[from..to]) < 10
        }
      }
    }
  }

  if log.total() == 0 { return true }
  if log.slots.all(count => count != 0) { return false }
  before = missed_at_start(silences_on(logs, log, -1).reversed())
  after = missed_at_start(silences_on(logs, log, 1))
  has_dead_run(silences(logs, log), before, after)
}
