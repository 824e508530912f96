// Finds a short count whose zeros hide too much traffic for it to get a figure. A counter that
// stops at the same hours each day looks like an empty road beside its own other days, so this goes
// by the traffic that its group has in those hours.

import ./clock
import ./days { Day }
import ./pattern { Pattern }
import ./shape { Difference }

const least_share: Difference = 3
const least_daily_vehicles = 10

// An hour that the clock shows twice has to read zero both times, and one that it skips never does.
fn zero_hours(day: Day) -> [Bool; 24] {
  claim every hour in 0..24 {
    shown = clock.clock_hours(day.date)
    counted = any slot, at in shown { at == hour and day.counts[slot] != 0 }
    result[hour] == (shown.has(hour) and not counted)
  }

  var is_zero = [false; 24]
  hours = clock.clock_hours(day.date)
  for done, hour in hours {
    invariant every at in 0..24 { is_zero[at] == hours[..done].has(at) }

    is_zero[hour] = true
  }

  for slot, hour in hours {
    if day.counts[slot] != 0 { is_zero[hour] = false }
  }

  is_zero
}

// The part of the group's traffic on such days that falls in the hours that read zero.
pub fn missing_share(days: [Day], group: Pattern) -> Difference {
  var missing = 0.0, all = 0.0
  for day in days {
    is_zero = zero_hours(day)
    for hour, level in group.hours_on(day.date) {
      all += level
      if is_zero[hour] { missing += level }
    }
  }

  // The sums can leave an exact half, such as 2.95%, a hair short of being rounded up.
  shape.as_percent(missing / all + 1e-12)
}

// Whether `share` is 3% or more, and is ten vehicles a day or more of what was counted.
pub spec fn is_too_much(share: Difference, days: [Day]) -> Bool {
  share >= 3.0 and share.units * days.sum(day => day.total()) >= 10 * 1000 * days.size
}

// The missing share, if it's too much.
pub fn find(days: [Day], group: Pattern) -> Difference? {
  claim (result is not none) == is_too_much(missing_share(days, group), days)
  claim result is none or result == missing_share(days, group)

  share = missing_share(days, group)
  vehicles = days.sum(day => day.total()) * share.units / 1000
  if share >= least_share and vehicles >= least_daily_vehicles * days.size { share } else { none }
}
