// Finds a short count whose zeros hide too much traffic for it to get a figure. A counter that
// stops at the same hours each day looks like an empty road beside its own other days, so this goes
// by the traffic that its group has in those hours.

import ./clock
import ./days { Day }
import ./pattern { Pattern }
import ./shape { Difference }

const least_share: Difference = 3
const least_daily_vehicles = 10

// What was counted in each hour of the clock, on the scale of the group's `usual` traffic. The
// hours in which no direction read zero set that scale. Autumn's two 01:00s count as one, by their
// mean.
fn counted_traffic(day: Day, usual: [F64; 24]) -> [F64; 24] {
  hours = clock.clock_hours(day.date)
  var clear_usual = 0.0, clear_vehicles = 0
  for slot, hour in hours {
    if not day.has_zero[hour] {
      clear_usual += usual[hour]
      clear_vehicles += day.counts[slot]
    }
  }

  var counted = [0.0; 24]
  if clear_vehicles == 0 { return counted }
  for slot, hour in hours {
    times_shown = hours.count(other => other == hour)
    counted[hour] += F64(day.counts[slot]) / F64(times_shown) * clear_usual / F64(clear_vehicles)
  }

  counted
}

// The part of the group's traffic on such days that falls in the hours that read zero. If only
// some directions did, what the others counted isn't missing. A group can't say how a road's
// traffic is split, so this assumes nothing about that.
pub fn missing_share(days: [Day], group: Pattern) -> Difference {
  var missing = 0.0, all = 0.0
  for day in days {
    usual = group.hours_on(day.date)
    counted = counted_traffic(day, usual)
    for hour, traffic in usual {
      all += traffic
      if day.has_zero[hour] { missing += max(traffic - counted[hour], 0.0) }
    }
  }

  // The sums can leave an exact half, such as 2.95%, a hair short of being rounded up.
  shape.as_percent(missing / all + 1e-12)
}

// Whether `share` is 3% or more, and is ten vehicles a day or more of what was counted.
pub spec fn is_too_much(share: Difference, days: [Day]) -> Bool {
  share >= 3.0 and share.units * days.sum(day => day.total()) >= 10 * 1000 * days.size
}

// The missing share, if it's too much.
pub fn find(days: [Day], group: Pattern) -> Difference? {
  claim (result is not none) == is_too_much(missing_share(days, group), days)
  claim result is none or result == missing_share(days, group)

  share = missing_share(days, group)
  vehicles = days.sum(day => day.total()) * share.units / 1000
  if share >= least_share and vehicles >= least_daily_vehicles * days.size { share } else { none }
}
