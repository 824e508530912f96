// Finds the days on which a counter logged only a few stray vehicles. After a long outage its
// nearby days are no guide to what's usual, so this goes by the most that its site ever counted.

import time { Date }
import ./readings { DayLog, Directions, SiteLog }

const least_vehicles = 50
const least_percent = 5

spec fn vehicles_in(log: DayLog) -> Int { log.slots.sum(slot => Int(slot else 0)) }

// Every count of the site's on this date, whether or not the day is complete.
spec fn vehicles_on(directions: Directions, date: Date) -> Int {
  directions.values().sum(logs => if logs.get(date) is some(log) { vehicles_in(log) } else { 0 })
}

// Whether one direction's day has under 50 vehicles, and under 5% of the site's on some date.
pub spec fn has_only_strays(log: DayLog, directions: Directions) -> Bool {
  vehicles_in(log) < 50
    and any date: Date { 100 * vehicles_in(log) < 5 * vehicles_on(directions, date) }
}

spec fn is_busiest(vehicles: Int, directions: Directions) -> Bool {
  (every date: Date { vehicles_on(directions, date) <= vehicles })
    and (vehicles == 0 or any date: Date { vehicles_on(directions, date) == vehicles })
}

// The most that the site counted on one date.
pub fn busiest(directions: Directions) -> Int {
  claim is_busiest(result, directions)

  var totals = Map<Date, Int>()
  for _, logs in directions {
    for date, log in logs { totals.get_or_insert(date, 0) += log.total() }
  }

  totals.values().max() else 0
}

// The dates on which this direction has too few vehicles, beside its site's `busiest` date.
pub fn dates(logs: SiteLog, busiest: Int) -> Set<Date> {
  Set.of(logs.keys().filter(date => {
    vehicles = logs[date].total()
    vehicles < least_vehicles and 100 * vehicles < least_percent * busiest
  }))
}
