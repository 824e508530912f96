// Finds the days on which a counter logged only a few stray vehicles. After a long outage its
// nearby days are no guide to what's usual, so this goes by the most that its site ever counted.

import time { Date }
import ./readings { DayLog, Directions }

spec fn vehicles_in(log: DayLog) -> Int { log.slots.sum(slot => Int(slot else 0)) }

// Every count of the site's on this date, whether or not the day is complete.
spec fn vehicles_on(directions: Directions, date: Date) -> Int {
  directions.values().sum(logs => if logs.get(date) is some(log) { vehicles_in(log) } else { 0 })
}

// Whether one direction's day has under 50 vehicles, and under 5% of the site's on some date.
pub spec fn has_only_strays(log: DayLog, directions: Directions) -> Bool {
  vehicles_in(log) < 50
    and any date: Date { 100 * vehicles_in(log) < 5 * vehicles_on(directions, date) }
}
