// Finds the days on which a counter logged only a few stray vehicles. After a long outage its
// nearby days are no guide to what's usual, so this goes by the most that its site ever counted.

import time { Date }
import ./day_log { DayLog, DayLogs }
import ./readings { Directions }

const least_vehicles = 50
const least_percent = 5

spec fn vehicles_in(log: DayLog) -> Int { log.slots.sum(slot => Int(slot.count() else 0)) }

spec fn vehicles_at(logs: DayLogs, date: Date) -> Int {
  claim result >= 0

  if logs.get(date) is some(log) { vehicles_in(log) } else { 0 }
}

// Every count of the site's on this date, whether or not the day is complete.
spec fn vehicles_on(directions: Directions, date: Date) -> Int {
  directions.values().sum(logs => vehicles_at(logs, date))
}

// Whether one of the directions has under 50 vehicles on this date, and under 5% of what they all
// have on some date.
pub spec fn has_only_strays(directions: Directions, logs: DayLogs, date: Date) -> Bool {
  opaque

  claim logs.has(date) or not result

  logs.has(date) and vehicles_at(logs, date) < 50 and any other: Date {
    100 * vehicles_at(logs, date) < 5 * vehicles_on(directions, other)
  }
}

spec fn is_busiest(vehicles: Int, directions: Directions) -> Bool {
  (every date: Date { vehicles_on(directions, date) <= vehicles })
    and (vehicles == 0 or any date: Date { vehicles_on(directions, date) == vehicles })
}

fn add_days(edit totals: Map<Date, Int>, logs: DayLogs) {
  claim every date: Date {
    (totals.get(date) else 0) == ((old totals).get(date) else 0) + vehicles_at(logs, date)
  }

  for date, log in logs {
    invariant every other: Date {
      (totals.get(other) else 0)
        == ((old totals).get(other) else 0)
          + if _rest.has(other) { 0 } else { vehicles_at(logs, other) }
    }

    totals.get_or_insert(date, 0) += log.total()
  }
}

// The most that the site counted on one date.
fn busiest(directions: Directions) -> Int {
  claim is_busiest(result, directions)

  var totals = Map<Date, Int>()
  for done in 0..directions.size {
    invariant every date: Date {
      (totals.get(date) else 0) == directions.values()[..done].sum(logs => vehicles_at(logs, date))
    }

    add_days(edit totals, directions.value_at(done))
  }

  prove every date: Date { vehicles_on(directions, date) >= 0 }

  totals.values().max() else 0
}

fn dates_in(logs: DayLogs, busiest: Int) -> Set<Date> {
  claim every date: Date {
    result.has(date)
      == (logs.has(date)
        and vehicles_at(logs, date) < 50
        and 100 * vehicles_at(logs, date) < 5 * busiest)
  }

  Set.of(logs.keys().filter(date => {
    vehicles = logs[date].total()
    vehicles < least_vehicles and 100 * vehicles < least_percent * busiest
  }))
}

// The dates on which each direction has only strays, by its name.
pub fn find(directions: Directions) -> Map<Text, Set<Date>> {
  claim every name, logs in directions {
    result.get(name) is some(dates)
      and every date: Date { dates.has(date) == has_only_strays(directions, logs, date) }
  }

  most = busiest(directions)
  var found = Map<Text, Set<Date>>()
  for name, logs in directions { found[name] = dates_in(logs, most) }
  found
}
