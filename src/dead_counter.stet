// Finds the days on which a counter was dead. It shows that in two ways: by zeros where traffic was
// due, which zero_runs.stet judges, or by logging only a few strays, which strays.stet does.

import time { Date }
import ./day_log { DayLogs }
import ./readings { Directions }
import ./strays
import ./zero_runs { has_dead_zeros }

// Whether this day is judged dead once some of the other `dead` days, or none, are set aside.
spec fn has_cause(logs: DayLogs, dead: Set<Date>, date: Date) -> Bool {
  logs.get(date) is some(log) and any known: Set<Date> {
    dead.has_all(known) and not known.has(date) and has_dead_zeros(logs, known, log)
  }
}

// The days on which the counter was dead. Their zeros say nothing about the road, so once some are
// found the rest are judged again without them, until no more turn up. Those that are
// `given` are taken to be dead from the start, and those with `only_strays` are found in the first
// round.
pub fn dead_dates(
  logs: DayLogs,
  given: Set<Date> = Set(),
  only_strays: Set<Date> = Set(),
) -> Set<Date> {
  // A day that passes does so both with the dead days and without them.
  claim every date, log in logs {
    result.has(date) or not (has_dead_zeros(logs, given, log) or has_dead_zeros(logs, result, log))
  }

  claim result.has_all(given)
  claim every date, _ in logs { result.has(date) or not only_strays.has(date) }
  claim every date in result {
    given.has(date) or only_strays.has(date) or has_cause(logs, result, date)
  }

  var dead = copy given
  loop {
    invariant identical(dead, given)
      or every date, log in logs { dead.has(date) or not has_dead_zeros(logs, given, log) }
    invariant dead.has_all(given)
    invariant every date in dead {
      given.has(date) or only_strays.has(date) or has_cause(logs, dead, date)
    }

    found = logs.keys().filter(date => {
      not dead.has(date) and (only_strays.has(date) or has_dead_zeros(logs, dead, logs[date]))
    })

    if found.is_empty() { return dead }
    dead.extend(found)
  }
}

spec fn has_any_cause(directions: Directions, road: DayLogs, dead: Set<Date>, date: Date) -> Bool {
  has_cause(road, dead, date) or any _, logs in directions {
    has_cause(logs, dead, date) or strays.has_only_strays(directions, logs, date)
  }
}

proof fn causes_stay(directions: Directions, road: DayLogs, fewer: Set<Date>, more: Set<Date>) {
  require more.has_all(fewer), every date in fewer { has_any_cause(directions, road, fewer, date) }
  claim every date in fewer { has_any_cause(directions, road, more, date) }
}

// The days on which any of a road's counters was dead. `road` is the sum of the directions. One
// direction's traffic would hide another's zeros in that, so each is judged alone. The sum is
// judged too, since zeros in all of them may miss ten vehicles only between them.
pub fn dead_in_any(directions: Directions, road: DayLogs) -> Set<Date> {
  proved require directions.size != 1 or identical(road, directions.value_at(0))
  claim directions.size == 1 or result.has_all(dead_dates(road))
  claim every at, only_strays in strays.find(directions) {
    if dead_dates(directions.value_at(at), Set(), only_strays) returns own { result.has_all(own) }
  }

  claim every _, logs in directions {
    every date: Date {
      result.has(date) or not strays.has_only_strays(directions, logs, date)
    }
  }

  claim every date, log in road { result.has(date) or not has_dead_zeros(road, result, log) }
  claim every date in result { has_any_cause(directions, road, result, date) }

  all_strays = strays.find(directions)
  if directions.size == 1 { return dead_dates(road, only_strays: all_strays[0]) }
  var dead = dead_dates(road)
  spec by_sum = dead
  for done, only_strays in all_strays {
    invariant dead.has_all(by_sum)
    invariant every at in 0..done { dead.has_all(all_strays[at]) }
    invariant every at in 0..done {
      if dead_dates(directions.value_at(at), Set(), all_strays[at]) returns own {
        dead.has_all(own)
      }
    }

    invariant every date in dead { has_any_cause(directions, road, dead, date) }

    own = dead_dates(directions.value_at(done), only_strays: only_strays)
    spec before = dead
    dead.add_all(own)
    proof causes_stay(directions, road, before, dead)
    proof causes_stay(directions, road, own, dead)
  }

  // A dead direction has lowered the sum on its days, which mustn't pass for what's usual.
  all = dead_dates(road, dead)
  proof causes_stay(directions, road, dead, all)
  all
}
