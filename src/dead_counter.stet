// Finds the days on which a counter was dead. It shows that in two ways: by zeros where traffic was
// due, which zero_runs.stet judges, or by logging only a few strays, which strays.stet does.

import time { Date }
import ./day_log { DayLogs }
import ./site_log { SiteLog }
import ./strays
import ./zero_runs { has_dead_zeros }

// Whether this day is judged dead once some of the other `dead` days, or none, are set aside.
spec fn has_cause(logs: DayLogs, dead: Set<Date>, date: Date) -> Bool {
  logs.get(date) is some(log) and any known: Set<Date> {
    dead.has_all(known) and not known.has(date) and has_dead_zeros(logs, known, log)
  }
}

// A dead day's counts say nothing about the road, so the other days are judged again without those
// that are `known` to be dead, until no more turn up.
fn judge_again(logs: DayLogs, known: Set<Date>) -> Set<Date> {
  // A day that passes does so both with the days that turn up and without them.
  claim every date, log in logs {
    result.has(date) or not (has_dead_zeros(logs, known, log) or has_dead_zeros(logs, result, log))
  }

  claim result.has_all(known)
  claim every date in result { known.has(date) or has_cause(logs, result, date) }

  var dead = copy known
  loop {
    invariant identical(dead, known)
      or every date, log in logs { dead.has(date) or not has_dead_zeros(logs, known, log) }
    invariant dead.has_all(known)
    invariant every date in dead { known.has(date) or has_cause(logs, dead, date) }

    found =
      logs.keys().filter(date => not dead.has(date) and has_dead_zeros(logs, dead, logs[date]))
    if found.is_empty() { return dead }
    dead.extend(found)
  }
}

// The days on which one counter was dead, going by its own days alone. Zeros are first judged with
// no day set aside, not even one of strays. Setting a day aside can lower a median, and so could
// excuse zeros that are dead beside all of the days.
pub fn dead_alone(logs: DayLogs, stray_dates: Set<Date>) -> Set<Date> {
  // A day that passes does so both with the dead days and without them.
  claim every date, log in logs {
    result.has(date) or not (has_dead_zeros(logs, Set(), log) or has_dead_zeros(logs, result, log))
  }

  claim every date, _ in logs { result.has(date) or not stray_dates.has(date) }
  claim every date in result { stray_dates.has(date) or has_cause(logs, result, date) }

  var dead = Set<Date>()
  found =
    logs.keys().filter(date => stray_dates.has(date) or has_dead_zeros(logs, dead, logs[date]))
  if found.is_empty() { return dead }
  dead.extend(found)
  judge_again(logs, dead)
}

spec fn has_any_cause(site: SiteLog, dead: Set<Date>, date: Date) -> Bool {
  has_cause(site.road(), dead, date) or any _, logs in site.directions {
    has_cause(logs, dead, date) or strays.has_only_strays(site.directions, logs, date)
  }
}

proof fn causes_stay(site: SiteLog, fewer: Set<Date>, more: Set<Date>) {
  require more.has_all(fewer), every date in fewer { has_any_cause(site, fewer, date) }
  claim every date in fewer { has_any_cause(site, more, date) }
}

// The days on which any of a site's counters was dead. One direction's traffic would hide another's
// zeros in their sum, so each is judged alone. The sum is judged too, since zeros in all of them
// may miss ten vehicles only between them.
pub fn dead_in_any(site: SiteLog) -> Set<Date> {
  claim if site.sum is some(sum) { result.has_all(dead_alone(sum, Set())) }
  claim every name, logs in site.directions {
    if dead_alone(logs, strays.find(site.directions)[name]) returns own { result.has_all(own) }
  }

  claim every _, logs in site.directions {
    every date: Date {
      result.has(date) or not strays.has_only_strays(site.directions, logs, date)
    }
  }

  claim every date, log in site.road() {
    result.has(date) or not has_dead_zeros(site.road(), result, log)
  }

  claim every date in result { has_any_cause(site, result, date) }

  stray_dates = strays.find(site.directions)
  by_direction = site.directions.map((name, logs) => dead_alone(logs, stray_dates[name]))
  sum = site.sum else return by_direction[0]
  var dead = dead_alone(sum, Set())
  spec by_sum = dead
  for done, own in by_direction {
    invariant dead.has_all(by_sum)
    invariant every at in 0..done { dead.has_all(by_direction[at]) }
    invariant every date in dead { has_any_cause(site, dead, date) }

    spec before = dead
    dead.add_all(own)
    proof causes_stay(site, before, dead)
    proof causes_stay(site, own, dead)
  }

  // A dead direction has lowered the sum on its days, which mustn't pass for what's usual.
  all = judge_again(sum, dead)
  proof causes_stay(site, dead, all)
  all
}
