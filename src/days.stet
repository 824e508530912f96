// Decides which days may be used. Only this module can make a Day, so the figures come from no
// other.

import time { Date }
import ./clock
import ./day_log { Count, DayLog }
import ./dead_counter
import ./readings { Directions, Readings }
import ./site_log
import ./strays

pub type Day {
  pub readonly date: Date,
  pub readonly counts: List<Count>,
  // For each hour of the clock, whether any of the site's directions read zero.
  pub readonly has_zero: [Bool; 24],
}
  claim @counts.size == clock.hours_in(@date)
  claim @counts.sum() > 0

pub type Flaw = missing_hours | extra_hour | dead_counter
pub data LeftOut { date: Date, flaw: Flaw }

// Both lists are in order of date.
pub data Site { name: Text, days: List<Day>, left_out: List<LeftOut> }

pub fn Day.total(self) -> Int { @counts.sum() }

spec fn is_complete(log: DayLog) -> Bool {
  not log.has_extra_hour and every slot in log.slots { slot is :counted(_) }
}

// `log` is a day of the directions' sum.
spec fn is_usable(directions: Directions, log: DayLog) -> Bool {
  is_complete(log) and not dead_counter.dead_in_any(site_log.add_up(directions)).has(log.date)
}

spec fn is_copy(day: Day, log: DayLog) -> Bool {
  day.date == log.date and every at, count in day.counts {
    log.slots.get(at) is some(:counted(logged)) and logged == count
  }
}

fn zeros_on(directions: Directions, date: Date) -> [Bool; 24] {
  claim every hour in 0..24 {
    result[hour] == any _, logs in directions {
      logs.get(date) is some(log) and day_log.reads_zero(log, hour)
    }
  }

  var has_zero = [false; 24]
  for _, logs in directions {
    log = logs.get(date) else continue
    for hour, is_zero in log.zero_hours() {
      if is_zero { has_zero[hour] = true }
    }
  }

  has_zero
}

fn usable_day(directions: Directions, log: DayLog, dead: Set<Date>) -> Day {
  proved require log.total() > 0 or dead.has(log.date)
  claim succeeds == (is_complete(log) and not dead.has(log.date))
  claim if succeeds {
    result.date == log.date and every at, count in result.counts { log.slots[at].count() == count }
  }

  claim if succeeds { result.has_zero == zeros_on(directions, log.date) }

  if log.has_extra_hour { fail Flaw.extra_hour }
  var counts = List<Count>()
  for slot in log.slots { counts.push(slot.count() else fail Flaw.missing_hours) }
  if dead.has(log.date) { fail Flaw.dead_counter }
  Day { date: log.date, counts, has_zero: zeros_on(directions, log.date) }
}

// Each day that was logged is used or else listed as left out, and the usable ones are all used.
spec fn is_screened(site: Site, directions: Directions) -> Bool {
  logs = site_log.add_up(directions).road()
  site.days.size + site.left_out.size == logs.size
    and (every day in site.days { day.has_zero == zeros_on(directions, day.date) })
    and (every day in site.days {
      any _, log in logs { is_usable(directions, log) and is_copy(day, log) }
    })
    and every _, log in logs {
      if is_usable(directions, log) {
        site.days.any(day => is_copy(day, log))
      } else {
        site.left_out.any(day => day.date == log.date)
      }
    }
}

fn screen_site(name: Str, directions: Directions) -> Site {
  proved require readings.is_filed_by_date(directions)
  claim result.name == name and is_screened(result, directions)
  claim every day in result.days {
    every _, logs in directions { not strays.has_only_strays(directions, logs, day.date) }
  }

  var site = Site { name, days: [], left_out: [] }
  logged = site_log.add_up(directions)
  logs = logged.road()
  dead = dead_counter.dead_in_any(logged)
  dates = logs.keys().sorted()
  for done, date in dates {
    invariant site.name == name and site.days.size + site.left_out.size == done
    invariant every day in site.days { day.has_zero == zeros_on(directions, day.date) }
    invariant every day in site.days {
      any _, log in logs { is_usable(directions, log) and is_copy(day, log) }
    }

    invariant every at in 0..done {
      if is_usable(directions, logs[dates[at]]) {
        site.days.any(day => is_copy(day, logs[dates[at]]))
      } else {
        site.left_out.any(day => day.date == dates[at])
      }
    }

    day = usable_day(directions, logs[date], dead) catch flaw {
      site.left_out.push(LeftOut { date, flaw })
      continue
    }

    site.days.push(day)
  }

  site
}

// The sites are sorted by name, so that no result depends on the order of the rows.
pub fn screen(readings: Readings) -> List<Site> {
  claim result.map(site => site.name) == readings.sites.keys().sorted()
  claim every site in result {
    identical(site, screen_site(site.name, readings.sites[site.name]))
  }

  readings.sites.keys().sorted().map(name => screen_site(name, readings.sites[name]))
}

pub fn Site.days_in(self, year: clock.Year) -> List<Day> {
  @days.filter(day => day.date.year == year)
}
