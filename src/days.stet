// Decides which days may be used. Only this module can make a Day, so the figures come from no
// other.

import time { Date }
import ./clock
import ./dead_counter
import ./readings { Count, DayLog, Readings, SiteLog }

pub type Day { pub readonly date: Date, pub readonly counts: List<Count> }
  claim @counts.size == clock.hours_in(@date)
  claim @counts.sum() > 0

pub type Flaw = missing_hours | extra_hour | dead_counter
pub data LeftOut { date: Date, flaw: Flaw }

// Both lists are in order of date.
pub data Site { name: Text, days: List<Day>, left_out: List<LeftOut> }

pub fn Day.total(self) -> Int { @counts.sum() }

spec fn is_complete(log: DayLog) -> Bool {
  not log.has_extra_hour and every slot in log.slots { slot is not none }
}

fn usable_day(logs: SiteLog, log: DayLog) -> Day {
  claim succeeds == (is_complete(log) and not dead_counter.was_dead(logs, log))
  claim if succeeds {
    result.date == log.date and every at, count in result.counts { log.slots[at] == count }
  }

  if log.has_extra_hour { fail Flaw.extra_hour }
  var counts = List<Count>()
  for slot in log.slots { counts.push(slot else fail Flaw.missing_hours) }
  if dead_counter.was_dead(logs, log) { fail Flaw.dead_counter }
  Day { date: log.date, counts }
}

fn screen_site(name: Str, logs: SiteLog) -> Site {
  var site = Site { name, days: [], left_out: [] }
  for date in logs.keys().sorted() {
    day = usable_day(logs, logs[date]) catch flaw {
      site.left_out.push(LeftOut { date, flaw })
      continue
    }

    site.days.push(day)
  }

  site
}

// The sites are sorted by name, so that no result depends on the order of the rows.
pub fn screen(readings: Readings) -> List<Site> {
  readings.sites.keys().sorted().map(name => screen_site(name, readings.sites[name]))
}

pub fn Site.days_in(self, year: clock.Year) -> List<Day> {
  @days.filter(day => day.date.year == year)
}
