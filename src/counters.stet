// A permanent counter's annual average and pattern.

import time { Date }
import ./clock { Year }
import ./days { Day, Site }
import ./pattern { Kind, Pattern, kind_of, kinds_of_day }

pub type Counter {
  pub readonly name: Text,
  pub readonly days: List<Day>,
  pub readonly annual_average: F64,
  pub readonly pattern: Pattern,

  // Each usable day's total over the annual average. Unlike `days`, this has those of any year.
  // It's frozen because trials copy the counters many times over.
  pub readonly levels: Frozen<Map<Date, F64>>,
}
  // No season and no weekday is missing from its average.
  claim every kind in 0..kinds_of_day { @days.any(day => kind_of(day.date) == kind) }

// The first kind of day that the site has no usable example of.
pub data Gap { kind: Kind }

pub fn dates_in(year: Year) -> List<Date> {
  Date { year, month: 1, day: 1 }.through(Date { year, month: 12, day: 31 })
}

fn mean_hours(days: [Day]) -> [F64; 24] {
  var hours = [0.0; 24]
  for day in days {
    for slot, hour in clock.clock_hours(day.date) {
      hours[hour] += F64(day.counts[slot]) / F64(days.size)
    }
  }

  hours
}

// Each date in the year stands for the mean of its kind of day. With no days missing that gives the
// plain average, and a missing day is made up by days like it.
pub fn measure(site: Site, year: Year) -> Counter {
  claim succeeds
    == every kind in 0..kinds_of_day { site.days_in(year).any(day => kind_of(day.date) == kind) }
  claim if succeeds { result.days == site.days_in(year) }
  claim if succeeds {
    (every day in site.days { result.levels.has(day.date) })
      and every date, level in result.levels {
        any day in site.days {
          day.date == date and identical(level, F64(day.total()) / result.annual_average)
        }
      }
  }

  days = site.days_in(year)
  for kind in 0..kinds_of_day {
    if not days.any(day => kind_of(day.date) == kind) { fail Gap { kind } }
  }

  means = List.filled_by(kinds_of_day, kind => {
    mean_hours(days.filter(day => kind_of(day.date) == kind))
  })

  dates = dates_in(year)
  annual_average = dates.sum(date => means[kind_of(date)].sum()) / F64(dates.size)
  var hourly = means
  for edit hours in hourly {
    for edit traffic in hours { traffic /= annual_average }
  }

  levels = Frozen.of(Map.of(site.days, day => (day.date, F64(day.total()) / annual_average)))
  Counter { name: site.name, days, annual_average, pattern: Pattern(hourly), levels }
}

// The year with the most usable days, or the later one in a tie.
pub fn fullest_year(sites: [Site]) -> Year? {
  var sizes = Map<Year, Int>()
  for site in sites {
    for day in site.days { sizes.increment(day.date.year) }
  }

  fullest = try sizes.keys().max_by(year => (sizes[year], year))
  fullest
}
