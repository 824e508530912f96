// What each command prints.

import ./clock { Year }
import ./counters { Gap }
import ./days { Flaw, Site }
import ./expansion
import ./groups { Group }
import ./shape { Difference }
import ./sheet { Sheet, numbers, words }

const weekday_names: [Str; 7] = [
  "Monday", "Tuesday", "Wednesday", "Thursday", "Friday", "Saturday", "Sunday",
]

const month_names: [Str; 12] = [
  "January", "February", "March", "April", "May", "June", "July", "August", "September", "October",
  "November", "December",
]

table describe_flaw(flaw: Flaw) -> Str {
  :missing_hours => "hours missing"
  :extra_hour    => "more hours than the day has"
  :dead_counter  => "dead counter"
}

pub fn day_sheet(sites: [Site]) -> Sheet {
  var rows = List<List<Text>>()
  for site in sites {
    var site_rows = List<List<Text>>()
    for day in site.days {
      site_rows.push([site.name, "{day.date}", "{day.counts.size}", "{day.total()}", "usable"])
    }

    for day in site.left_out {
      site_rows.push([site.name, "{day.date}", "", "", describe_flaw(day.flaw)])
    }

    rows.append(site_rows.sorted_by(row => row[1]))
  }

  columns = [words("site"), words("date"), numbers("hours"), numbers("vehicles"), words("status")]
  Sheet { columns, rows }
}

pub fn describe_gap(site: Site, year: Year, gap: Gap) -> Text {
  (weekday, month) = (weekday_names[gap.kind % 7], month_names[gap.kind / 7])
  "{site.name} is left out, as it has no usable {weekday} in {month} {year}"
}

pub fn group_sheet(year: Year, groups: [Group]) -> Sheet {
  var rows = List<List<Text>>()
  for group in groups {
    for counter in group.members {
      aadt = counter.annual_average.to_fixed(0)
      rows.push([group.name, counter.name, "{year}", "{counter.days.size}", aadt])
    }
  }

  columns = [words("group"), words("site"), numbers("year"), numbers("days"), numbers("aadt")]
  Sheet { columns, rows }
}

pub fn factor_sheet(groups: [Group]) -> Sheet {
  var rows = List<List<Text>>()
  for at, name in weekday_names {
    rows.push(["{name}"] + groups.map(group => group.pattern.weekday_factors[at].to_fixed(3)))
  }

  for at, name in month_names {
    rows.push(["{name}"] + groups.map(group => group.pattern.month_factors[at].to_fixed(3)))
  }

  Sheet { columns: [words("period")] + groups.map(group => numbers(group.name)), rows }
}

pub fn estimate_sheet(sites: [Site], year: Year, groups: [Group], tolerance: Difference) -> Sheet {
  patterns = groups.map(group => group.pattern)
  var rows = List<List<Text>>()
  for site in sites {
    usable = site.days_in(year)
    unused = site.days.size + site.left_out.size - usable.size
    cells: List<Text> = match expansion.expand(usable, patterns, tolerance) {
      :too_few_days => ["", "", "", "under {expansion.least_days} usable days in {year}"]
      :unmatched(nearest) => ["unmatched", "{nearest}%", "", "resembles no group"]
      :matched(group, difference, annual_average) => [
        groups[group].name,
        "{difference}%",
        annual_average.to_fixed(0),
        "",
      ]
    }

    rows.push([site.name, "{year}", "{usable.size}", "{unused}"] + cells)
  }

  columns = [
    words("site"),
    numbers("year"),
    numbers("days"),
    numbers("left out"),
    words("group"),
    numbers("difference"),
    numbers("aadt"),
    words("note"),
  ]
  Sheet { columns, rows }
}
