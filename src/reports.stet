// What each command prints.

import ./clock { Year }
import ./counters { Gap }
import ./day_factors
import ./days { Day, Flaw, Site }
import ./expansion { Assignment, Method }
import ./groups { Group }
import ./shape { Difference }
import ./sheet { Sheet, numbers, words }
import ./suspect_zeros
import ./trials { Trial, Weekdays }

const weekday_names: [Str; 7] = [
  "Monday", "Tuesday", "Wednesday", "Thursday", "Friday", "Saturday", "Sunday",
]

const month_names: [Str; 12] = [
  "January", "February", "March", "April", "May", "June", "July", "August", "September", "October",
  "November", "December",
]

table describe_flaw(flaw: Flaw) -> Str {
  :missing_hours => "hours missing"
  :extra_hour    => "more hours than the day has"
  :dead_counter  => "dead counter"
}

pub fn day_sheet(sites: [Site]) -> Sheet {
  var rows = List<List<Text>>()
  for site in sites {
    var site_rows = List<List<Text>>()
    for day in site.days {
      site_rows.push([site.name, "{day.date}", "{day.counts.size}", "{day.total()}", "usable"])
    }

    for day in site.left_out {
      site_rows.push([site.name, "{day.date}", "", "", describe_flaw(day.flaw)])
    }

    rows.append(site_rows.sorted_by(row => row[1]))
  }

  columns = [words("site"), words("date"), numbers("hours"), numbers("vehicles"), words("status")]
  Sheet { columns, rows }
}

pub fn describe_gap(site: Site, year: Year, gap: Gap) -> Text {
  (weekday, month) = (weekday_names[gap.kind % 7], month_names[gap.kind / 7])
  "{site.name} is left out, as it has no usable {weekday} in {month} {year}"
}

pub fn group_sheet(year: Year, groups: [Group]) -> Sheet {
  var rows = List<List<Text>>()
  for group in groups {
    for counter in group.members {
      aadt = counter.annual_average.to_fixed(0)
      rows.push([group.name, counter.name, "{year}", "{counter.days.size}", aadt])
    }
  }

  columns = [words("group"), words("site"), numbers("year"), numbers("days"), numbers("aadt")]
  Sheet { columns, rows }
}

pub fn factor_sheet(groups: [Group]) -> Sheet {
  var rows = List<List<Text>>()
  for at, name in weekday_names {
    rows.push(["{name}"] + groups.map(group => group.pattern.weekday_factors[at].to_fixed(3)))
  }

  for at, name in month_names {
    rows.push(["{name}"] + groups.map(group => group.pattern.month_factors[at].to_fixed(3)))
  }

  Sheet { columns: [words("period")] + groups.map(group => numbers(group.name)), rows }
}

pub fn day_factor_sheet(groups: [Group]) -> Sheet {
  rows = day_factors.dates(groups).map(date => {
    ["{date}"] + groups.map(group => day_factors.on(group, date)?.to_fixed(3) else "")
  })

  Sheet { columns: [words("date")] + groups.map(group => numbers(group.name)), rows }
}

// Whether a row's group and figures are those that this assignment of these days allows.
spec fn shows(row: [Text], days: [Day], found: Assignment, groups: [Group]) -> Bool {
  row.size == 10 and match found {
    :too_few_days => row[4] == "" and row[6..9].all(cell => cell == "")
    :unmatched(_) => row[4] == "unmatched" and row[6..9].all(cell => cell == "")
    :matched(group, _) => group < groups.size and row[4] == groups[group].name and {
      missing = suspect_zeros.missing_share(days, groups[group].pattern)
      if suspect_zeros.is_too_much(missing, days) {
        row[6..9].all(cell => cell == "")
      } else {
        row[6] == expansion.scale(days, groups[group], :month_and_weekday)?.to_fixed(0)
      }
    }
  }
}

pub fn estimate_sheet(sites: [Site], year: Year, groups: [Group], tolerance: Difference) -> Sheet {
  claim result.columns[4].title == "group" and result.columns[6].title == "aadt"
  claim result.rows.size == sites.size and every at, site in sites {
    found = expansion.assign(site.days_in(year), groups.map(group => group.pattern), tolerance)
    shows(result.rows[at], site.days_in(year), found, groups) and result.rows[at][0] == site.name
  }

  patterns = groups.map(group => group.pattern)
  var rows = List<List<Text>>(), known_trials = Map<Weekdays, List<Trial>>()
  for done, site in sites {
    invariant rows.size == done and every at in 0..done {
      counted = sites[at].days_in(year)
      shows(rows[at], counted, expansion.assign(counted, patterns, tolerance), groups)
        and rows[at][0] == sites[at].name
    }

    usable = site.days_in(year)
    unused = site.days.size + site.left_out.size - usable.size
    cells: List<Text> = match expansion.assign(usable, patterns, tolerance) {
      :too_few_days => ["", "", "", "", "", "under {expansion.least_days} usable days in {year}"]
      :unmatched(nearest) => ["unmatched", "{nearest}%", "", "", "", "resembles no group"]
      :matched(group, difference) if suspect_zeros.find(usable, patterns[group]) is some(share) => {
        note = "suspect zeros: {share}% of traffic missing"
        [groups[group].name, "{difference}%", "", "", "", note]
      }
      :matched(group, difference) => {
        aadt = expansion.scale(usable, groups[group], :month_and_weekday)
          else panic("each day has a factor")
        weekdays = trials.weekdays_of(usable)
        tried = known_trials.get_or_insert_by(
          weekdays,
          () => trials.run(groups, weekdays, tolerance, :month_and_weekday),
        )
        range: List<Text> = if trials.range_for(tried, groups, group) is some(found) {
          [(aadt * found.low).to_fixed(0), (aadt * found.high).to_fixed(0), ""]
        } else {
          ["", "", why_no_range(groups[group])]
        }

        [groups[group].name, "{difference}%", aadt.to_fixed(0)] + range
      }
    }

    rows.push([site.name, "{year}", "{usable.size}", "{unused}"] + cells)
  }

  columns = [words("site")]
    + ["year", "days", "left out"].map(numbers)
    + [words("group")]
    + ["difference", "aadt", "low", "high"].map(numbers)
    + [words("note")]
  Sheet { columns, rows }
}

fn why_no_range(group: Group) -> Text {
  if group.members.size == 1 {
    "no range: one counter in group"
  } else {
    "no range: too few trials"
  }
}

fn as_change(ratio: F64) -> Text {
  percent = (ratio - 1.0) * 100.0
  if percent.abs() < 0.05 { return "0.0%" }
  if percent > 0.0 { "+{percent.to_fixed(1)}%" } else { "{percent.to_fixed(1)}%" }
}

pub fn error_sheet(groups: [Group], tolerance: Difference, method: Method) -> Sheet {
  tried = trials.run(groups, [true; 7], tolerance, method)
  var rows = List<List<Text>>()
  for at, group in groups {
    own = tried.filter(trial => group.members.any(member => member.name == trial.site))
    matched = own.count(trial => trial.outcome is :matched(found, _) and found == at)
    unmatched = own.count(trial => trial.outcome is :unmatched)
    sizes = [group.members.size, own.size, matched, own.size - matched - unmatched, unmatched]
    range: List<Text> = if trials.range_for(tried, groups, at) is some(found) {
      [as_change(found.low), as_change(found.high), ""]
    } else {
      ["", "", why_no_range(group)]
    }

    rows.push([group.name] + sizes.map(size => "{size}") + range)
  }

  titles = ["counters", "weeks", "own group", "other group", "unmatched", "low", "high"]
  Sheet { columns: [words("group")] + titles.map(numbers) + [words("note")], rows }
}
