// What each command prints.

import ./clock { Year }
import ./counters { Gap }
import ./day_factors
import ./days { Day, Flaw, Site }
import ./expansion { Assignment, Method }
import ./groups { Group }
import ./rivals
import ./shape { Difference }
import ./sheet { Sheet, numbers, words }
import ./suspect_zeros
import ./trials { Trial, Weekdays }

const weekday_names: [Str; 7] = [
  "Monday", "Tuesday", "Wednesday", "Thursday", "Friday", "Saturday", "Sunday",
]

const month_names: [Str; 12] = [
  "January", "February", "March", "April", "May", "June", "July", "August", "September", "October",
  "November", "December",
]

table describe_flaw(flaw: Flaw) -> Str {
  :missing_hours => "hours missing"
  :extra_hour    => "more hours than the day has"
  :dead_counter  => "dead counter"
}

pub fn day_sheet(sites: [Site]) -> Sheet {
  var rows = List<List<Text>>()
  for site in sites {
    var site_rows = List<List<Text>>()
    for day in site.days {
      site_rows.push([site.name, "{day.date}", "{day.counts.size}", "{day.total()}", "usable"])
    }

    for day in site.left_out {
      site_rows.push([site.name, "{day.date}", "", "", describe_flaw(day.flaw)])
    }

    rows.append(site_rows.sorted_by(row => row[1]))
  }

  columns = [words("site"), words("date"), numbers("hours"), numbers("vehicles"), words("status")]
  Sheet { columns, rows }
}

pub fn describe_gap(site: Site, year: Year, gap: Gap) -> Text {
  (weekday, month) = (weekday_names[gap.kind % 7], month_names[gap.kind / 7])
  "{site.name} is left out, as it has no usable {weekday} in {month} {year}"
}

pub fn group_sheet(year: Year, groups: [Group]) -> Sheet {
  var rows = List<List<Text>>()
  for group in groups {
    for counter in group.members {
      aadt = counter.annual_average.to_fixed(0)
      rows.push([group.name, counter.name, "{year}", "{counter.days.size}", aadt])
    }
  }

  columns = [words("group"), words("site"), numbers("year"), numbers("days"), numbers("aadt")]
  Sheet { columns, rows }
}

pub fn factor_sheet(groups: [Group]) -> Sheet {
  var rows = List<List<Text>>()
  for at, name in weekday_names {
    rows.push(["{name}"] + groups.map(group => group.pattern.weekday_factors[at].to_fixed(3)))
  }

  for at, name in month_names {
    rows.push(["{name}"] + groups.map(group => group.pattern.month_factors[at].to_fixed(3)))
  }

  Sheet { columns: [words("period")] + groups.map(group => numbers(group.name)), rows }
}

pub fn day_factor_sheet(groups: [Group]) -> Sheet {
  rows = day_factors.dates(groups).map(date => {
    ["{date}"] + groups.map(group => day_factors.on(group, date)?.to_fixed(3) else "")
  })

  Sheet { columns: [words("date")] + groups.map(group => numbers(group.name)), rows }
}

// Whether a matched count's aadt, low and high are those that its days allow.
spec fn shows_figures(
  cells: [Text],
  usable: [Day],
  groups: [Group],
  own: Size,
  tolerance: Difference,
  method: Method,
) -> Bool {
  group = groups[own]
  shared = expansion.shared_days(usable, group, method)
  cells.size == 4 and {
    if shared.size < 3
        or suspect_zeros.is_too_much(suspect_zeros.missing_share(shared, group.pattern), shared)
        or (any other in 0..groups.size {
          rivals.also_fits(usable, groups, own, other, tolerance)
        }) {
      cells[..3].all(cell => cell == "")
    } else {
      expansion.scale(shared, group, method) is some(aadt) and cells[0] == aadt.to_fixed(0)
    }
  }
}

// A matched count's aadt, low, high and note.
fn figures(
  usable: [Day],
  shared: [Day],
  groups: [Group],
  group: Size,
  tolerance: Difference,
  method: Method,
  edit known_trials: Map<Weekdays, List<Trial>>,
) -> List<Text> {
  require group < groups.size
  proved require shared == expansion.shared_days(usable, groups[group], method)
  claim shows_figures(result, usable, groups, group, tolerance, method)

  if shared.size < expansion.least_days {
    return ["", "", "", "under {expansion.least_days} shared days"]
  }

  if suspect_zeros.find(shared, groups[group].pattern) is some(share) {
    return ["", "", "", "suspect zeros: {share}% of traffic missing"]
  }

  if rivals.find(usable, groups, group, tolerance) is some(rival) {
    return ["", "", "", "also fits {groups[rival].name}"]
  }

  aadt = expansion.scale(shared, groups[group], method) else panic("a shared day has a factor")
  weekdays = trials.weekdays_of(shared)
  tried =
    known_trials.get_or_insert_by(weekdays, () => trials.run(groups, weekdays, tolerance, method))
  range: List<Text> = if trials.range_for(tried, groups, group) is some(found) {
    [(aadt * found.low).to_fixed(0), (aadt * found.high).to_fixed(0), ""]
  } else {
    ["", "", why_no_range(groups[group])]
  }

  [aadt.to_fixed(0)] + range
}

// `--same-days` puts `shared` before it.
spec fn group_column(method: Method) -> Size {
  if method is :same_days { 5 } else { 4 }
}

// Whether a row's group and figures are those that this assignment of these days allows.
spec fn shows(
  row: [Text],
  days: [Day],
  found: Assignment,
  groups: [Group],
  tolerance: Difference,
  method: Method,
) -> Bool {
  at = group_column(method)
  row.size == at + 6 and match found {
    :too_few_days => row[at] == "" and row[at + 2..at + 5].all(cell => cell == "")
    :unmatched(_) => row[at] == "unmatched" and row[at + 2..at + 5].all(cell => cell == "")
    :matched(group, _) => group < groups.size
      and row[at] == groups[group].name
      and shows_figures(row[at + 2..], days, groups, group, tolerance, method)
  }
}

// `counted` is the year of the short counts, and `factor_year` that of the groups.
pub fn estimate_sheet(
  sites: [Site],
  counted: Year,
  groups: [Group],
  factor_year: Year,
  tolerance: Difference,
  method: Method,
) -> Sheet {
  claim result.columns[group_column(method)].title == "group"
    and result.columns[group_column(method) + 2].title == "aadt"
  claim result.rows.size == sites.size and every at, site in sites {
    found = expansion.assign(site.days_in(counted), groups.map(group => group.pattern), tolerance)
    shows(result.rows[at], site.days_in(counted), found, groups, tolerance, method)
      and result.rows[at][0] == site.name
  }

  // Day factors have the growth since the factors' year in them, so they take it out of the figure.
  is_same_days = method is :same_days
  year = if is_same_days { factor_year } else { counted }

  patterns = groups.map(group => group.pattern)
  var rows = List<List<Text>>(), known_trials = Map<Weekdays, List<Trial>>()
  for done, site in sites {
    invariant rows.size == done and every at in 0..done {
      days = sites[at].days_in(counted)
      shows(rows[at], days, expansion.assign(days, patterns, tolerance), groups, tolerance, method)
        and rows[at][0] == sites[at].name
    }

    usable = site.days_in(counted)
    unused = site.days.size + site.left_out.size - usable.size
    var shared_cell = ""
    cells: List<Text> = match expansion.assign(usable, patterns, tolerance) {
      :too_few_days => ["", "", "", "", "", "under {expansion.least_days} usable days in {counted}"]
      :unmatched(nearest) => ["unmatched", "{nearest}%", "", "", "", "resembles no group"]
      :matched(group, difference) => {
        shared = expansion.shared_days(usable, groups[group], method)
        shared_cell = "{shared.size}"
        [groups[group].name, "{difference}%"]
          + figures(usable, shared, groups, group, tolerance, method, edit known_trials)
      }
    }

    var row: List<Text> = [site.name, "{year}", "{usable.size}", "{unused}"]
    if is_same_days { row.push(shared_cell) }
    rows.push(row + cells)
  }

  var columns = [words("site")] + ["year", "days", "left out"].map(numbers)
  if is_same_days { columns.push(numbers("shared")) }
  columns += [words("group")] + ["difference", "aadt", "low", "high"].map(numbers) + [words("note")]
  Sheet { columns, rows }
}

fn why_no_range(group: Group) -> Text {
  if group.members.size == 1 {
    "no range: one counter in group"
  } else {
    "no range: too few trials"
  }
}

fn as_change(ratio: F64) -> Text {
  percent = (ratio - 1.0) * 100.0
  if percent.abs() < 0.05 { return "0.0%" }
  if percent > 0.0 { "+{percent.to_fixed(1)}%" } else { "{percent.to_fixed(1)}%" }
}

pub fn error_sheet(groups: [Group], tolerance: Difference, method: Method) -> Sheet {
  tried = trials.run(groups, [true; 7], tolerance, method)
  var rows = List<List<Text>>()
  for at, group in groups {
    own = tried.filter(trial => group.members.any(member => member.name == trial.site))
    matched = own.count(trial => trial.outcome is :matched(found, _) and found == at)
    unmatched = own.count(trial => trial.outcome is :unmatched)
    sizes = [group.members.size, own.size, matched, own.size - matched - unmatched, unmatched]
    range: List<Text> = if trials.range_for(tried, groups, at) is some(found) {
      [as_change(found.low), as_change(found.high), ""]
    } else {
      ["", "", why_no_range(group)]
    }

    rows.push([group.name] + sizes.map(size => "{size}") + range)
  }

  titles = ["counters", "weeks", "own group", "other group", "unmatched", "low", "high"]
  Sheet { columns: [words("group")] + titles.map(numbers) + [words("note")], rows }
}
