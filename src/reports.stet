// What each command prints.

import unicode
import ./clock { Year }
import ./counters { Gap }
import ./day_factors
import ./days { Flaw, Site }
import ./estimates { Answer, Basis, Estimate }
import ./expansion { Method }
import ./groups { Group }
import ./pattern
import ./shape { Difference }
import ./sheet { Column, Sheet, numbers, words }
import ./trials

const weekday_names: [Str; 7] = [
  "Monday", "Tuesday", "Wednesday", "Thursday", "Friday", "Saturday", "Sunday",
]

const month_names: [Str; 12] = [
  "January", "February", "March", "April", "May", "June", "July", "August", "September", "October",
  "November", "December",
]

table describe_flaw(flaw: Flaw) -> Str {
  :missing_hours => "hours missing"
  :extra_hour    => "more hours than the day has"
  :dead_counter  => "dead counter"
}

pub fn day_sheet(sites: [Site]) -> Sheet {
  var rows = List<List<Text>>()
  for site in sites {
    var site_rows = List<List<Text>>()
    for day in site.days {
      site_rows.push([site.name, "{day.date}", "{day.counts.size}", "{day.total()}", "usable"])
    }

    for day in site.left_out {
      site_rows.push([site.name, "{day.date}", "", "", describe_flaw(day.flaw)])
    }

    rows.append(site_rows.sorted_by(row => row[1]))
  }

  columns = [words("site"), words("date"), numbers("hours"), numbers("vehicles"), words("status")]
  Sheet { columns, rows }
}

pub fn describe_gap(site: Site, year: Year, gap: Gap) -> Text {
  weekday = weekday_names[pattern.weekday_of(gap.kind) - 1]
  month = month_names[pattern.month_of(gap.kind) - 1]
  "{site.name} is left out, as it has no usable {weekday} in {month} {year}"
}

pub fn group_sheet(year: Year, groups: [Group]) -> Sheet {
  var rows = List<List<Text>>()
  for group in groups {
    for counter in group.members {
      aadt = counter.annual_average.to_fixed(0)
      rows.push([group.name, counter.name, "{year}", "{counter.days.size}", aadt])
    }
  }

  columns = [words("group"), words("site"), numbers("year"), numbers("days"), numbers("aadt")]
  Sheet { columns, rows }
}

pub fn factor_sheet(groups: [Group]) -> Sheet {
  var rows = List<List<Text>>()
  for at, name in weekday_names {
    rows.push(["{name}"] + groups.map(group => group.pattern.weekday_factors[at].to_fixed(3)))
  }

  for at, name in month_names {
    rows.push(["{name}"] + groups.map(group => group.pattern.month_factors[at].to_fixed(3)))
  }

  Sheet { columns: [words("period")] + groups.map(group => numbers(group.name)), rows }
}

pub fn day_factor_sheet(groups: [Group]) -> Sheet {
  rows = day_factors.dates(groups).map(date => {
    ["{date}"] + groups.map(group => day_factors.on(group, date)?.to_fixed(3) else "")
  })

  Sheet { columns: [words("date")] + groups.map(group => numbers(group.name)), rows }
}

// The columns of `estimate`.
table Heading | title: Str   | align: unicode.Align {
  site        | "site"       | :left
  year        | "year"       | :right
  days        | "days"       | :right
  left_out    | "left out"   | :right
  shared      | "shared"     | :right
  group       | "group"      | :left
  difference  | "difference" | :right
  aadt        | "aadt"       | :right
  low         | "low"        | :right
  high        | "high"       | :right
  note        | "note"       | :left
}

fn note_for(answer: Answer, counted: Year, groups: [Group]) -> Text {
  match answer {
    :too_few_days => "under {expansion.least_days} usable days in {counted}"
    :unmatched(_) => "resembles no group"
    :matched(group, _, decision) => match decision.outcome {
      :too_few_shared_days => "under {expansion.least_days} shared days"
      :suspect_zeros(share) => "suspect zeros: {share}% of traffic missing"
      :also_fits(rival) => "also fits {groups[rival].name}"
      :figure(figure) => if figure.range is none { why_no_range(groups[group]) } else { "" }
    }
  }
}

fn cell_under(heading: Heading, estimate: Estimate, counted: Year, groups: [Group]) -> Text {
  answer = estimate.answer
  match heading {
    :site => estimate.site
    :year => "{estimate.year}"
    :days => "{estimate.days}"
    :left_out => "{estimate.left_out}"
    :shared => if answer is :matched(_, _, decision) { "{decision.shared_days}" } else { "" }
    :group => match answer {
      :too_few_days => ""
      :unmatched(_) => "unmatched"
      :matched(group, _, _) => groups[group].name
    }
    :difference => match answer {
      :too_few_days => ""
      :unmatched(difference) | :matched(_, difference, _) => "{difference}%"
    }
    :aadt => answer.figure()?.aadt.to_fixed(0) else ""
    :low => answer.figure()?.range?.low.to_fixed(0) else ""
    :high => answer.figure()?.range?.high.to_fixed(0) else ""
    :note => note_for(answer, counted, groups)
  }
}

// Whether this row of the sheet has the estimate's site, group and figure. With no figure, it has
// no range either.
spec fn shows(sheet: Sheet, row: Int, estimate: Estimate, groups: [Group]) -> Bool {
  sheet.has_cell(row, "site", estimate.site)
    and match estimate.answer {
      :too_few_days => sheet.has_cell(row, "group", "")
      :unmatched(_) => sheet.has_cell(row, "group", "unmatched")
      :matched(group, _, _) =>
        group < groups.size and sheet.has_cell(row, "group", groups[group].name)
    }
    and if estimate.answer is :matched(_, _, decision) and decision.outcome is :figure(figure) {
      sheet.has_cell(row, "aadt", figure.aadt.to_fixed(0))
    } else {
      sheet.has_cell(row, "aadt", "")
        and sheet.has_cell(row, "low", "")
        and sheet.has_cell(row, "high", "")
    }
}

// `counted` is the year of the short counts.
pub fn estimate_sheet(sites: [Site], counted: Year, basis: Basis) -> Sheet {
  claim result.columns.map(column => column.title)
    == ["site", "year", "days", "left out"]
      + (if basis.method is :same_days { ["shared"] } else { [] })
      + ["group", "difference", "aadt", "low", "high", "note"]
  claim result.rows.size == sites.size
  claim every at, estimate in estimates.for_sites(sites, counted, basis) {
    estimate.site == sites[at].name
      and estimates.is_allowed(estimate.answer, sites[at].days_in(counted), basis)
      and shows(result, at, estimate, basis.groups)
  }

  headings = Heading.all.filter(heading => heading != :shared or basis.method is :same_days)
  rows = estimates.for_sites(sites, counted, basis).map(estimate => {
    headings.map(heading => cell_under(heading, estimate, counted, basis.groups))
  })

  Sheet {
    columns: headings.map(heading => Column { title: heading.title, align: heading.align }),
    rows,
  }
}

fn why_no_range(group: Group) -> Text {
  if group.members.size == 1 {
    "no range: one counter in group"
  } else {
    "no range: too few trials"
  }
}

fn as_change(ratio: F64) -> Text {
  percent = (ratio - 1.0) * 100.0
  if percent.abs() < 0.05 { return "0.0%" }
  if percent > 0.0 { "+{percent.to_fixed(1)}%" } else { "{percent.to_fixed(1)}%" }
}

pub fn error_sheet(groups: [Group], tolerance: Difference, method: Method) -> Sheet {
  tried = trials.run(groups, [true; 7], tolerance, method)
  var rows = List<List<Text>>()
  for at, group in groups {
    own = tried.filter(trial => group.members.any(member => member.name == trial.site))
    matched = own.count(trial => trial.outcome is :matched(found, _) and found == at)
    unmatched = own.count(trial => trial.outcome is :unmatched)
    sizes = [group.members.size, own.size, matched, own.size - matched - unmatched, unmatched]
    range: List<Text> = if trials.range_for(tried, groups, at) is some(found) {
      [as_change(found.low), as_change(found.high), ""]
    } else {
      ["", "", why_no_range(group)]
    }

    rows.push([group.name] + sizes.map(size => "{size}") + range)
  }

  titles = ["counters", "weeks", "own group", "other group", "unmatched", "low", "high"]
  Sheet { columns: [words("group")] + titles.map(numbers) + [words("note")], rows }
}
