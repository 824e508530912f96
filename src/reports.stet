// What each command prints.

import ./days { Flaw, Site }
import ./sheet { Sheet, numbers, words }

table describe_flaw(flaw: Flaw) -> Str {
  :missing_hours => "hours missing"
  :extra_hour    => "more hours than the day has"
  :dead_counter  => "dead counter"
}

pub fn day_sheet(sites: [Site]) -> Sheet {
  var rows = List<List<Text>>()
  for site in sites {
    var site_rows = List<List<Text>>()
    for day in site.days {
      site_rows.push([site.name, "{day.date}", "{day.counts.size}", "{day.total()}", "usable"])
    }

    for day in site.left_out {
      site_rows.push([site.name, "{day.date}", "", "", describe_flaw(day.flaw)])
    }

    rows.append(site_rows.sorted_by(row => row[1]))
  }

  columns = [words("site"), words("date"), numbers("hours"), numbers("vehicles"), words("status")]
  Sheet { columns, rows }
}
