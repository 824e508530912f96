import ./groups
import ./roads { Road, commuter }
import ./samples { date, dates, site_with }

// The cells that `estimate` prints for each site, by their titles. The factors are those of 2026.
pub fn printed_rows(
  sites: [Site],
  all: [Group],
  tolerance: Difference = 12,
  method: Method = :month_and_weekday,
  counted: Year = 2026,
) -> List<Map<Text, Text>> {
  printed = estimate_sheet(sites, counted, Basis { groups: all, year: 2026, tolerance, method })
  printed.rows.map(cells => {
    var row = Map<Text, Text>()
    for at, column in printed.columns { row[column.title] = cells[at] }
    row
  })
}

test "a day that's left out says why" {
  site = site_with(
    "a",
    dates("2026-05-04", "2026-05-06"),
    (day, hour) => match (Int(day.day), hour) {
      (4, 12) => 0
      (6, 12) => none
      else => 50
    },
  )

  expect day_sheet([site]).rows.map(row => row[4]) == ["dead counter", "usable", "hours missing"]
}

test "three Mondays that are months apart get a figure, but no week can give them a range" {
  all = groups.form_groups([commuter.counter("a"), commuter.counter("b")], 12)
  site = commuter.counted("c", ["2026-02-02", "2026-05-11", "2026-09-07"].map(day => date(day)))
  expect printed_rows([site], all)[0].values().join(",")
    == "c,2026,3,0,commuter,0.0%,2081,,,no range: too few trials"
}

test "a week that's assigned to another group counts in that group's range" {
  // The lone counter's August puts it in a group of its own, but its hours are the same.
  lone = Road { ..commuter, august: 400 }.counter("c")
  all = groups.form_groups([commuter.counter("a"), commuter.counter("b"), lone], 12)
  rows = error_sheet(all, 12, :month_and_weekday).rows

  // The week that ends on 2 August is unmatched, since only its weekend is busy.
  expect rows[1].join(",") == "summer visitor,1,51,0,50,1,,,no range: one counter in group"

  // Its ordinary weeks are like the commuters', and its year has 25% more traffic.
  expect rows[0][7] == "+25.0%"
}

test as_change {
  1.25   => "+25.0%"
  0.8    => "-20.0%"
  1.0004 => "0.0%"
  0.9996 => "0.0%"
  0.9994 => "-0.1%"
}
