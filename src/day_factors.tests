import ./counters
import ./groups
import ./samples { date, first_weeks, is_near, site_with }

// Roads of different sizes, which have these percentages of their usual traffic on the given day.
// It's in another year, so that it leaves their averages alone.
fn group_with(day: Date, percentages: [Int]) -> Group {
  members = List.filled_by(percentages.size, at => {
    site = site_with("{at}", first_weeks() + [day], (counted, _) => {
      (at + 1) * if counted == day { percentages[at] } else { 100 }
    })

    counters.measure(site, 2026)
  })

  groups.form_groups(members, 12)[0]
}

test "a day factor is the median level of the members that can use the date" {
  day = date(each("2025-05-05", "2027-05-03"))
  cases: List<(List<Int>, F64)> = [
    ([70], 0.7),
    ([80, 60], 0.7),
    ([110, 10, 120], 1.1),
    ([300, 90, 10, 100], 0.95),
    ([90, 90, 50, 50], 0.7),
    ([0, 80, 0], 0.8),  // A dead counter plays no part.
  ]

  for (percentages, expected) in cases {
    expect on(group_with(day, percentages), day) is some(found) and is_near(found, expected, 1e-9)
  }
}

test "a date that no member can use has no day factor" {
  group = group_with(date("2027-05-03"), [0, 0])
  expect on(group, date(each("2027-05-03", "2027-05-04", "2026-05-08"))) is none
  expect dates([group]) == first_weeks()
}

test "a day of 23 or 25 hours counts for its real total" {
  (day, hours) = each((date("2027-03-28"), 23.0), (date("2027-10-31"), 25.0))
  expect on(group_with(day, [100]), day) is some(found) and is_near(found, hours / 24.0, 1e-9)
}

test "the dates are those of any group, in any year, earliest first" {
  (before, after) = (date("2025-05-05"), date("2027-05-03"))
  expect dates([group_with(after, [100]), group_with(before, [100])])
    == [before] + first_weeks() + [after]
}
