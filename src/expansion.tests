import ./groups
import ./roads { Road, commuter, visitor }
import ./samples { dates, is_near, site_with }

fn both_groups() -> List<Group> {
  groups.form_groups([commuter.counter("a"), visitor.counter("b")], 12)
}

fn patterns() -> List<Pattern> { both_groups().map(group => group.pattern) }

fn by_pattern(days: [Day], group: Group) -> F64 {
  scale(days, group, :month_and_weekday) else panic("every date has a month and a weekday")
}

fn as_commuter(days: [Day]) -> F64 { by_pattern(days, both_groups()[0]) }

test "a count of any length, in any season, is scaled to its road's true average" {
  (all, offered) = (both_groups(), patterns())
  for group, kind in [commuter, visitor] {
    road = Road { ..kind, size: 3 }
    truth = road.counter("c").annual_average
    for (first, last) in [
      ("2026-02-02", "2026-02-08"),
      ("2026-07-29", "2026-08-04"),
      ("2026-08-11", "2026-08-13"),
      ("2026-09-21", "2026-10-04"),
    ] {
      days = road.counted("c", dates(first, last)).days
      expect assign(days, offered, 12) == :matched(group, 0)
      expect is_near(by_pattern(days, all[group]) / truth, 1.0, 0.001)
    }
  }
}

test "a 23-hour day counts for the traffic that it really had" {
  // Friday to Sunday have 496 parts of traffic, and 2 of them are in the hour that's skipped.
  days = commuter.counted("c", dates("2026-03-27", "2026-03-29")).days
  expect assign(days, patterns(), 12) == :matched(0, 0.3)
  expect is_near(as_commuter(days) / commuter.counter("c").annual_average, 494.0 / 496.0, 0.001)
}

test "so does a 25-hour day" {
  // The fortnight has 2,912 parts of traffic, and 2 more in the hour that's repeated.
  days = commuter.counted("c", dates("2026-10-19", "2026-11-01")).days
  expect assign(days, patterns(), 12) == :matched(0, 0.1)
  expect is_near(as_commuter(days) / commuter.counter("c").annual_average, 2914.0 / 2912.0, 0.0005)
}

test "a road that's busy at night matches neither" {
  days = Road { use: :night_freight }.counted("c", dates("2026-05-04", "2026-05-10")).days
  expect assign(days, patterns(), 12) is :unmatched(nearest) and nearest > 60
}

test "a commuter's hours don't match if the weekend is the busy part" {
  site = site_with("c", dates("2026-05-04", "2026-05-10"), (date, hour) => {
    commuter.count(date, hour) * if date.weekday() >= 6 { 4 } else { 1 }
  })

  expect assign(site.days, patterns(), 12) is :unmatched(_)
}

test "a count right at the tolerance matches, and a tie goes to the first group" {
  days = visitor.counted("c", dates("2026-05-04", "2026-05-10")).days
  only = commuter.counter("a").pattern
  apart = difference(days, only)
  expect assign(days, [only, only], apart) is :matched(0, _)
  expect assign(days, [only], apart - 0.1) == :unmatched(apart)
}

test "a counter that dies partway through the week doesn't lower the figure" {
  site = site_with("c", dates("2026-05-04", "2026-05-10"), (date, hour) => {
    if (Int(date.day), hour) >= (7, 15) { 0 } else { commuter.count(date, hour) }
  })

  expect assign(site.days, patterns(), 12) is :matched(0, _)
  expect is_near(as_commuter(site.days), commuter.counter("c").annual_average, 1.0)
  expect assign(site.days[..2], patterns(), 12) == :too_few_days
}
