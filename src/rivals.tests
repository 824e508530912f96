import random
import ./counters
import ./expansion { Method }
import ./groups
import ./reports
import ./roads { Road, commuter }
import ./samples { first_weeks, site_with }

// This goes by the road's true traffic, and not by the rule.
test "a counter that roadworks set apart never puts a figure out by over 1.5 times" (seed: u64) {
  var rng = random.new(seed)
  (from, months, percent) = (1 + rng.below(8), 3 + rng.below(3), [10, 20, 30, 300][rng.below(4)])
  works = site_with("works", first_weeks(), (day, hour) => {
    commuter.count(day, hour) * (if from <= day.month < from + months { percent } else { 100 })
      / 100
  })

  var both =
    [works, commuter.counted("sound", first_weeks())].map(site => counters.measure(site, 2026))
  truth = both[1].annual_average
  rng.shuffle(edit both)
  all = groups.form_groups(both, 12)
  expect all.size == 2

  sites = first_weeks().chunks(7).map(week => commuter.counted("road", week))
  for (method, column) in [(Method.month_and_weekday, 6), (:same_days, 7)] {
    for row in reports.estimate_sheet(sites, 2026, all, 2026, 12, method).rows {
      if row[column].to_float() is some(aadt) {
        // The figure has been rounded.
        expect truth / 1.5 - 0.5 <= aadt <= truth * 1.5 + 0.5
      } else {
        expect row[column + 3] == "also fits {all[1].name}"
      }
    }
  }
}
