// Tries `--same-days` on roads that all feel the same holidays and weather. This goes by their true
// traffic, and not by the rule.
import random
import ./counters
import ./groups
import ./reports { printed_rows }
import ./roads { Road, commuter }
import ./samples { dates, first_weeks, site_with }

test "whatever the days were like, and whichever were lost, a figure is the truth" (seed: u64) {
  var rng = random.new(seed)

  // These days are in the next year, so that they leave the true averages alone.
  later = dates("2027-05-03", "2027-05-12")
  busy = Map.of(later, day => (day, 50 + 10 * rng.below(11)))

  // Each day is seen by none of the counters, by one, or by all three. When it's all three, one of
  // them has roadworks.
  seen_by = Map.of(later, day => (day, [0, 1, 3][rng.below(3)]))
  chosen = Map.of(later, day => (day, rng.below(3)))
  members = List.filled_by(3, at => {
    own = later.filter(day => seen_by[day] == 3 or (seen_by[day] == 1 and chosen[day] == at))
    site = site_with("{at}", first_weeks() + own, (day, hour) => {
      has_roadworks = seen_by.get(day) == 3 and chosen[day] == at
      percent = if has_roadworks { 20 } else { busy.get(day) else 100 }
      Road { ..commuter, size: 10 * (at + 1) }.count(day, hour) * percent / 100
    })

    counters.measure(site, 2026)
  })

  // The road has far more traffic on the days that no counter saw, which mustn't show.
  counted = later.filter(_ => rng.chance(0.7))
  if counted.size < 3 { return }
  road = site_with("road", counted, (day, hour) => {
    percent = if seen_by[day] == 0 { 900 } else { busy[day] }
    commuter.count(day, hour) * percent / 100
  })

  all = groups.form_groups(members, 12)
  row = printed_rows([road], all, tolerance: 100, method: :same_days, counted: 2027)[0]
  shared = counted.count(day => seen_by[day] > 0)
  expect row["shared"] == "{shared}"
  expect row["aadt"] == if shared < 3 { "" } else { "2081" }
}
