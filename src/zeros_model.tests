// Tries `estimate` on counts that have zeros in their usable days. The model is a plain reading of
// the rule in README.md, in whole numbers. It shares no code with the program's, and must stay that
// way.
import random
import time { Date }
import ./clock
import ./counters
import ./days { Day }
import ./groups
import ./reports { printed_rows }
import ./roads { Road, commuter }
import ./samples { date, direction_header, first_weeks, parse, rows_with, site_with }

// Three to ten days, which start in the week from `monday`.
fn made_up_dates(edit rng: random.Rng, monday: Str) -> List<Date> {
  from = rng.below(7)
  List.filled_by(3 + rng.below(8), at => date(monday).plus_days(from + at) else panic("it's 2026"))
}

// The hours that a counter is apt to miss. Half of the faults are in the small hours.
fn made_up_fault(edit rng: random.Rng) -> List<Int> {
  from = rng.below(if rng.chance(0.5) { 2 } else { 24 })
  List.filled_by(1 + rng.below(8), at => (from + at) % 24)
}

// In tenths of a percent, with a half rounded up. The group is one counter with these days.
fn missing_share(counted: [Day], permanent: [Day]) -> Int {
  var missing = 0, all = 0
  for day in counted {
    alike = permanent.first_where(other => {
      other.date.month == day.date.month and other.date.weekday() == day.date.weekday()
    }) else panic("the counter has every kind of day")

    for hour, vehicles in alike.counts {
      var readings = List<Int>()
      for slot, shown in clock.clock_hours(day.date) {
        if shown == hour { readings.push(day.counts[slot]) }
      }

      all += vehicles
      if readings == [0] or readings == [0, 0] { missing += vehicles }
    }
  }

  (2000 * missing + all) / (2 * all)
}

test "a count loses its figure exactly when the plain model says so" (seed: u64) {
  var rng = random.new(seed)

  // No two kinds of day have the same hours, or the same total.
  permanent = site_with("p", first_weeks(), (day, hour) => {
    1 + rng.below(commuter.count(day, hour) * (1 + day.month % 3))
  })

  all = groups.form_groups([counters.measure(permanent, 2026)], 12)
  for _ in 0..30 {
    // A count often takes in a change of the clocks, or a new month.
    monday = ["2026-03-23", "2026-07-27", "2026-10-19"][rng.below(3)]
    (fault, size) = (made_up_fault(edit rng), 1 + rng.below(4))
    site = site_with("c", made_up_dates(edit rng, monday), (day, hour) => {
      is_missed = rng.chance(if fault.has(hour) { 0.85 } else { 0.01 })
      if is_missed { 0 } else { 1 + rng.below(Road { ..commuter, size }.count(day, hour)) }
    })

    row = printed_rows([site], all, tolerance: 100)[0]
    if site.days.size < 3 {
      expect row["note"] == "under 3 usable days in 2026"
      continue
    }

    share = missing_share(site.days, permanent.days)
    total = site.days.sum(day => day.counts.sum())
    if share >= 30 and share * total >= 1000 * 10 * site.days.size {
      note = "suspect zeros: {share / 10}.{share % 10}% of traffic missing"
      expect row["group"] == all[0].name and row["note"] == note
      expect ["aadt", "low", "high"].all(title => row[title] == "")
    } else {
      expect row["aadt"] != "" and row["note"] == "no range: one counter in group"
    }
  }
}

// This goes by the road's true traffic, and not by the rule. At the usual tolerance a count has
// seen at least 88% of that, so a loss that passes for ten vehicles a day is under twelve. The
// days have 24 hours, since the rule counts autumn's two 01:00s as one, and so can let a little
// more than 3% pass in that week.
test "zeros never leave a figure that's low by both 3% and twelve vehicles a day" (seed: u64) {
  var rng = random.new(seed)
  all = groups.form_groups([counters.measure(commuter.counted("p", first_weeks()), 2026)], 12)
  for _ in 0..30 {
    (road, fault) = (Road { ..commuter, size: 1 + rng.below(8) }, made_up_fault(edit rng))
    site = site_with("c", made_up_dates(edit rng, "2026-05-04"), (day, hour) => {
      if fault.has(hour) { 0 } else { road.count(day, hour) }
    })

    row = printed_rows([site], all)[0]
    if row["aadt"] == "" { continue }
    truth = road.counted("c", site.days.map(day => day.date)).days.sum(day => day.total())
    lost = truth - site.days.sum(day => day.total())
    expect 100 * lost < 3 * truth or lost < 12 * site.days.size
  }
}

// The same, where the road's traffic is split unevenly and only one direction has the fault. The
// share is rounded, so it may cost a figure from 2.95%, and from just under ten vehicles a day.
test "one direction's zeros cost a figure just when they hide too much of the road" (seed: u64) {
  var rng = random.new(seed)
  all = groups.form_groups([counters.measure(commuter.counted("p", first_weeks()), 2026)], 12)
  for _ in 0..30 {
    (road, fault) = (Road { ..commuter, size: 1 + rng.below(8) }, made_up_fault(edit rng))
    (counted, tenths) =
      (made_up_dates(edit rng, "2026-05-04"), [5 + rng.below(5), 5 + rng.below(3)])
    north = rows_with("c,N", counted, (day, hour) => {
      if fault.has(hour) { 0 } else { road.count(day, hour) * tenths[hour / 12] / 10 }
    })

    south = rows_with("c,S", counted, (day, hour) => {
      road.count(day, hour) - road.count(day, hour) * tenths[hour / 12] / 10
    })

    site = days.screen(parse(direction_header + north + south))[0]
    row = printed_rows([site], all)[0]
    if row["group"] != all[0].name { continue }
    truth = road.counted("c", site.days.map(day => day.date)).days.sum(day => day.total())
    lost = truth - site.days.sum(day => day.total())
    if row["aadt"] == "" {
      expect 10_000 * lost >= 295 * truth and lost >= 9 * site.days.size
    } else {
      expect 100 * lost < 3 * truth or lost < 12 * site.days.size
    }
  }
}
