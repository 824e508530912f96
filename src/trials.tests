import ./roads { Road, commuter, visitor }
import ./samples { date, dates, is_near, site_with, whole_year }

const full_week: Weekdays = [true; 7]

fn ratios_of(trials: [Trial], site: Str) -> List<F64> {
  var ratios = List<F64>()
  for trial in trials {
    if trial.site == site and trial.outcome is :matched(_, ratio) { ratios.push(ratio) }
  }

  ratios
}

test "a counter is scaled by the others' factors, and never by its own" {
  (flat, peaked) = (commuter.counter("flat"), Road { ..commuter, august: 150 }.counter("peaked"))
  all = groups.form_groups([flat, peaked], 12)
  trials = run(all, full_week, 12, :month_and_weekday)

  // Both have the same traffic outside August, so each is mistaken for the other there.
  ordinary = peaked.annual_average / flat.annual_average
  expect ratios_of(trials, "peaked").size == 51
  expect is_near(ratios_of(trials, "peaked")[0], ordinary, 1e-4)
  expect is_near(ratios_of(trials, "flat")[0], 1.0 / ordinary, 1e-4)

  // Each has four weeks in August, which are just under 5% of the trials, and one that's partly so.
  expect is_near(ratios_of(trials, "peaked").sorted()[0], ordinary / 1.5, 1e-4)
  expect is_near(ratios_of(trials, "flat").sorted()[50], 1.5 / ordinary, 1e-4)
  expect range_for(trials, all, 0) is some(range)
    and 0.9 < range.low < 1.0 / ordinary
    and ordinary < range.high < 1.1
}

test "in a group of three, a counter is scaled by the mean of the other two" {
  members = [100, 120, 170].map(august => Road { ..commuter, august }.counter("{august}"))
  trials = run(groups.form_groups(members, 12), full_week, 12, :month_and_weekday)

  // Outside August all three have the same traffic, so each one's factor is in inverse proportion
  // to its average.
  for tried in members {
    others = members.filter(other => other.name != tried.name)
    expected = others.sum(other => tried.annual_average / other.annual_average) / 2.0
    expect is_near(ratios_of(trials, tried.name)[0], expected, 1e-4)
  }
}

test "a group of one has no range, and its counter can't match itself" {
  all = groups.form_groups([commuter.counter("a"), commuter.counter("b"), visitor.counter("c")], 12)
  trials = run(all, full_week, 12, :month_and_weekday)
  expect trials.count(trial => trial.site == "c" and trial.outcome is :unmatched) == 51
  expect range_for(trials, all, 0) is some(range) and 0.999 < range.low and range.high < 1.001
  expect range_for(trials, all, 1) is none
  expect run(all[1..], full_week, 12, :month_and_weekday).is_empty()
}

test "a trial counts toward the group that it was assigned to" {
  all = groups.form_groups([visitor.counter("a"), commuter.counter("b"), commuter.counter("c")], 12)
  expect run(all, full_week, 100, :month_and_weekday).all(trial => trial.outcome is :matched(1, _))
}

test "a pretended count has just the given weekdays, and all of them" {
  site = site_with("a", whole_year(), (date, _) => if date.day_of_year() == 6 { 0 } else { 50 })
  counts =
    brief_counts(counters.measure(site, 2026), [true, true, true, false, false, false, false])

  // 2026 has 52 runs of Monday to Wednesday, and the counter was dead on Tuesday 6 January.
  expect counts.size == 51
  expect counts.all(days => days.map(day => day.date.weekday()) == [1, 2, 3])
}

test "a pretended week runs from Monday to Sunday" {
  weeks = brief_counts(commuter.counter("a"), full_week)
  expect weeks.flat_map(days => days.map(day => day.date)) == dates("2026-01-05", "2026-12-27")
  expect weeks.all(days => days.size == 7)
}

test "a range runs from the 5th to the 95th percentile, and needs 20 trials" {
  all = groups.form_groups([commuter.counter("a"), commuter.counter("b")], 12)
  trials =
    List.filled_by(101, at => Trial { site: "a", outcome: :matched(0, 0.5 + F64(at) / 100.0) })
  expect range_for(trials, all, 0) is some(range)
    and is_near(range.low, 0.55, 1e-9)
    and is_near(range.high, 1.45, 1e-9)
  expect range_for(trials[..20], all, 0)?.high == 1.0
  expect range_for(trials[..19], all, 0) is none
}

test "a group's range has only the errors of trials that were assigned to it" {
  roads = [commuter, commuter, visitor, visitor, Road { use: :night_freight }]
  all = groups.form_groups(List.filled_by(5, at => roads[at].counter("{at}")), 12)
  outcomes: List<Outcome> = [:matched(0, 0.8), :matched(1, 1.3), :matched(2, 0.5), :unmatched]
  trials = List.filled_by(80, at => Trial { site: "0", outcome: outcomes[at % 4] })
  expect range_for(trials, all, 0) == Range { low: 0.8, high: 1.0 }
  expect range_for(trials, all, 1) == Range { low: 1.0, high: 1.3 }

  // Other groups' trials don't make up its 20, and other groups' roads don't give a lone counter a
  // range.
  expect range_for(trials[..76], all, each(0, 1)) is none
  expect range_for(trials, all, 2) is none
}

// A road that has `percent` of its usual traffic on each date. At 0 its counter is dead.
fn Road.varying(self, name: Str, counted: [time.Date], percent: fn(time.Date) -> Int) -> Counter {
  site = site_with(name, counted, (day, hour) => @count(day, hour) * percent(day) / 100)
  counters.measure(site, 2026)
}

test "by the same days, a counter's own days never scale its trials" {
  // Only this counter has a quiet week, which its own days would hide or halve.
  quiet = commuter.varying("quiet", whole_year(), day => {
    if day.monday() == date("2026-01-05") { 50 } else { 100 }
  })

  others = List.filled_by(each(1, 2), at => commuter.counter("{at}"))
  trials = run(groups.form_groups([quiet] + others, 12), full_week, 12, :same_days)
  ordinary = quiet.annual_average / others[0].annual_average
  expect is_near(ratios_of(trials, "quiet")[0], 2.0 * ordinary, 1e-9)
  expect is_near(ratios_of(trials, "quiet")[1], ordinary, 1e-9)
}

test "by the same days, a week is dropped if no other counter has one of its days" {
  gap = commuter.varying("gap", whole_year(), day => if day == date("2026-01-10") {
    0
  } else {
    100
  })

  all = groups.form_groups([gap, commuter.counter("whole"), visitor.counter("lone")], 12)
  trials = run(all, full_week, 12, :same_days)
  expect trials.count(trial => trial.site == "whole") == 50
  expect ratios_of(run(all, full_week, 12, :month_and_weekday), "whole").size == 51

  // That day is a Saturday, so it's no loss to a count of the working days.
  working = [true, true, true, true, true, false, false]
  expect ratios_of(run(all, working, 12, :same_days), "whole").size == 51

  // An unmatched week needs no day factors.
  expect trials.count(trial => trial.site == "lone" and trial.outcome is :unmatched) == 51

  // A week that goes to another group needs that group's days.
  astray = run(groups.form_groups([gap, visitor.counter("lone")], 12), full_week, 100, :same_days)
  expect astray.count(trial => trial.site == "lone") == 50
}

test "by the same days, trials come only from the factors' year" {
  counted = dates("2025-12-01", "2027-01-31")
  all = groups.form_groups(["a", "b"].map(name => commuter.varying(name, counted, _ => 100)), 12)
  expect run(all, full_week, 12, :same_days).size == 2 * 51
}
