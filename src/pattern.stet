// How a road's traffic varies by month, weekday and hour, apart from how busy the road is.

import time { Date }
import ./clock
import ./shape { Difference, Shape }

// A kind of day is a weekday in a month, such as a Tuesday in May.
pub const kinds_of_day = 12 * 7
pub type Kind = Int where 0 <= it < kinds_of_day

pub fn kind_of(date: Date) -> Kind {
  claim month_of(result) == date.month and weekday_of(result) == date.weekday()

  (date.month - 1) * 7 + date.weekday() - 1
}

// January and Monday are 1, as in a Date.
pub fn month_of(kind: Kind) -> Int { kind / 7 + 1 }
pub fn weekday_of(kind: Kind) -> Int { kind % 7 + 1 }

fn is_weekend(kind: Kind) -> Bool { clock.is_weekend_day(weekday_of(kind)) }

// Every number is a multiple of the annual average day's traffic.
pub type Pattern {
  hours: List<[F64; 24]>,                   // for each kind of day
  pub readonly month_factors: List<F64>,    // from January
  pub readonly weekday_factors: List<F64>,  // from Monday
}

// A month's factor gives each weekday the same weight, and a weekday's each month, so that a month
// with five Sundays doesn't have its quiet Sundays counted in both factors.
pub fn Pattern.new(take hours: List<[F64; 24]>) -> Pattern {
  require hours.size == kinds_of_day

  var month_factors = List.filled(12, 0.0), weekday_sums = List.filled(7, 0.0)
  for kind, day in hours {
    month_factors[month_of(kind) - 1] += day.sum() / 7.0
    weekday_sums[weekday_of(kind) - 1] += day.sum()
  }

  weekday_factors = weekday_sums.map(sum => sum / month_factors.sum())
  Pattern { hours, month_factors, weekday_factors }
}

// The traffic to expect on this date, as a multiple of the annual average.
pub fn Pattern.factor(self, date: Date) -> F64 {
  @month_factors[date.month - 1] * @weekday_factors[date.weekday() - 1]
}

// The traffic in each hour of the clock, on this date's weekday in its month.
pub fn Pattern.hours_on(self, date: Date) -> [F64; 24] { @hours[kind_of(date)] }

// Each pattern has the same weight, however busy its road is.
pub fn mean(patterns: [Pattern]) -> Pattern {
  require not patterns.is_empty()

  var hours = List.filled(kinds_of_day, [0.0; 24])
  for each in patterns {
    for kind, day in each.hours {
      for hour, traffic in day { hours[kind][hour] += traffic / F64(patterns.size) }
    }
  }

  Pattern(hours)
}

// The shape to expect of a count that has one day for each of these kinds.
pub fn Pattern.shape_on(self, kinds: [Kind]) -> Shape {
  var expected = Shape.new()
  for kind in kinds {
    for hour, traffic in @hours[kind] { expected.add(is_weekend(kind), hour, traffic) }
  }

  expected
}

// Two roads are only as alike as their hours or their seasons, whichever differ more.
pub fn Pattern.difference(self, other: Pattern) -> Difference {
  all_year: List<Kind> = List.filled_by(kinds_of_day, kind => kind)
  by_hour = @shape_on(all_year).difference(other.shape_on(all_year))
  max(by_hour, shape.difference(@month_factors, other.month_factors))
}

fn Pattern.on_working_days(self, hour: Int) -> F64 {
  var traffic = 0.0
  for kind, day in @hours {
    if not is_weekend(kind) { traffic += day[hour] }
  }

  traffic
}

fn Pattern.has_rush_hours(self) -> Bool {
  morning = max(@on_working_days(7), @on_working_days(8))
  evening = max(@on_working_days(16), @on_working_days(17))
  midday = [10, 11, 12, 13].sum(hour => @on_working_days(hour)) / 4.0
  min(morning, evening) >= 1.2 * midday
}

fn Pattern.weekend_factor(self) -> F64 {
  var sum = 0.0
  for at, factor in @weekday_factors {
    if clock.is_weekend_day(at + 1) { sum += factor }
  }

  sum / 2.0
}

// This is only a label, and no figure depends on it.
pub fn Pattern.description(self) -> Text {
  july_and_august = @month_factors[6..8].sum() / 2.0
  if july_and_august >= 1.25 { return "summer visitor" }
  if @weekend_factor() >= 1.1 { return "weekend leisure" }
  if @has_rush_hours() { "commuter" } else { "general" }
}
