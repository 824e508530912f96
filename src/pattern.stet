// How a road's traffic varies by month, weekday and hour, apart from how busy the road is.

import time { Date }

// A kind of day is a weekday in a month, such as a Tuesday in May.
pub const kinds_of_day = 12 * 7
pub type Kind = Int where 0 <= it < kinds_of_day

pub fn kind_of(date: Date) -> Kind { (date.month - 1) * 7 + date.weekday() - 1 }

// Every number is a multiple of the annual average day's traffic.
pub type Pattern {
  hours: List<[F64; 24]>,                   // for each kind of day
  pub readonly month_factors: List<F64>,    // from January
  pub readonly weekday_factors: List<F64>,  // from Monday
}

// A month's factor gives each weekday the same weight, and a weekday's each month, so that a month
// with five Sundays doesn't have its quiet Sundays counted in both factors.
pub fn Pattern.new(take hours: List<[F64; 24]>) -> Pattern {
  require hours.size == kinds_of_day

  var month_factors = List.filled(12, 0.0), weekday_sums = List.filled(7, 0.0)
  for kind, day in hours {
    month_factors[kind / 7] += day.sum() / 7.0
    weekday_sums[kind % 7] += day.sum()
  }

  weekday_factors = weekday_sums.map(sum => sum / month_factors.sum())
  Pattern { hours, month_factors, weekday_factors }
}

// The traffic to expect on this date, as a multiple of the annual average.
pub fn Pattern.factor(self, date: Date) -> F64 {
  @month_factors[date.month - 1] * @weekday_factors[date.weekday() - 1]
}
