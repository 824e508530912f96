// Assigns a short count to a group by its hourly shape, and scales it to a year.

import time { Date }
import ./day_factors
import ./days { Day }
import ./groups { Group }
import ./pattern { Pattern }
import ./shape { Difference }

pub const least_days = 3

// `group` is a position among the patterns that were offered.
pub type Assignment =
  | too_few_days
  | unmatched(nearest: Difference)
  | matched(group: Size, difference: Difference)

// A pattern is compared on the same weekdays of the same months, since a road's hours change with
// the season.
pub fn difference(days: [Day], candidate: Pattern) -> Difference {
  kinds = days.map(day => pattern.kind_of(day.date))
  shape.of_days(days).difference(candidate.shape_on(kinds))
}

// Which of its group's factors a count is scaled by.
pub type Method = month_and_weekday | same_days

fn factor(group: Group, date: Date, method: Method) -> F64? {
  claim before Pattern.factor(_, _) { method is :month_and_weekday }

  match method {
    :month_and_weekday => group.pattern.factor(date)
    :same_days => day_factors.on(group, date)
  }
}

// Whether the group can scale this day. By the same days, one of its counters has to have it too.
pub spec fn can_scale(day: Day, group: Group, method: Method) -> Bool {
  method is :month_and_weekday or group.members.any(member => member.levels.has(day.date))
}

// The days that a figure may rest on. Month and weekday factors leave none out.
pub fn shared_days(days: [Day], group: Group, method: Method) -> List<Day> {
  claim result == days.filter(day => can_scale(day, group, method))

  days.filter(day => factor(group, day.date, method) is not none)
}

// Dividing one sum by another keeps a day with little traffic from swaying the result. There's no
// result if any of the days has no factor.
pub fn scale_by(days: [Day], factor_on: fn(Date) -> F64?) -> F64? {
  var factors = 0.0
  for day in days { factors += try factor_on(day.date) }
  F64(days.sum(day => day.total())) / factors
}

pub fn scale(days: [Day], group: Group, method: Method) -> F64? {
  claim (result is not none) == days.all(day => can_scale(day, group, method))

  scale_by(days, date => factor(group, date, method))
}

pub fn assign(days: [Day], patterns: [Pattern], tolerance: Difference) -> Assignment {
  require not patterns.is_empty()

  claim (result is :too_few_days) == (days.size < 3)
  claim if result is :unmatched(_) {
    every other in patterns { difference(days, other) > tolerance }
  }

  claim if result is :matched(group, found) {
    group < patterns.size
      and found == difference(days, patterns[group])
      and found <= tolerance
      and every other in patterns { found <= difference(days, other) }
  }

  if days.size < least_days { return :too_few_days }
  differences = patterns.map(candidate => difference(days, candidate))
  group = differences.find_min_by(found => found) else panic("there's a pattern")
  if differences[group] > tolerance { return :unmatched(differences[group]) }
  :matched(group, differences[group])
}
