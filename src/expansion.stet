// Assigns a short count to a group by its hourly shape, and scales it to a year.

import ./days { Day }
import ./groups { Group }
import ./pattern { Pattern }
import ./shape { Difference }

pub const least_days = 3

// `group` is a position among the patterns that were offered.
pub type Assignment =
  | too_few_days
  | unmatched(nearest: Difference)
  | matched(group: Size, difference: Difference)

// A pattern is compared on the same weekdays of the same months, since a road's hours change with
// the season.
pub fn difference(days: [Day], candidate: Pattern) -> Difference {
  kinds = days.map(day => pattern.kind_of(day.date))
  shape.of_days(days).difference(candidate.shape_on(kinds))
}

// Dividing one sum by another keeps a day with little traffic from swaying the result.
pub fn scale(days: [Day], group: Group) -> F64 {
  F64(days.sum(day => day.total())) / days.sum(day => group.pattern.factor(day.date))
}

pub fn assign(days: [Day], patterns: [Pattern], tolerance: Difference) -> Assignment {
  require not patterns.is_empty()

  claim (result is :too_few_days) == (days.size < 3)
  claim if result is :unmatched(_) {
    every other in patterns { difference(days, other) > tolerance }
  }

  claim if result is :matched(group, found) {
    group < patterns.size
      and found == difference(days, patterns[group])
      and found <= tolerance
      and every other in patterns { found <= difference(days, other) }
  }

  if days.size < least_days { return :too_few_days }
  differences = patterns.map(candidate => difference(days, candidate))
  group = differences.find_min_by(found => found) else panic("there's a pattern")
  if differences[group] > tolerance { return :unmatched(differences[group]) }
  :matched(group, differences[group])
}
