// Finds a second group that fits a short count about as well as its own, but gives a very different
// figure. Groups with the same hours can differ by season, and a week's hours can't tell them
// apart.

import ./days { Day }
import ./expansion
import ./groups { Group }
import ./shape { Difference }

// This ignores `--same-days`, since another group's counters needn't have the count's days.
fn figure(days: [Day], group: Group) -> F64 {
  expansion.scale(days, group, :month_and_weekday) else panic("every date has such factors")
}

// Whether one group's figure is over 1.5 times the other's.
fn disagree(days: [Day], first: Group, second: Group) -> Bool {
  (one, other) = (figure(days, first), figure(days, second))

  // The sums can leave an exact 1.5 a hair over.
  max(one, other) / min(one, other) > 1.5 + 1e-12
}

// `days` are all of a count's usable days, and `own` is the position of its closest group.
pub spec fn also_fits(
  days: [Day],
  all: [Group],
  own: Int,
  other: Int,
  tolerance: Difference,
) -> Bool {
  difference = expansion.difference(days, all[other].pattern)
  other != own
    and difference <= tolerance
    and difference.units - expansion.difference(days, all[own].pattern).units <= 50
    and disagree(days, all[own], all[other])
}
