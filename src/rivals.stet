// Finds a second group that fits a short count about as well as its own, but gives a very different
// figure. Groups with the same hours can differ by season, and a week's hours can't tell them
// apart.

import ./days { Day }
import ./expansion
import ./groups { Group }
import ./shape { Difference }

const margin: Difference = 5

// This ignores `--same-days`, since another group's counters needn't have the count's days. It
// can't call `expansion.scale` for that, because main's `run` claims that every factor there is of
// the kind that the user chose.
fn figure(days: [Day], group: Group) -> F64 {
  expansion.scale_by(days, date => group.pattern.factor(date))
    else panic("every date has a month and a weekday")
}

// Whether one group's figure is over 1.5 times the other's.
fn disagree(days: [Day], first: Group, second: Group) -> Bool {
  (one, other) = (figure(days, first), figure(days, second))

  // The sums can leave an exact 1.5 a hair over.
  max(one, other) / min(one, other) > 1.5 + 1e-12
}

// `days` are all of a count's usable days, and `own` is the position of its closest group.
pub spec fn also_fits(
  days: [Day],
  all: [Group],
  own: Int,
  other: Int,
  tolerance: Difference,
) -> Bool {
  difference = expansion.difference(days, all[other].pattern)
  other != own
    and difference <= tolerance
    and difference.units - expansion.difference(days, all[own].pattern).units <= 50
    and disagree(days, all[own], all[other])
}

// The closest group that the count also fits, or the first of them in a tie.
pub fn find(days: [Day], all: [Group], own: Size, tolerance: Difference) -> Size? {
  require own < all.size

  claim (result is not none)
    == any other in 0..all.size { also_fits(days, all, own, other, tolerance) }
  claim if result is some(rival) {
    rival < all.size
      and also_fits(days, all, own, rival, tolerance)
      and every other in 0..all.size {
        if also_fits(days, all, own, other, tolerance) {
          (expansion.difference(days, all[rival].pattern), rival)
            <= (expansion.difference(days, all[other].pattern), other)
        }
      }
  }

  furthest = min(expansion.difference(days, all[own].pattern) + margin, tolerance)
  var closest: (Difference, Size)? = none
  for other, group in all {
    invariant if closest is some((least, rival)) {
      rival < other
        and least == expansion.difference(days, all[rival].pattern)
        and also_fits(days, all, own, rival, tolerance)
    }

    invariant every done in 0..other {
      if also_fits(days, all, own, done, tolerance) {
        closest is some(best) and best <= (expansion.difference(days, all[done].pattern), done)
      }
    }

    // Few groups disagree, and that's much quicker to find than a difference.
    if other == own or not disagree(days, all[own], group) { continue }
    difference = expansion.difference(days, group.pattern)
    if difference > furthest or (closest is some((least, _)) and least <= difference) { continue }
    closest = (difference, other)
  }

  closest?.1
}
