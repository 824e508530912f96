// How busy a group's counters were on one date, which takes in its holidays and its weather.

import time { Date }
import ./groups { Group }

// Of two middle values, this takes their mean.
fn median(values: [F64]) -> F64 {
  require not values.is_empty()

  in_order = values.sorted_by(value => value)
  middle = values.size / 2
  if values.size % 2 == 1 { return in_order[middle] }
  (in_order[middle - 1] + in_order[middle]) / 2.0
}

// The traffic to expect on this date, as a multiple of the annual average. It's a median so that
// roadworks at one counter don't sway it.
pub fn on(group: Group, date: Date) -> F64? {
  claim (result is not none) == group.members.any(member => member.levels.has(date))

  levels = group.members.filter_map(member => member.levels.get(date))
  if levels.is_empty() { none } else { median(levels) }
}

// The dates on which some group has a day factor, earliest first.
pub fn dates(all: [Group]) -> List<Date> {
  var found = Set<Date>()
  for group in all {
    for member in group.members { found.extend(member.levels.keys()) }
  }

  found.keys().sorted()
}
