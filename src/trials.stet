// Finds error ranges by pretending that each permanent counter ran for only a week.

import sorted
import time
import ./counters { Counter }
import ./days { Day }
import ./expansion { Method }
import ./groups { Group }
import ./shape { Difference }

// A range leaves out one trial in 20 at each end, which means little with fewer than that.
const least_trials = 20

// Which days of the week were counted, from Monday.
pub type Weekdays = [Bool; 7]

pub fn weekdays_of(days: [Day]) -> Weekdays {
  var weekdays = [false; 7]
  for day in days { weekdays[day.date.weekday() - 1] = true }
  weekdays
}

// One pretended count. `ratio` is the true annual average over the estimate.
pub type Outcome = unmatched | matched(group: Size, ratio: F64)
pub data Trial { site: Text, outcome: Outcome }

// The counter's days on these weekdays, for each week from Monday in which all of them are usable.
fn brief_counts(counter: Counter, weekdays: Weekdays) -> List<List<Day>> {
  var weeks = Map<time.Date, List<Day>>()
  for day in counter.days {
    if weekdays[day.date.weekday() - 1] { weeks.get_or_insert(day.date.monday(), []).push(day) }
  }

  weeks.values().filter(week => weekdays_of(week) == weekdays)
}

// Whether this is what one of the counter's weeks gives, when it's scaled by the rest of a group.
spec fn is_scaled_by_others(
  trial: Trial,
  counter: Counter,
  all: [Group],
  weekdays: Weekdays,
  method: Method,
) -> Bool {
  trial.site == counter.name
    and if trial.outcome is :matched(group, ratio) {
      group < all.size
        and all[group].without(counter.name) is some(others)
        and any days in brief_counts(counter, weekdays) {
          expansion.scale(days, others, method) is some(estimate)
            and identical(ratio, counter.annual_average / estimate)
        }
    }
}

// Each pretended count has to find its own group, as a real one does, so the errors include those
// from choosing the wrong group. One is dropped if the rest of that group lacks any of its days.
fn try_counter(
  counter: Counter,
  all: [Group],
  weekdays: Weekdays,
  tolerance: Difference,
  method: Method,
) -> List<Trial> {
  claim every trial in result { is_scaled_by_others(trial, counter, all, weekdays, method) }

  // Its own pattern has no part in choosing the group either.
  claim before expansion.assign(_, offered, allowed) {
    allowed == tolerance and every candidate in offered {
      any group in all {
        group.without(counter.name) is some(rest) and identical(rest.pattern, candidate)
      }
    }
  }

  var others = List<Group>(), positions = List<Size>()
  for at, group in all {
    invariant others.size == positions.size
    invariant every i, position in positions {
      position < all.size and identical(all[position].without(counter.name), some(others[i]))
    }

    others.push(group.without(counter.name) else continue)
    positions.push(at)
  }

  patterns = others.map(group => group.pattern)
  var trials = List<Trial>()
  for days in brief_counts(counter, weekdays) {
    outcome: Outcome = match expansion.assign(days, patterns, tolerance) {
      :too_few_days => continue
      :unmatched(_) => :unmatched
      :matched(at, _) => {
        estimate = expansion.scale(days, others[at], method) else continue
        :matched(positions[at], counter.annual_average / estimate)
      }
    }

    trials.push(Trial { site: counter.name, outcome })
  }

  trials
}

pub fn run(all: [Group], weekdays: Weekdays, tolerance: Difference, method: Method) -> List<Trial> {
  claim every trial in result {
    any group in all {
      any counter in group.members { is_scaled_by_others(trial, counter, all, weekdays, method) }
    }
  }

  // A lone counter has no other to be scaled by.
  if all.sum(group => group.members.size) < 2 { return [] }
  all.flat_map(
    group => group.members.flat_map(
      counter => try_counter(counter, all, weekdays, tolerance, method)
    )
  )
}

// Multiples of an estimate. The estimate itself is always inside its range.
pub data Range { low: F64, high: F64 } where low <= 1.0 <= high

spec fn assigned_ratios(trials: [Trial], group: Size) -> [F64] {
  trials.filter_map(trial => match trial.outcome {
    :matched(found, ratio) => if found == group { some(ratio) } else { none }
    :unmatched => none
  })
}

// The range that held the truth in 9 of 10 trials that were assigned to this group.
pub fn range_for(trials: [Trial], all: [Group], group: Size) -> Range? {
  claim (result is none)
    == (all[group].members.size < 2 or assigned_ratios(trials, group).size < 20)
  claim if result is some(range) {
    sorted.quantiles(assigned_ratios(trials, group), [0.05, 0.95]) is some(ends)
      and identical(range.low, min(ends[0], 1.0))
      and identical(range.high, max(ends[1], 1.0))
  }

  // Without a second member, all that could be tried on a group is roads that aren't like it.
  if all[group].members.size < 2 { return none }
  var ratios = List<F64>()
  for trial in trials {
    if trial.outcome is :matched(found, ratio) and found == group { ratios.push(ratio) }
  }

  if ratios.size < least_trials { return none }
  ends = sorted.quantiles(ratios, [0.05, 0.95]) else panic("the ratios are numbers")
  Range { low: min(ends[0], 1.0), high: max(ends[1], 1.0) }
}
