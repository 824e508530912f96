// Keeps the rows that one counter gave for one date, by the hour.

import time { Date }
import ./clock

pub type Count = Int where it >= 0

// What was given for one hour. A blank has no count, but a second row after it is still extra.
pub type Slot = no_row | blank | counted(Count)

pub type DayLog {
  pub readonly date: Date,
  pub readonly slots: List<Slot>,
  // An hour was given twice, or has a count though the clocks never showed it.
  pub readonly has_extra_hour: Bool = false,
}
  claim @slots.size == clock.hours_in(@date)

// The days of one of a site's directions, or of their sum.
pub type DayLogs = Map<Date, DayLog>

pub fn Slot.count(self) -> Count? {
  claim if self is :counted(vehicles) { result == vehicles } else { result is none }

  if self is :counted(vehicles) { vehicles } else { none }
}

fn Slot.of_row(count: Count?) -> Slot {
  if count is some(vehicles) { :counted(vehicles) } else { :blank }
}

pub fn DayLog.new(date: Date) -> DayLog {
  DayLog { date, slots: List.filled_by(clock.hours_in(date), _ => Slot.no_row) }
}

// A day with one row for each slot.
pub fn DayLog.of_counts(date: Date, counts: [Count?], has_extra_hour: Bool) -> DayLog {
  require counts.size == clock.hours_in(date)

  DayLog { date, slots: counts.map(Slot.of_row), has_extra_hour }
}

// The vehicles in the hours that have a count.
pub fn DayLog.total(self) -> Int { @slots.sum(slot => Int(slot.count() else 0)) }

// An hour that the clock shows twice has to read zero both times, and one that it skips never does.
pub spec fn reads_zero(log: DayLog, hour: Int) -> Bool {
  shown = clock.clock_hours(log.date)
  shown.has(hour)
    and not any slot, at in shown { at == hour and log.slots[slot] is not :counted(0) }
}

pub fn DayLog.zero_hours(self) -> [Bool; 24] {
  claim every hour in 0..24 { result[hour] == reads_zero(self, hour) }

  var is_zero = [false; 24]
  hours = clock.clock_hours(@date)
  for done, hour in hours {
    invariant every at in 0..24 { is_zero[at] == hours[..done].has(at) }

    is_zero[hour] = true
  }

  for slot, hour in hours {
    if @slots[slot] is not :counted(0) { is_zero[hour] = false }
  }

  is_zero
}

fn DayLog.has_row(self, slot: Int) -> Bool { @slots[slot] is not :no_row }

// Where the next row for this time goes. When the clocks go back, the first 01:00 is the earlier.
fn DayLog.slot_for(self, position: clock.Position) -> Int? {
  match position {
    :slot(only) => only
    :repeated(first) => if @has_row(first) { first + 1 } else { first }
    :skipped => none
  }
}

spec fn higher(first: Count?, second: Count?) -> Count? {
  if first is some(one) and second is some(other) { max(one, other) } else { first else second }
}

pub fn DayLog.record(edit self, position: clock.Position, count: Count?) {
  // An hour stands at the highest count that it's given, so their order can't matter.
  claim every at, kept in old @slots {
    @slots[at].count()
      == if (old self).slot_for(position) == at {
        higher(kept.count(), count)
      } else {
        kept.count()
      }
  }

  // No row goes unnoticed, but for a blank in the hour that's skipped.
  claim if (old self).slot_for(position) is some(at) {
    @has_row(at) and @has_extra_hour == (old @has_extra_hour or (old self).has_row(at))
  } else {
    @has_extra_hour == (old @has_extra_hour or count is not none)
  }

  claim every at in 0..@slots.size {
    (old self).slot_for(position) == at or @has_row(at) == (old self).has_row(at)
  }

  at = @slot_for(position) else {
    if count is not none { @has_extra_hour = true }
    return
  }

  if @has_row(at) { @has_extra_hour = true }
  @slots[at] = match @slots[at] {
    :no_row | :blank => Slot.of_row(count)
    :counted(kept) => :counted(max(kept, count else kept))
  }
}
