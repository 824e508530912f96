// Keeps the rows that one counter gave for one date, by the hour.

import time { Date }
import ./clock

pub type Count = Int where it >= 0

pub type DayLog {
  pub readonly date: Date,
  pub readonly slots: List<Count?>,
  // An hour was given twice, or has a count though the clocks never showed it.
  pub readonly has_extra_hour: Bool = false,
  // The slots that had a row with no count.
  blanks: Set<Int> = Set(),
}
  claim @slots.size == clock.hours_in(@date)

// The days of one of a site's directions, or of their sum.
pub type DayLogs = Map<Date, DayLog>

pub fn DayLog.new(date: Date) -> DayLog {
  DayLog { date, slots: List.filled_by(clock.hours_in(date), _ => none) }
}

// A day that's worked out from others, and not read from rows.
pub fn DayLog.of_counts(date: Date, take counts: List<Count?>, has_extra_hour: Bool) -> DayLog {
  require counts.size == clock.hours_in(date)

  DayLog { date, slots: counts, has_extra_hour }
}

// The vehicles in the hours that have a count.
pub fn DayLog.total(self) -> Int { @slots.sum(slot => Int(slot else 0)) }

// An hour that the clock shows twice has to read zero both times, and one that it skips never does.
pub spec fn reads_zero(log: DayLog, hour: Int) -> Bool {
  shown = clock.clock_hours(log.date)
  shown.has(hour) and not any slot, at in shown { at == hour and log.slots[slot] != 0 }
}

pub fn DayLog.zero_hours(self) -> [Bool; 24] {
  claim every hour in 0..24 { result[hour] == reads_zero(self, hour) }

  var is_zero = [false; 24]
  hours = clock.clock_hours(@date)
  for done, hour in hours {
    invariant every at in 0..24 { is_zero[at] == hours[..done].has(at) }

    is_zero[hour] = true
  }

  for slot, hour in hours {
    if @slots[slot] != 0 { is_zero[hour] = false }
  }

  is_zero
}

fn DayLog.has_row(self, slot: Int) -> Bool { @slots[slot] is not none or @blanks.has(slot) }

// Where the next row for this time goes. When the clocks go back, the first 01:00 is the earlier.
fn DayLog.slot_for(self, position: clock.Position) -> Int? {
  match position {
    :slot(only) => only
    :repeated(first) => if @has_row(first) { first + 1 } else { first }
    :skipped => none
  }
}

spec fn higher(first: Count?, second: Count?) -> Count? {
  if first is some(one) and second is some(other) { max(one, other) } else { first else second }
}

pub fn DayLog.record(edit self, position: clock.Position, count: Count?) {
  // An hour stands at the highest count that it's given, so their order can't matter.
  claim every at, kept in old @slots {
    @slots[at] == if (old self).slot_for(position) == at { higher(kept, count) } else { kept }
  }

  // No row goes unnoticed, but for a blank in the hour that's skipped.
  claim if (old self).slot_for(position) is some(at) {
    @has_row(at) and @has_extra_hour == (old @has_extra_hour or (old self).has_row(at))
  } else {
    @has_extra_hour == (old @has_extra_hour or count is not none)
  }

  claim every at in 0..@slots.size {
    (old self).slot_for(position) == at or @has_row(at) == (old self).has_row(at)
  }

  at = @slot_for(position) else {
    if count is not none { @has_extra_hour = true }
    return
  }

  if @has_row(at) { @has_extra_hour = true }
  if count is some(vehicles) {
    @slots[at] = max(vehicles, @slots[at] else vehicles)
  } else {
    @blanks.add(at)
  }
}
