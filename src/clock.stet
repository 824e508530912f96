// The clocks in Wales. An hour is known by its date and its slot, which is the number of hours that
// have passed since midnight. A slot differs from the hour on the clock only after the clocks
// change.

import time { Date }
import tzdata
import zone

const wales = tzdata.load("Europe/London") else panic("the tz database has London")

// Before 1848 the clocks weren't a whole number of hours from GMT, and every day needs a next day.
pub type Year = Int where 1848 <= it <= 9998

pub type Position =
  | slot(Int)
  | repeated(first: Int)  // The clocks went back, so this is either that slot or the next.
  | skipped               // The clocks went forward, and never showed this time.

pub data Stamp { date: Date, position: Position }
pub type BadTime = unreadable | not_on_the_hour | end_of_day

pub fn hours_in(date: Date) -> Int {
  next = date.plus_days(1) else panic("a counted day has a next day")
  slot_of(date, wales.start_of_day(next))
}

// The hour that the clock shows in each slot.
pub fn clock_hours(date: Date) -> List<time.Hour> {
  size = hours_in(date)
  if size == 24 { return List.filled_by(24, hour => hour) }
  List.filled_by(size, slot => wales.to_local(wales.start_of_day(date) + 1h * slot).time.hour)
}

// Monday is 1, as in a Date.
pub fn is_weekend_day(weekday: Int) -> Bool { weekday >= 6 }

pub fn is_weekend(date: Date) -> Bool { is_weekend_day(date.weekday()) }

fn slot_of(date: Date, moment: Moment) -> Int {
  (moment - wales.start_of_day(date)).seconds() / 3600
}

const time_separators = ascii_set("Tt ")

// Whether the time is written as 24:00. Only the text can tell, since ISO 8601 reads it as the next
// day's 00:00.
fn is_end_of_day(text: Str) -> Bool {
  (before, after) = text.cut(':')
  if before.ends_with("24") and after is some(minutes) and minutes.starts_with("00") { return true }

  // ISO 8601 needs no colon, as in 20260515T2400Z.
  at = text.find_in(time_separators) else return false
  text[at + 1..].starts_with("24") and zone.parse_iso8601(text) is not none
}

// Reads the time at which an hour starts. One with no offset is what the clocks in Wales showed.
pub fn read_stamp(text: Str) -> Stamp {
  if is_end_of_day(text) { fail BadTime.end_of_day }
  parsed =
    zone.parse_iso8601(text) else zone.parse("%d/%m/%Y %H:%M", text) else fail BadTime.unreadable
  local = if parsed.offset is none {
    parsed.local_time()
  } else {
    wales.to_local(parsed.moment() else fail BadTime.unreadable)
  }

  date = local.date
  if Year.of(date.year) is none { fail BadTime.unreadable }
  if local.time.ms_since_midnight() % 1h.ms() != 0 { fail BadTime.not_on_the_hour }

  position: Position = match parsed.moment_in(wales) {
    :unique(moment) => :slot(slot_of(date, moment))
    :ambiguous(first, _) => :repeated(slot_of(date, first))
    :skipped(_, _) => :skipped
  }

  Stamp { date, position }
}
