import ./samples { date }

test "the clocks change on the last Sundays of March and October, and on no other day" {
  for day in date("1996-01-01").through(date("2060-12-31")) {
    is_last_sunday = day.weekday() == 7 and day.day >= 25
    expected = match day.month {
      3 if is_last_sunday => 23
      10 if is_last_sunday => 25
      else => 24
    }

    expect hours_in(day) == expected
  }
}

test "the clocks still change in the last year that's accepted" {
  changes = date("9998-01-01").through(date("9998-12-31")).filter(day => hours_in(day) != 24)
  expect changes.map(day => (Int(day.month), day.weekday(), hours_in(day)))
    == [(3, 7, 23), (10, 7, 25)]
}

test "the clock skips 01:00 in spring and shows it twice in autumn" {
  expect [0, 1, 2, 22].map(slot => Int(clock_hours(date("2026-03-29"))[slot])) == [0, 2, 3, 23]
  expect [0, 1, 2, 24].map(slot => Int(clock_hours(date("2026-10-25"))[slot])) == [0, 1, 1, 23]
}

test "a time with no offset is local" {
  expect read_stamp("2026-07-01 08:00") == Stamp { date: date("2026-07-01"), position: :slot(8) }
  expect read_stamp("01/07/2026 08:00") == read_stamp("2026-07-01T08:00:00")
  expect read_stamp("2026-03-29 01:00").position == :skipped
  expect read_stamp("2026-03-29 02:00").position == :slot(1)
  expect read_stamp("2026-10-25 01:00").position == :repeated(1)
  expect read_stamp("2026-10-25 02:00").position == :slot(3)
}

test "a time with an offset is moved to its day in Wales" {
  expect read_stamp("2026-06-30T23:00Z") == Stamp { date: date("2026-07-01"), position: :slot(0) }
  expect read_stamp("2026-10-25T01:00+01:00").position == :slot(1)
  expect read_stamp("2026-10-25T01:00+00:00").position == :slot(2)
}

test "other times are refused" {
  expect read_stamp(
    each("", "noon", "2026-02-30 08:00", "01/07/26 08:00", "9999-12-31 08:00")
  ) fails :unreadable
  expect read_stamp(each("2026-07-01 08:15", "2026-07-01T08:00+05:30")) fails :not_on_the_hour
}
