import ./readings { whole_road }
import ./samples { date, parse }

// One day of site a, from these rows.
pub fn day_from(day: Str, rows: Str) -> DayLog {
  parse("site,start,count\n{rows}").sites["a"][whole_road][date(day)]
}

test "a blank count is a missing hour and not a zero" {
  expect day_from("2026-05-04", "a,2026-05-04 08:00,").slots.all(slot => slot.count() is none)
  expect day_from("2026-05-04", "a,2026-05-04 08:00,\na,2026-05-04 09:00,7").total() == 7
}

test "autumn's two 01:00 rows are kept in order, and a third is extra" {
  rows = "a,2026-10-25 01:00,4\na,2026-10-25 01:00,3\n"
  day = day_from("2026-10-25", rows)
  expect day.slots[1].count() == 4 and day.slots[2].count() == 3 and not day.has_extra_hour
  expect day_from("2026-10-25", rows + "a,2026-10-25 01:00,2").has_extra_hour
}

test "autumn's first 01:00 is the earlier even if it's blank, and the rest are all the later" {
  (counts, slots): (List<Str>, List<Int?>) =
    each((["", "3"], [none, 3]), (["4", "3", "9", ""], [4, 9]), (["4", "", "9", "3"], [4, 9]))
  day = day_from("2026-10-25", counts.map(count => "a,2026-10-25 01:00,{count}\n").join(""))
  expect day.slots[1].count() == slots[0] and day.slots[2].count() == slots[1]
}

test "a second count for an hour is extra, and so is one for spring's missing hour" {
  expect day_from("2026-05-04", "a,2026-05-04 08:00,1\na,2026-05-04T07:00Z,1").has_extra_hour
  expect day_from("2026-03-29", "a,2026-03-29 01:00,0").has_extra_hour
  expect not day_from("2026-03-29", "a,2026-03-29 01:00,").has_extra_hour
}
