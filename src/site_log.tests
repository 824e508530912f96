import ./samples { date, direction_header, parse }

fn sum_from(day: Str, rows: Str) -> DayLog {
  add_up(parse(direction_header + rows).sites["a"]).road()[date(day)]
}

test "an hour's directions are added up, even past the limit on one row" {
  rows = ["1", "2", "3"].map(lane => "a,lane {lane},2026-05-04 08:00,1000000\n").join("")
  expect sum_from("2026-05-04", rows).slots[8].count() == 3_000_000
}

test "each direction has its own two 01:00 rows in autumn, however they're interleaved" {
  order = each(["N,1", "N,2", "S,10", "S,20"], ["N,1", "S,10", "S,20", "N,2"])
  rows = order.map(row => "a,{row.replace(",", ",2026-10-25 01:00,")}\n").join("")
  day = sum_from("2026-10-25", rows)
  expect day.slots[1].count() == 11 and day.slots[2].count() == 22 and not day.has_extra_hour
}
