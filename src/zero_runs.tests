import random
import time { Date }
import ./readings { whole_road }
import ./samples { date, dates, readings_with, site_with }

// The days of the month that are judged dead, in the week from Monday 4 May.
fn dead_days(traffic: fn(Date, Int) -> Int) -> List<Int> {
  site = site_with("a", dates("2026-05-04", "2026-05-10"), (day, hour) => traffic(day, hour))
  expect site.left_out.all(day => day.flaw == :dead_counter)
  site.left_out.map(day => Int(day.date.day))
}

fn lane(hour: Int) -> Int {
  if 7 <= hour <= 20 { 4 } else { 0 }
}

test "a week of zeros is dead, with nothing to compare it to" {
  expect dead_days((_, _) => 0) == [4, 5, 6, 7, 8, 9, 10]
}

test "one hour of zeros is dead if it usually has ten vehicles" {
  (day, gap) = (each(6, 10), each(3, 12, 23))
  expect dead_days((on, hour) => if on.day == day and hour == gap { 0 } else { 10 }) == [day]
  expect dead_days((on, hour) => if on.day == day and hour == gap { 0 } else { 9 }).is_empty()
}

test "a lane may be empty all night, and for an hour or two by day" {
  expect dead_days((_, hour) => lane(hour)).is_empty()
  expect dead_days((on, hour) => if on.day == 6 and hour is 10..=11 { 0 } else { lane(hour) })
    .is_empty()
  expect dead_days((on, hour) => if on.day == 6 and hour is 10..=12 { 0 } else { lane(hour) })
    == [6]
}

test "a run of zeros spoils both days when it crosses midnight" {
  // The counter fails at 23:00 on the 5th and comes back at 01:00 on the 7th.
  expect dead_days((on, hour) => if 5 * 24 + 23 <= on.day * 24 + hour <= 7 * 24 { 0 } else { 5 })
    == [5, 6, 7]
  expect dead_days((on, _) => if on.day == 6 { 0 } else { 5 }) == [6]
}

test "zeros on both sides of midnight are added up, and only if they meet there" {
  // The counter reads zero in these hours, which are counted from the start of the 5th.
  (zeros, dead): (List<Int>, List<Int>) = each(
    ([23, 24], [5, 6]),
    ([23], []),
    ([24], []),
    ([22, 24], []),
    ([23, 25], []),
    ([0, 24], []),
    ([23, 47], []),
  )
  expect dead_days((on, hour) => if zeros.has((on.day - 5) * 24 + hour) { 0 } else { 5 }) == dead
}

test "a counter that fails at the same time every day is dead every day" {
  expect dead_days((_, hour) => if hour is 7..=18 { 300 } else { 0 }).size == 7
  expect dead_days((_, hour) => if hour == 12 { 0 } else { 30 }).size == 7
  expect dead_days((_, hour) => if hour >= 14 { 0 } else { lane(hour) }).size == 7
}

test "a road with a thousand vehicles a day isn't empty from 22:00 to 06:00 every night" {
  expect dead_days((_, hour) => if hour is 6..=21 { 63 } else { 0 }).size == 7
}

// This is the limit that LIMITS.md warns of. If it moves, so should the warning.
test "a quieter road that reads zero from 22:00 to 06:00 every night keeps its days" {
  expect dead_days((_, hour) => if hour is 6..=21 { 62 } else { 0 }).is_empty()
}

// So are these two.
test "an hour that reads zero every day spoils none, below 500 vehicles a day" {
  (at_eight, dead) = each((59, 0), (60, 7))
  found = dead_days((_, hour) => if hour == 17 { 0 } else if hour == 8 { at_eight } else { 20 })
  expect found.size == dead
}

test "an evening that reads zero on both weekend days spoils neither on a quiet road" {
  expect dead_days((on, hour) => if on.day >= 9 and hour >= 20 { 0 } else { 30 }).is_empty()
}

test "dead days don't lower what's expected of the others" {
  expect dead_days((on, hour) => if on.day <= 6 or (on.day == 8 and hour == 3) { 0 } else { 20 })
    == [4, 5, 6, 8]
}

test "a stray count on each dead day doesn't hide a fault on another day" {
  // The counter is dead from Monday to Wednesday, and again in Friday's rush hour.
  at_noon = each(0, 1)
  found = dead_days((on, hour) => match (Int(on.day), hour) {
    (4..=6, 12) => at_noon
    (4..=6, _) | (8, 17) => 0
    (_, 8 | 17) => 60
    (_, 7..=20) => 20
    else => 1
  })

  expect found == [4, 5, 6, 8]
}

test "a quiet weekend morning isn't judged by the working week" {
  expect dead_days((on, hour) => if hour != 5 { 20 } else if on.day >= 9 { 0 } else { 40 })
    .is_empty()
}

test "chance alone seldom makes a lane look dead" {
  var rng = random.new(1)
  site = site_with("a", dates("2026-01-01", "2026-12-31"), (_, hour) => {
    chance = if 7 <= hour <= 20 { 0.1 } else { 0.01 }
    var count = 0
    for _ in 0..40 {
      if rng.chance(chance) { count += 1 }
    }

    count
  })

  expect site.left_out.size <= 3
}

// What's expected in one slot of a day, at a site that counted these dates.
fn expected_at(day: Str, slot: Int, counted: [Date], traffic: fn(Date, Int) -> Int?) -> Int {
  logs = readings_with("a", counted, traffic).sites["a"][whole_road]
  expected_count(logs, Set(), logs[date(day)], slot)
}

test "an hour is judged by days that are up to 14 days away, and no more" {
  (other, expected) =
    each(("2026-05-05", 0), ("2026-05-06", 30), ("2026-06-03", 30), ("2026-06-04", 0))
  counted = [date("2026-05-20"), date(other)]
  expect expected_at("2026-05-20", 3, counted, (_, _) => 30) == expected
}

test "an hour's usual count is the median of the other days, or the higher of the middle two" {
  (at_three, expected): (List<Int?>, Int) =
    each(([0, 90, 7, 20], 20), ([0, 20, 90, 7, 30], 30), ([0, 7, none, none, 20], 20))
  counted = dates("2026-05-04", "2026-05-08")[..at_three.size]
  found = expected_at("2026-05-04", 3, counted, (on, hour) => {
    if hour == 3 { at_three[on.day - 4] } else { 5 }
  })

  expect found == expected
}

test "with no day to compare, an hour is expected to carry a share of its day" {
  only = [date("2026-05-04")]
  busy = List.filled_by(24, slot => expected_at("2026-05-04", slot, only, (_, _) => 416))
  quiet = List.filled_by(24, slot => expected_at("2026-05-04", slot, only, (_, _) => 1))

  // The busy day has 9,984 vehicles, and each share is rounded down.
  expect busy == List.filled(6, 9) + [49] + List.filled(12, 199) + List.filled(4, 49) + [9]
  expect quiet == List.filled(7, 0) + List.filled(12, 2) + List.filled(5, 0)
}

test "when the clocks change, hours are compared by what the clock shows" {
  (saturday, sunday, eight) = each(("2026-03-28", "2026-03-29", 7), ("2026-10-24", "2026-10-25", 9))
  weekend = dates(saturday, sunday)
  expect expected_at(sunday, eight, weekend, (_, hour) => 100 + hour) == 108
  expect expected_at(saturday, 8, weekend, (_, hour) => 100 + hour) == 108
}

test "a run of zeros is judged on the first and last days that are accepted" {
  only = [date(each("1848-01-01", "9998-12-31"))]
  expect site_with("a", only, (_, hour) => if hour is 0 | 23 { 0 } else { 50 }).days.size == 1
}
