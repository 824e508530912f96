import random
import time { Date }
import ./samples { date, dates, site_with }

// The days of the month that are judged dead, in the week from Monday 4 May.
fn dead_days(traffic: fn(Date, Int) -> Int) -> List<Int> {
  site = site_with("a", dates("2026-05-04", "2026-05-10"), (day, hour) => traffic(day, hour))
  expect site.left_out.all(day => day.flaw == :dead_counter)
  site.left_out.map(day => Int(day.date.day))
}

fn lane(hour: Int) -> Int {
  if 7 <= hour <= 20 { 4 } else { 0 }
}

test "a week of zeros is dead, with nothing to compare it to" {
  expect dead_days((_, _) => 0) == [4, 5, 6, 7, 8, 9, 10]
}

test "one hour of zeros is dead if it usually has ten vehicles" {
  (day, gap) = (each(6, 10), each(3, 12, 23))
  expect dead_days((on, hour) => if on.day == day and hour == gap { 0 } else { 10 }) == [day]
  expect dead_days((on, hour) => if on.day == day and hour == gap { 0 } else { 9 }).is_empty()
}

test "a lane may be empty all night, and for an hour or two by day" {
  expect dead_days((_, hour) => lane(hour)).is_empty()
  expect dead_days((on, hour) => if on.day == 6 and hour is 10..=11 { 0 } else { lane(hour) })
    .is_empty()
  expect dead_days((on, hour) => if on.day == 6 and hour is 10..=12 { 0 } else { lane(hour) })
    == [6]
}

test "a run of zeros spoils both days when it crosses midnight" {
  // The counter fails at 23:00 on the 5th and comes back at 01:00 on the 7th.
  expect dead_days((on, hour) => if 5 * 24 + 23 <= on.day * 24 + hour <= 7 * 24 { 0 } else { 5 })
    == [5, 6, 7]
  expect dead_days((on, _) => if on.day == 6 { 0 } else { 5 }) == [6]
}

test "a counter that fails at the same time every day is dead every day" {
  expect dead_days((_, hour) => if hour is 7..=18 { 300 } else { 0 }).size == 7
  expect dead_days((_, hour) => if hour == 12 { 0 } else { 30 }).size == 7
  expect dead_days((_, hour) => if hour >= 14 { 0 } else { lane(hour) }).size == 7
}

test "a road with a thousand vehicles a day isn't empty from 22:00 to 06:00 every night" {
  expect dead_days((_, hour) => if hour is 6..=21 { 63 } else { 0 }).size == 7
}

test "dead days don't lower what's expected of the others" {
  expect dead_days((on, hour) => if on.day <= 6 or (on.day == 8 and hour == 3) { 0 } else { 20 })
    == [4, 5, 6, 8]
}

test "a quiet weekend morning isn't judged by the working week" {
  expect dead_days((on, hour) => if hour != 5 { 20 } else if on.day >= 9 { 0 } else { 40 })
    .is_empty()
}

test "chance alone seldom makes a lane look dead" {
  var rng = random.new(1)
  site = site_with("a", dates("2026-01-01", "2026-12-31"), (_, hour) => {
    chance = if 7 <= hour <= 20 { 0.1 } else { 0.01 }
    var count = 0
    for _ in 0..40 {
      if rng.chance(chance) { count += 1 }
    }

    count
  })

  expect site.left_out.size <= 3
}
