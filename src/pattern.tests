// A pattern with `traffic(month, weekday, hour)` in each hour. January and Monday are 1.
fn pattern_with(traffic: fn(Int, Int, Int) -> F64) -> Pattern {
  var hours = List.filled(kinds_of_day, [0.0; 24])
  for kind in 0..kinds_of_day {
    for hour in 0..24 {
      hours[kind][hour] = traffic(kind / 7 + 1, kind % 7 + 1, hour) / 24.0
    }
  }

  Pattern(hours)
}

// A pattern with this percentage of its traffic moved to the afternoon, and this to the second half
// of the year.
fn tilted(by_hour: F64, by_month: F64) -> Pattern {
  pattern_with((month, _, hour) => {
    (1.0 + by_hour / if hour < 12 { -50.0 } else { 50.0 })
      * (1.0 + by_month / if month <= 6 { -50.0 } else { 50.0 })
  })
}

test "two patterns differ by their hours or their months, whichever is more" {
  (even, other) = (tilted(0.0, 0.0), each(tilted(10.0, 4.0), tilted(4.0, 10.0)))
  expect even.difference(other) == 10 and other.difference(even) == 10
}

test "a summer visitor's July and August average 1.25, whatever its weekends are like" {
  (august, name) = each((1.401, "summer visitor"), (1.399, "weekend leisure"))
  described = pattern_with((month, weekday, _) => {
    (match month {
      7 => 1.1
      8 => august
      else => 0.95
    }) * if weekday >= 6 { 1.5 } else { 0.8 }
  })

  expect described.description() == name
}

test "weekend leisure has a weekend of 1.1, whatever its rush hours are like" {
  (sunday, name) = each((1.201, "weekend leisure"), (1.199, "commuter"))
  described = pattern_with((_, weekday, hour) => {
    (match weekday {
      6 => 1.0
      7 => sunday
      else => 0.96
    })
      * match hour {
        8 | 17 => 2.0
        2 | 3 => 0.0
        else => 1.0
      }
  })

  expect described.description() == name
}

test "a commuter's rush hours are both a fifth busier than midday, on working days" {
  (morning, evening) = (each(7, 8), each(16, 17))
  (early, late, name) =
    each((1.201, 1.201, "commuter"), (1.199, 2.0, "general"), (2.0, 1.199, "general"))
  described = pattern_with((_, weekday, hour) => {
    if weekday >= 6 {
      1.0
    } else if hour == morning {
      early
    } else if hour == evening {
      late
    } else {
      1.0
    }
  })

  expect described.description() == name
}
