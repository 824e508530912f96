// A count gets no figure if its zeros hide too much traffic, on the whole road or in one direction.
import server/scenarios { write_file }
import ../main { with_tool }
import ../samples { dates, direction_header, header, rows_with, whole_year }
import ./helpers {
  commuter_rows, estimates_for, is_night, per_thousand, rows_from, three_days, write_one_counter,
}

test "a counter that stops every night gives no figure" with scenarios {
  with_tool(() => {
    write_one_counter()
    week = dates("2026-05-11", "2026-05-17")
    healthy = commuter_rows("Healthy", week, 800)
    night = commuter_rows("Night", week, 800, is_zero: is_night)
    expect estimates_for(header + healthy + night) == [
      "Healthy,2026,7,0,commuter,0.0%,800,,,no range: one counter in group",
      "Night,2026,7,0,commuter,7.5%,,,,suspect zeros: 7.5% of traffic missing",
    ]
  })
}

test "a counter that stops in every rush hour gives no figure" with scenarios {
  with_tool(() => {
    write_one_counter()
    rush =
      commuter_rows("Rush", dates("2026-05-12", "2026-05-14"), 400, is_zero: (_, hour) => hour == 8)
    expect estimates_for(header + rush)
      == ["Rush,2026,3,0,commuter,9.0%,,,,suspect zeros: 9.0% of traffic missing"]
  })
}

test "zeros cost a figure from 3.0% of the group's traffic" with scenarios {
  with_tool(() => {
    write_one_counter()
    week = dates("2026-05-11", "2026-05-17")
    at = commuter_rows("At", week, 800, is_zero: (_, hour) => hour < 5)
    under = commuter_rows("Under", week, 800, is_zero: (date, hour) => {
      hour < 5 and (Int(date.day), hour) != (12, 2)
    })

    expect estimates_for(header + at + under) == [
      "At,2026,7,0,commuter,3.0%,,,,suspect zeros: 3.0% of traffic missing",
      "Under,2026,7,0,commuter,2.9%,777,,,no range: one counter in group",
    ]
  })
}

test "the share is rounded before it's judged, and a half goes up" with scenarios {
  with_tool(() => {
    write_one_counter()

    // Twenty nights have 3% of the traffic, and each hour that's counted takes off 0.025%.
    counted = dates("2026-05-04", "2026-05-23")
    (half, less) = (2, 3)
    rows = [half, less].map(
      nights => commuter_rows("{nights}", counted, 800, is_zero: (date, hour) => {
        hour < 5 and not (hour == 4 and date.day < 4 + nights)
      })
    )

    expect estimates_for(header + rows.join("")).map(row => "{row.cut_last(',').1 else ""}")
      == ["suspect zeros: 3.0% of traffic missing", "no range: one counter in group"]
  })
}

test "zeros cost a figure from ten vehicles a day" with scenarios {
  with_tool(() => {
    write_one_counter()

    // 4% of this lane's 250 vehicles is ten.
    lane = [0, 0, 0, 0, 0, 0, 8, 21, 23, 16, 13, 13, 13, 13, 14, 17, 22, 24, 17, 12, 9, 6, 5, 4]
    counted = dates("2026-05-12", "2026-05-14")
    at = rows_with("At", counted, (_, hour) => lane[hour])
    under = rows_with("Under", counted, (date, hour) => {
      if date.day == 12 and hour == 12 { 12 } else { lane[hour] }
    })

    expect estimates_for(header + at + under) == [
      "At,2026,3,0,commuter,4.1%,,,,suspect zeros: 4.0% of traffic missing",
      "Under,2026,3,0,commuter,4.1%,250,,,no range: one counter in group",
    ]
  })
}

test "a repeated hour is a zero only if both are, and a skipped one isn't" with scenarios {
  with_tool(() => {
    write_one_counter()
    (spring, autumn) = (dates("2026-03-27", "2026-03-29"), dates("2026-10-23", "2026-10-25"))
    twice = "One,2026-10-25 01:00,0\n".repeat(2)
    counts = each((0, 4), (4, 0))
    one = commuter_rows("One", autumn, 800, is_zero: (_, hour) => hour < 5)
      .replace(twice, "One,2026-10-25 01:00,{counts.0}\nOne,2026-10-25 01:00,{counts.1}\n")
    both = commuter_rows("Both", autumn, 800, is_zero: (_, hour) => hour < 5)
    skipped = commuter_rows("Spring", spring, 800, is_zero: (_, hour) => hour < 5)
    expect estimates_for(header + both + one + skipped) == [
      "Both,2026,3,0,commuter,3.0%,,,,suspect zeros: 3.0% of traffic missing",
      "One,2026,3,0,commuter,2.8%,777,,,no range: one counter in group",
      "Spring,2026,3,0,commuter,3.0%,776,,,no range: one counter in group",
    ]
  })
}

test "zeros don't matter in a day that's left out, or a count with no group" with scenarios {
  with_tool(() => {
    write_one_counter()
    gated = commuter_rows("Gated", dates("2026-05-12", "2026-05-14"), 200, is_zero: (_, hour) => {
      hour is not 7..=18
    })

    outage = commuter_rows(
      "Outage",
      dates("2026-05-11", "2026-05-15"),
      800,
      is_zero: (date, hour) => { date.day == 13 and hour is 7..=18 },
    )

    short = commuter_rows("Short", dates("2026-05-12", "2026-05-13"), 800, is_zero: is_night)

    expect estimates_for(header + gated + outage + short) == [
      "Gated,2026,3,0,unmatched,21.0%,,,,resembles no group",
      "Outage,2026,4,1,commuter,0.0%,800,,,no range: one counter in group",
      "Short,2026,2,0,,,,,,under 3 usable days in 2026",
    ]
  })
}

test "a permanent counter that stops every night keeps its figure and its trials" with scenarios {
  with_tool(() => {
    healthy = commuter_rows("P", whole_year(), 1000)
    night = commuter_rows("Q", whole_year(), 800, is_zero: is_night)
    write_file("permanent.csv", header + healthy + night)
    expect rows_from("groups permanent.csv")
      == ["commuter,P,2026,365,1000", "commuter,Q,2026,365,740"]
    expect rows_from("errors permanent.csv") == ["commuter,2,102,102,0,0,0.0%,0.0%,"]
  })
}

test "one direction that stops every night gives no figure, if it hides enough" with scenarios {
  with_tool(() => {
    write_one_counter()

    // The night has 7.5% of the traffic, and N has two fifths of one road and a fifth of the other.
    rows = commuter_rows("At,N", three_days(), 400, is_zero: is_night)
      + commuter_rows("At,S", three_days(), 600)
      + commuter_rows("Under,N", three_days(), 200, is_zero: is_night)
      + commuter_rows("Under,S", three_days(), 800)
    expect estimates_for(direction_header + rows) == [
      "At,2026,3,0,commuter,2.9%,,,,suspect zeros: 3.0% of traffic missing",
      "Under,2026,3,0,commuter,1.4%,985,,,no range: one counter in group",
    ]
    expect estimates_for(direction_header + rows, "--same-days")[0]
      == "At,2026,3,0,3,commuter,2.9%,,,,suspect zeros: 3.0% of traffic missing"
  })
}

test "a direction's zeros hide nothing if the road's traffic all went the other way"
    with scenarios {
  with_tool(() => {
    write_one_counter()
    rows = commuter_rows("A,N", three_days(), 400, is_zero: is_night)
      + rows_with("A,S", three_days(), (date, hour) => {
        per_thousand[hour] * (if is_night(date, hour) { 5 } else { 3 }) / 5
      })

    expect estimates_for(direction_header + rows)
      == ["A,2026,3,0,commuter,0.0%,1000,,,no range: one counter in group"]
  })
}

test "zeros in every direction hide as much as those of a whole road" with scenarios {
  with_tool(() => {
    write_one_counter()
    rows =
      ["A,N", "A,S"].map(name => commuter_rows(name, three_days(), 400, is_zero: is_night)).join("")
    expect estimates_for(direction_header + rows)
      == ["A,2026,3,0,commuter,7.5%,,,,suspect zeros: 7.5% of traffic missing"]
  })
}

test "if each hour has a zero in some direction, no traffic is vouched for" with scenarios {
  with_tool(() => {
    write_one_counter()
    rows = [0, 1].map(lane => {
      commuter_rows("A,{lane}", three_days(), 400, is_zero: (_, hour) => hour % 2 == lane)
    })

    expect estimates_for(direction_header + rows.join(""))
      == ["A,2026,3,0,commuter,0.0%,,,,suspect zeros: 100.0% of traffic missing"]
  })
}

test "in a direction too, autumn's 01:00 counts once and spring's isn't a zero" with scenarios {
  with_tool(() => {
    write_one_counter()
    counted = each(dates("2026-03-27", "2026-03-29"), dates("2026-10-23", "2026-10-25"))
    rows =
      commuter_rows("A,N", counted, 800, is_zero: is_night) + commuter_rows("A,S", counted, 200)
    share = if counted[0].month == 3 { "5.9" } else { "6.0" }
    expect estimates_for(direction_header + rows)[0].ends_with("zeros: {share}% of traffic missing")
  })
}
