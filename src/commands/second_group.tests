// A count gets no figure if it also fits a second group that gives a very different one.
import server/scenarios { write_file }
import ../main { with_tool }
import ../samples { dates, first_weeks, header, rows_with }
import ./helpers { commuter_rows, estimates_for, full_weeks, is_night, rows_from, tilted_count }

// A and B have the same hours, but from May to July A has under a third of its traffic.
fn write_roadworks() {
  works = first_weeks().filter(date => date.month is 5..=7)
  write_file(
    "works.csv",
    header
      + [
        commuter_rows("A", first_weeks().filter(date => not works.has(date)), 10_000),
        commuter_rows("A", works, 3000),
        commuter_rows("B", first_weeks(), 6000),
      ].join(""),
  )
}

test "a road gets no figure if it also fits a group that gives a very different one"
    with scenarios {
  with_tool(() => {
    write_roadworks()
    june = dates("2026-06-01", "2026-06-07")
    write_file(
      "short.csv",
      header
        + [
          commuter_rows("June", june, 1000),
          commuter_rows("October", dates("2026-10-01", "2026-10-07"), 1000),
          commuter_rows("Late June", dates("2026-06-15", "2026-06-21"), 1000),
          commuter_rows("Zeros", june, 1000, is_zero: is_night),
        ].join(""),
    )
    expect rows_from("estimate works.csv short.csv") == [
      "June,2026,7,0,commuter,0.0%,,,,also fits commuter 2",
      "Late June,2026,7,0,commuter,0.0%,,,,also fits commuter 2",
      "October,2026,7,0,commuter,0.0%,824,,,no range: one counter in group",
      "Zeros,2026,7,0,commuter,7.5%,,,,suspect zeros: 7.5% of traffic missing",
    ]
    expect rows_from("estimate works.csv short.csv --same-days") == [
      "June,2026,7,0,7,commuter,0.0%,,,,also fits commuter 2",
      "Late June,2026,7,0,0,commuter,0.0%,,,,under 3 shared days",
      "October,2026,7,0,7,commuter,0.0%,824,,,no range: one counter in group",
      "Zeros,2026,7,0,7,commuter,7.5%,,,,suspect zeros: 7.5% of traffic missing",
    ]
  })
}

test "the second group is the closest that disagrees at that time of year" with scenarios {
  with_tool(() => {
    // Each is a group alone, and has 2.5 times its usual traffic in its busy months. D is more than
    // 5.0 points further from these roads than A is.
    counters: List<(Str, Int, List<Int>)> = [
      ("A", 0, []),
      ("B", 50, [2, 6]),
      ("C", 30, [6, 10]),
      ("D", 51, [4, 9]),
    ]
    var permanent = "", rows = ""
    for (name, tenths, busy_months) in counters {
      permanent += rows_with(name, full_weeks(), (date, hour) => {
        tilted_count(tenths, hour) * (if busy_months.has(date.month) { 5 } else { 2 }) / 2
      })
    }

    write_file("permanent.csv", header + permanent)
    for (name, month) in [("February", "02"), ("June", "06"), ("September", "09")] {
      rows += rows_with(name, dates("2026-{month}-16", "2026-{month}-18"), (_, _) => 100)
    }

    expect estimates_for(header + rows, "--tolerance 6") == [
      "February,2026,3,0,general,0.0%,,,,also fits general 2",
      "June,2026,3,0,general,0.0%,,,,also fits general 3",
      "September,2026,3,0,general,0.0%,2400,,,no range: one counter in group",
    ]
  })
}
