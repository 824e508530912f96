// A dead counter's days are left out, even if it logs a few strays.
import time
import server/scenarios { CommandResult, run_command, write_file }
import ../main { with_tool }
import ../samples { dates, direction_header, first_weeks, header, rows_with }
import ./helpers { commuter_rows, rows_from, three_days }

// A dead counter that logs three stray vehicles a day.
fn stray_rows(name: Str, counted: [time.Date]) -> Text {
  rows_with(name, counted, (_, hour) => if hour is 8 | 12 | 16 { 1 } else { 0 })
}

// A day in June whose vehicles are spread as evenly as they can be.
fn even_rows(name: Str, day: Int, vehicles: Int) -> Text {
  rows_with(name, [time.Date { year: 2026, month: 6, day }], (_, hour) => (vehicles + hour) / 24)
}

test "a day is dead under both 50 vehicles and 5% of its site's busiest date" with scenarios {
  with_tool(() => {
    june = three_days()
    write_file(
      "edges.csv",
      direction_header
        + [
          commuter_rows("Fifty,", june[..1], 6000),
          even_rows("Fifty,", 2, 49),
          even_rows("Fifty,", 3, 50),
          even_rows("Five,", 1, 480),
          even_rows("Five,", 2, 24),
          even_rows("Five more,", 1, 481),
          even_rows("Five more,", 2, 24),
          commuter_rows("Part,", june[..1], 6000).lines()[11..].join("\n") + "\n",
          even_rows("Part,", 2, 24),
          even_rows("Sum,N", 1, 300),
          even_rows("Sum,N", 2, 300),
          even_rows("Sum,S", 1, 300),
          even_rows("Sum,S", 2, 24),
          commuter_rows("Years,", dates("2026-12-01", "2026-12-01"), 6000),
          rows_with("Years,", dates("2027-03-02", "2027-03-02"), (_, _) => 1),
        ].join(""),
    )
    expect rows_from("days edges.csv") == [
      "Fifty,2026-06-01,24,6000,usable",
      "Fifty,2026-06-02,,,dead counter",
      "Fifty,2026-06-03,24,50,usable",
      "Five,2026-06-01,24,480,usable",
      "Five,2026-06-02,24,24,usable",
      "Five more,2026-06-01,24,481,usable",
      "Five more,2026-06-02,,,dead counter",
      "Part,2026-06-01,,,hours missing",
      "Part,2026-06-02,,,dead counter",
      "Sum,2026-06-01,24,600,usable",
      "Sum,2026-06-02,,,dead counter",
      "Years,2026-12-01,24,6000,usable",
      "Years,2027-03-02,,,dead counter",
    ]
  })
}

test "no figure rests on a dead counter's strays" with scenarios {
  with_tool(() => {
    write_file(
      "permanent.csv",
      header
        + [
          commuter_rows("A", first_weeks().filter(date => date.month != 6), 6000),
          stray_rows("A", dates("2026-06-01", "2026-06-28")),
          commuter_rows("A", dates("2026-06-29", "2026-06-30"), 6000),
          commuter_rows("B", first_weeks(), 6000),
        ].join(""),
    )

    week = dates("2026-06-01", "2026-06-07")
    var rows = commuter_rows("Sound,", dates("2026-06-08", "2026-06-14"), 1000)
      + commuter_rows("Stuck,", week[..1], 6000)
      + rows_with("Stuck,", week[1..5], (_, _) => 1)
    for (name, working) in [("All week", 0), ("One side", 1), ("Weekend", 5)] {
      rows += commuter_rows("{name},N", week, 3000)
        + commuter_rows("{name},S", week[..working], 3000)
        + stray_rows("{name},S", week[working..])
    }

    write_file("short.csv", direction_header + rows)
    expect run_command("estimate permanent.csv short.csv --csv") == CommandResult {
      stdout: """
        site,year,days,left out,group,difference,aadt,low,high,note
        All week,2026,0,7,,,,,,under 3 usable days in 2026
        One side,2026,1,6,,,,,,under 3 usable days in 2026
        Sound,2026,7,0,commuter,0.0%,1000,,,no range: one counter in group
        Stuck,2026,1,4,,,,,,under 3 usable days in 2026
        Weekend,2026,5,2,commuter,0.0%,6000,,,no range: one counter in group

        """,
      stderr: "aadt: A is left out, as it has no usable Wednesday in June 2026\n",
    }
  })
}

test "with --same-days, a permanent counter's strays make no day factor" with scenarios {
  with_tool(() => {
    (early, outage) = (dates("2027-02-01", "2027-02-07"), dates("2027-02-08", "2027-02-28"))
    write_file(
      "permanent.csv",
      header + commuter_rows("A", first_weeks() + early, 6000) + stray_rows("A", outage),
    )
    write_file(
      "2027.csv",
      header + commuter_rows("Early", early, 1000) + commuter_rows("Late", outage[14..], 1000),
    )
    expect rows_from("estimate permanent.csv 2027.csv --same-days --counted 2027") == [
      "Early,2026,7,0,7,commuter,0.0%,1000,,,no range: one counter in group",
      "Late,2026,7,0,0,commuter,0.0%,,,,under 3 shared days",
    ]
  })
}

test "zeros add up over directions and midnight, and dead days excuse none" with scenarios {
  with_tool(() => {
    may = dates("2026-05-04", "2026-05-07")
    var rows = rows_with("One,S", may, (_, _) => 6)
    for name in ["Both,N", "Both,S", "One,N"] {
      rows += rows_with(name, may, (date, hour) => if date.day == 6 and hour == 3 { 0 } else { 6 })
    }

    rows += rows_with("Midnight,", may, (date, hour) => match (Int(date.day), hour) {
      (5, 23) | (6, 0) => 0
      else => 5
    })

    rows += rows_with("Rounds,", dates("2026-05-04", "2026-05-08"), (date, hour) => {
      match (Int(date.day), hour) {
        (4..=6, 12) => 1
        (4..=6, _) | (8, 3) => 0
        else => 20
      }
    })

    write_file("dead.csv", direction_header + rows)
    expect rows_from("days dead.csv") == [
      "Both,2026-05-04,24,288,usable",
      "Both,2026-05-05,24,288,usable",
      "Both,2026-05-06,,,dead counter",
      "Both,2026-05-07,24,288,usable",
      "Midnight,2026-05-04,24,120,usable",
      "Midnight,2026-05-05,,,dead counter",
      "Midnight,2026-05-06,,,dead counter",
      "Midnight,2026-05-07,24,120,usable",
      "One,2026-05-04,24,288,usable",
      "One,2026-05-05,24,288,usable",
      "One,2026-05-06,24,282,usable",
      "One,2026-05-07,24,288,usable",
      "Rounds,2026-05-04,,,dead counter",
      "Rounds,2026-05-05,,,dead counter",
      "Rounds,2026-05-06,,,dead counter",
      "Rounds,2026-05-07,24,480,usable",
      "Rounds,2026-05-08,,,dead counter",
    ]
  })
}
