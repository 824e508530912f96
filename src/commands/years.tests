// `--year` and `--counted` choose the years of the factors and of the short counts.
import server/scenarios { write_file }
import ../main { with_tool }
import ../samples { dates, header, rows_with }
import ./helpers { estimates_for, full_weeks, rows_from, tilted_count }

test "--year chooses the factors, and the short counts' year unless --counted does" with scenarios {
  with_tool(() => {
    // August was twice as busy in 2028, which is the fuller year because it's a leap year.
    write_file(
      "permanent.csv",
      header + rows_with("P", dates("2027-01-01", "2028-12-31"), (date, _) => {
        if (Int(date.year), Int(date.month)) == (2028, 8) { 200 } else { 100 }
      }),
    )
    counted = dates("2027-08-02", "2027-08-04") + dates("2028-08-07", "2028-08-10")
    write_file("short.csv", header + rows_with("A", counted, (_, _) => 50))
    for (options, start) in [
      ("", "A,2028,4,3,summer visitor,0.0%,651,"),
      (" --year 2027", "A,2027,3,4,general,0.0%,1200,"),
      (" --counted 2027", "A,2027,3,4,summer visitor,0.0%,651,"),
      (" --year 2027 --counted 2028", "A,2028,4,3,general,0.0%,1200,"),
    ] {
      expect rows_from("estimate permanent.csv short.csv{options}")
        == ["{start},,no range: one counter in group"]
    }
  })
}

test "--year, --counted and --tolerance work together" with scenarios {
  with_tool(() => {
    permanent = rows_with("P", full_weeks(2025) + full_weeks(2026), (date, _) => {
      if (Int(date.year), Int(date.month)) == (2026, 8) { 200 } else { 100 }
    })

    write_file("permanent.csv", header + permanent)
    august = dates("2026-08-10", "2026-08-12")
    rows = rows_with("At", august, (_, hour) => tilted_count(65, hour))
      + rows_with("Over", august, (_, hour) => tilted_count(66, hour))
      + rows_with("Earlier", dates("2025-08-11", "2025-08-13"), (_, _) => 1000)
    expect estimates_for(header + rows, "--year 2025 --counted 2026 --tolerance 6.5") == [
      "At,2026,3,0,general,6.5%,24000,,,no range: one counter in group",
      "Earlier,2026,0,3,,,,,,under 3 usable days in 2026",
      "Over,2026,3,0,unmatched,6.6%,,,,resembles no group",
    ]
  })
}
