// With `--same-days`, a count is scaled by what its group's counters saw on the same dates.
import server/scenarios { CommandResult, run_command, write_file }
import ../main { with_tool }
import ../samples { dates, header, rows_with, whole_year }
import ./helpers { commuter_rows, estimates_for, full_weeks, rows_from }

// A, B and C average 1,000, 2,000 and 4,000, and make one group. D is a group alone.
fn write_four_counters() {
  common = full_weeks() + dates("2026-05-11", "2026-05-17") + dates("2026-06-08", "2026-06-14")
  var rows: Text = header
  counters: List<(Str, Int, List<(Str, Int)>)> = [
    ("A", 1000, [("2026-06-03", 800), ("2026-06-10", 1200)]),
    ("B", 2000, [("2026-06-03", 1200), ("2026-06-10", 2800)]),
    ("C", 4000, [("2026-06-02", 1600), ("2026-06-09", 6400)]),
  ]

  for (name, daily, in_june) in counters {
    in_may: List<(Str, Int)> = [("2026-05-04", daily * 6 / 10), ("2026-05-11", daily * 14 / 10)]
    rows.add(commuter_rows(name, common, daily, totals: in_may + in_june))
    rows.add(commuter_rows(name, dates("2027-10-29", "2027-10-31"), daily * 12 / 10))
  }

  rows.add(commuter_rows("A", dates("2026-07-13", "2026-07-19"), 1000))
  rows.add(rows_with("D", full_weeks() + dates("2026-06-15", "2026-06-21"), (_, _) => 50))

  // C is dead for a rush hour, so it can't use that day.
  write_file("permanent.csv", rows.replace("C,2026-06-03 08:00,360\n", "C,2026-06-03 08:00,0\n"))
}

test "factors --same-days lists each date that some group has, in any year" with scenarios {
  with_tool(() => {
    write_four_counters()
    unusual = [
      "2026-05-04,0.600,1.000", "2026-05-11,1.400,", "2026-06-03,0.700,1.000", "2026-06-10,1.200,",
    ]
    in_2026 = full_weeks().map(date => "{date},1.000,1.000")
      + dates("2026-05-11", "2026-05-17").map(date => "{date},1.000,")
      + dates("2026-06-08", "2026-06-14").map(date => "{date},1.000,")
      + dates("2026-06-15", "2026-06-21").map(date => "{date},,1.000")
      + dates("2026-07-13", "2026-07-19").map(date => "{date},1.000,")
    rows = in_2026.sorted()
      .map(row => "{unusual.first_where(other => other[..10] == row[..10]) else row}")
    expect run_command("factors permanent.csv --same-days --csv") == CommandResult {
      stdout: """
        date,commuter,general
        {rows.join("\n")}
        2027-10-29,1.200,
        2027-10-30,1.200,
        2027-10-31,1.206,

        """,
    }
  })
}

test "errors --same-days leaves out the week that only one counter has" with scenarios {
  with_tool(() => {
    write_four_counters()
    expect run_command("errors permanent.csv --same-days") == CommandResult {
      stdout: """
        group     counters  weeks  own group  other group  unmatched    low  high  note
        commuter         3     41         41            0          0  -1.5%  0.0%
        general          1     13          0            0         13               no range: one counter in group

        """,
    }

    expect run_command("errors permanent.csv").stdout.lines()[1]
      == "commuter         3     42         42            0          0  -5.4%  +6.1%"
  })
}

test "a holiday sways a figure, but not with --same-days" with scenarios {
  with_tool(() => {
    write_four_counters()
    write_file(
      "may.csv",
      header
        + commuter_rows("Holiday", dates("2026-05-04", "2026-05-10"), 3000, totals: [
          ("2026-05-04", 1800),
        ])
        + commuter_rows("Next week", dates("2026-05-11", "2026-05-17"), 3000, totals: [
          ("2026-05-11", 4200),
        ]),
    )
    expect run_command("estimate permanent.csv may.csv --same-days --csv") == CommandResult {
      stdout: """
        site,year,days,left out,shared,group,difference,aadt,low,high,note
        Holiday,2026,7,0,7,commuter,1.7%,3000,2955,3000,
        Next week,2026,7,0,7,commuter,1.5%,3000,2955,3000,

        """,
    }

    expect rows_from("estimate permanent.csv may.csv") == [
      "Holiday,2026,7,0,commuter,1.7%,2829,2676,3000,",
      "Next week,2026,7,0,commuter,1.5%,3171,3000,3364,",
    ]
  })
}

test "with --same-days, a figure needs three days that its own group has too" with scenarios {
  with_tool(() => {
    write_four_counters()

    // Only D, which is in another group, has the week from 15 June.
    rows = commuter_rows("Median", dates("2026-06-02", "2026-06-04"), 2000, totals: [
      ("2026-06-03", 1400),
    ])
      + commuter_rows("Four shared", dates("2026-06-11", "2026-06-17"), 600, totals: [
        ("2026-06-15", 1200),
      ])
      + commuter_rows("Two shared", dates("2026-06-13", "2026-06-19"), 600)
      + commuter_rows("One counter", dates("2026-07-13", "2026-07-15"), 800)
      + commuter_rows("Two days", dates("2026-06-01", "2026-06-02"), 600)
      + rows_with("Unlike", dates("2026-06-01", "2026-06-03"), (_, hour) => if hour < 6 {
        100
      } else {
        10
      })

    expect estimates_for(header + rows, "--same-days") == [
      "Four shared,2026,7,0,4,commuter,3.6%,600,600,600,",
      "Median,2026,3,0,3,commuter,0.0%,2000,1923,2000,",
      "One counter,2026,3,0,3,commuter,0.0%,800,769,800,",
      "Two days,2026,2,0,,,,,,,under 3 usable days in 2026",
      "Two shared,2026,7,0,2,commuter,0.0%,,,,under 3 shared days",
      "Unlike,2026,3,0,,unmatched,51.9%,,,,resembles no group",
    ]
  })
}

test "with --same-days, zeros are judged on the shared days alone" with scenarios {
  with_tool(() => {
    write_four_counters()
    shared = commuter_rows(
      "Shared zeros",
      dates("2026-06-12", "2026-06-18"),
      400,
      is_zero: (date, hour) => { date.weekday() >= 6 and hour is 20..=21 },
    )

    unshared = commuter_rows(
      "Unshared zeros",
      dates("2026-07-01", "2026-07-08"),
      400,
      is_zero: (date, hour) => { date.weekday() >= 6 and hour is 19..=22 },
    )

    // With too few shared days, its zeros aren't judged at all.
    two = commuter_rows(
      "Two",
      dates("2026-06-13", "2026-06-19"),
      800,
      is_zero: (_, hour) => hour < 6,
    )
    expect estimates_for(header + shared + two + unshared, "--same-days") == [
      "Shared zeros,2026,7,0,3,commuter,1.7%,,,,suspect zeros: 4.0% of traffic missing",
      "Two,2026,7,0,2,commuter,4.0%,,,,under 3 shared days",
      "Unshared zeros,2026,8,0,3,commuter,3.1%,400,385,400,",
    ]
  })
}

test "with --same-days, another year's count gives a figure for the factors' year" with scenarios {
  with_tool(() => {
    write_four_counters()
    rows = commuter_rows("Grown", dates("2027-10-29", "2027-10-31"), 3600)
      + commuter_rows("Too late", dates("2027-11-01", "2027-11-03"), 3000)
      + commuter_rows("Last year", dates("2026-05-04", "2026-05-06"), 3000)
    expect estimates_for(header + rows, "--same-days --counted 2027") == [
      "Grown,2026,3,0,3,commuter,0.2%,3000,3000,3000,",
      "Last year,2026,0,3,,,,,,,under 3 usable days in 2027",
      "Too late,2026,3,0,0,commuter,0.0%,,,,under 3 shared days",
    ]
  })
}

test "with --same-days, the reasons for having no range are the same" with scenarios {
  with_tool(() => {
    write_four_counters()

    // Its usable days fall on three weekdays, but its shared days are all Mondays.
    mondays = whole_year().filter(date => date.weekday() == 1 and date.month <= 3 and date.day <= 7)
    rows = commuter_rows("Mondays", mondays + dates("2026-03-10", "2026-03-11"), 600)
      + rows_with("Even", dates("2026-06-15", "2026-06-17"), (_, _) => 20)
    expect estimates_for(header + rows, "--same-days") == [
      "Even,2026,3,0,3,general,0.0%,480,,,no range: one counter in group",
      "Mondays,2026,5,0,3,commuter,0.0%,600,,,no range: too few trials",
    ]
  })
}
