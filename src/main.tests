// These tests run the real main on a simulated machine.
import time
import server/scenarios { CommandResult, run_command, start_command, write_file }
import ./roads { Road, commuter, visitor }
import ./samples { dates, direction_header, first_weeks, header, rows_with, whole_year }

fn with_tool(scene: fn()) { scenarios.run(main, autostart: false, scene) }

test "days lists what can be used, from several files" with scenarios {
  with_tool(() => {
    write_file("a.csv", header + rows_with("Lôn", dates("2026-03-28", "2026-03-29"), (_, _) => 10))
    write_file("b.csv", header + "Lôn,2026-03-27 23:00,4\n=B,2026-03-29 01:00,0\n")
    expect run_command("days a.csv b.csv") == CommandResult {
      stdout: """
        site  date        hours  vehicles  status
        =B    2026-03-29                   more hours than the day has
        Lôn   2026-03-27                   hours missing
        Lôn   2026-03-28     24       240  usable
        Lôn   2026-03-29     23       230  usable

        """,
    }

    expect run_command("days b.csv --csv").stdout == """
      site,date,hours,vehicles,status
      "'=B","2026-03-29","","","more hours than the day has"
      Lôn,2026-03-27,,,hours missing

      """
  })
}

test "bad input stops the run, and says where it is" with scenarios {
  with_tool(() => {
    write_file("bad.csv", header + "a,2026-03-27 23:15,4\n")
    expect run_command("days bad.csv") == CommandResult {
      exit_code: 1,
      stderr: "aadt: bad.csv: line 2: the start isn't on the hour\n",
    }

    expect run_command("days none.csv")
      == CommandResult { exit_code: 2, stderr: "aadt: none.csv: no such file or folder\n" }
    expect run_command("days").exit_code == 2
  })
}

fn Road.rows(self, name: Str, counted: [time.Date]) -> Text {
  rows_with(name, counted, (date, hour) => @count(date, hour))
}

fn write_permanent() {
  write_file(
    "permanent.csv",
    header
      + commuter.rows("A470", whole_year())
      + visitor.rows("B4413", whole_year())
      + Road { ..commuter, size: 20, august: 80 }.rows("A483", whole_year()),
  )
}

test "groups and factors describe the permanent counters" with scenarios {
  with_tool(() => {
    write_permanent()
    expect run_command("groups permanent.csv") == CommandResult {
      stdout: """
        group           site   year  days  aadt
        commuter        A470   2026   365  2081
        commuter        A483   2026   365  4092
        summer visitor  B4413  2026   365  2647

        """,
    }

    expect run_command("groups permanent.csv --tolerance 0.5").stdout.contains("commuter 2  ")
    factors = run_command("factors permanent.csv --csv").stdout.lines().map(line => "{line}")
    expect factors.size == 20
    expect factors[0] == "period,commuter,summer visitor"
    expect factors[7] == "Sunday,0.615,1.000"
    expect factors[15] == "August,0.906,1.843"
  })
}

test "a counter with a gap is reported and left out" with scenarios {
  with_tool(() => {
    part = commuter.rows("A5", dates("2026-01-01", "2026-11-30"))
    warning = "aadt: A5 is left out, as it has no usable Monday in December 2026\n"
    write_file("two.csv", header + part + commuter.rows("A470", whole_year()))
    expect run_command("groups two.csv --csv") == CommandResult {
      stdout: "group,site,year,days,aadt\ncommuter,A470,2026,365,2081\n",
      stderr: warning,
    }

    write_file("one.csv", header + part)
    expect run_command("groups one.csv") == CommandResult {
      exit_code: 1,
      stderr: warning + "aadt: one.csv: no permanent counter covers 2026\n",
    }

    expect run_command("groups one.csv --year 2025").stderr.ends_with("covers 2025\n")
    write_file("empty.csv", header)
    expect run_command("groups empty.csv")
      == CommandResult { exit_code: 1, stderr: "aadt: empty.csv: no day is usable\n" }
  })
}

test "estimate gives a figure only to a count that matches a group" with scenarios {
  with_tool(() => {
    write_permanent()
    week = dates("2026-08-03", "2026-08-09")
    write_file(
      "short.csv",
      header
        + visitor.rows("Beach", week)
        + rows_with("Dead", week, (_, _) => 0)
        + Road { use: :night_freight }.rows("Docks", week)
        + commuter.rows("School", dates("2026-12-29", "2027-01-04")),
    )
    expect run_command("estimate permanent.csv short.csv --csv") == CommandResult {
      stdout: """
        site,year,days,left out,group,difference,aadt,low,high,note
        Beach,2026,7,0,summer visitor,0.0%,2647,,,no range: one counter in group
        Dead,2026,0,7,,,,,,under 3 usable days in 2026
        Docks,2026,7,0,unmatched,77.6%,,,,resembles no group
        School,2026,3,4,commuter,0.0%,2063,2029,2099,

        """,
    }

    later = run_command("estimate permanent.csv short.csv --csv --counted 2027").stdout
    expect later.contains("Beach,2027,0,7,,,,,,under 3 usable days in 2027\n")
    expect later.contains("School,2027,4,3,commuter,0.0%,2063,")
  })
}

test "errors shows how the pretended counts fared" with scenarios {
  with_tool(() => {
    write_permanent()
    expect run_command("errors permanent.csv") == CommandResult {
      stdout: """
        group           counters  weeks  own group  other group  unmatched    low   high  note
        commuter               2    102        102            0          0  -1.8%  +1.8%
        summer visitor         1     51          0            0         51                no range: one counter in group

        """,
    }
  })
}

// The rows that a command prints as CSV, without the titles.
fn rows_from(arguments: Str) -> List<Text> {
  ran = run_command("{arguments} --csv")
  expect ran.exit_code == 0
  ran.stdout.lines()[1..].map(line => "{line}")
}

test "a short count matches up to the tolerance, which is 12% unless it's given" with scenarios {
  with_tool(() => {
    // Against a road that's even all day, these have 12% and 12.1% of their traffic out of place.
    week = dates("2026-05-04", "2026-05-10")
    write_file("even.csv", header + rows_with("P", whole_year(), (_, _) => 1000))
    write_file(
      "a.csv",
      header + rows_with("A", week, (_, hour) => if hour < 12 { 760 } else { 1240 }),
    )
    write_file(
      "b.csv",
      header + rows_with("B", week, (_, hour) => if hour < 12 { 758 } else { 1242 }),
    )
    matched = ["A,2026,7,0,general,12.0%", "B,2026,7,0,general,12.1%"].map(
      start => "{start},24000,,,no range: one counter in group"
    )
    unmatched = ["A,2026,7,0,unmatched,12.0%", "B,2026,7,0,unmatched,12.1%"].map(
      start => "{start},,,,resembles no group"
    )
    expect rows_from("estimate even.csv a.csv b.csv") == [matched[0], unmatched[1]]
    expect rows_from("estimate even.csv a.csv b.csv --tolerance 12.1") == matched
    expect rows_from("estimate even.csv a.csv b.csv --tolerance 11.9") == unmatched
    expect run_command("estimate even.csv a.csv --tolerance {each("-1", "100.1")}").exit_code == 2
  })
}

test "the tolerance also decides the groups and the trials" with scenarios {
  with_tool(() => {
    write_permanent()
    write_file("short.csv", header + commuter.rows("School", dates("2026-05-04", "2026-05-10")))
    expect rows_from("estimate permanent.csv short.csv --tolerance 0.5")
      == ["School,2026,7,0,commuter,0.0%,2081,,,no range: one counter in group"]
    expect rows_from("factors permanent.csv --tolerance 0.5")[14] == "August,1.000,0.813,1.843"

    // Now all three are one group, and no trial is unmatched. The visitors' road widens the range.
    expect run_command("errors permanent.csv --tolerance 100").stdout.lines()[1]
      == "commuter         3    153        153            0          0  -5.5%  +18.8%"
    expect rows_from("estimate permanent.csv short.csv --tolerance 100")
      == ["School,2026,7,0,commuter,14.8%,2124,2007,2524,"]
  })
}

test "--year chooses the factors, and the short counts' year unless --counted does" with scenarios {
  with_tool(() => {
    // August was twice as busy in 2028, which is the fuller year because it's a leap year.
    write_file(
      "permanent.csv",
      header + rows_with("P", dates("2027-01-01", "2028-12-31"), (date, _) => {
        if (Int(date.year), Int(date.month)) == (2028, 8) { 200 } else { 100 }
      }),
    )
    counted = dates("2027-08-02", "2027-08-04") + dates("2028-08-07", "2028-08-10")
    write_file("short.csv", header + rows_with("A", counted, (_, _) => 50))
    for (options, start) in [
      ("", "A,2028,4,3,summer visitor,0.0%,651,"),
      (" --year 2027", "A,2027,3,4,general,0.0%,1200,"),
      (" --counted 2027", "A,2027,3,4,summer visitor,0.0%,651,"),
      (" --year 2027 --counted 2028", "A,2028,4,3,general,0.0%,1200,"),
    ] {
      expect rows_from("estimate permanent.csv short.csv{options}")
        == ["{start},,no range: one counter in group"]
    }
  })
}

// The vehicles in each hour, on a commuter road that has 1,000 a day.
const per_thousand: [Int; 24] = [
  10, 5, 5, 5, 5, 10, 30, 80, 90, 60, 50, 50, 50, 50, 55, 65, 85, 90, 65, 45, 35, 25, 20, 15,
]

fn is_never_zero(_date: time.Date, _hour: Int) -> Bool { false }

fn is_night(_date: time.Date, hour: Int) -> Bool { hour >= 22 or hour < 6 }

// Such a road with `daily` vehicles a day, apart from the dates that have their own `totals`. Its
// counter sees `percent.0` of the traffic before noon and `percent.1` after, as one direction's
// would, and reads zero whenever `is_zero` says so.
fn commuter_rows(
  name: Str,
  counted: [time.Date],
  daily: Int,
  totals: [(Str, Int)] = [],
  percent: (Int, Int) = (100, 100),
  is_zero: fn(time.Date, Int) -> Bool = is_never_zero,
) -> Text {
  rows_with(name, counted, (date, hour) => {
    if is_zero(date, hour) { return 0 }
    total = totals.first_where(((day, _)) => day == "{date}")?.1 else daily
    per_thousand[hour] * total * (if hour < 12 { percent.0 } else { percent.1 }) / 100_000
  })
}

fn write_one_counter() {
  write_file("permanent.csv", header + commuter_rows("P", first_weeks(), 1000))
}

// The rows that `estimate` prints for this file, by the counters that are in permanent.csv.
fn estimates_for(short_file: Str, options: Str = "") -> List<Text> {
  write_file("short.csv", short_file)
  rows_from("estimate permanent.csv short.csv {options}".trim())
}

test "a counter that stops every night gives no figure" with scenarios {
  with_tool(() => {
    write_one_counter()
    week = dates("2026-05-11", "2026-05-17")
    healthy = commuter_rows("Healthy", week, 800)
    night = commuter_rows("Night", week, 800, is_zero: is_night)
    expect estimates_for(header + healthy + night) == [
      "Healthy,2026,7,0,commuter,0.0%,800,,,no range: one counter in group",
      "Night,2026,7,0,commuter,7.5%,,,,suspect zeros: 7.5% of traffic missing",
    ]
  })
}

test "a counter that stops in every rush hour gives no figure" with scenarios {
  with_tool(() => {
    write_one_counter()
    rush =
      commuter_rows("Rush", dates("2026-05-12", "2026-05-14"), 400, is_zero: (_, hour) => hour == 8)
    expect estimates_for(header + rush)
      == ["Rush,2026,3,0,commuter,9.0%,,,,suspect zeros: 9.0% of traffic missing"]
  })
}

test "zeros cost a figure from 3.0% of the group's traffic" with scenarios {
  with_tool(() => {
    write_one_counter()
    week = dates("2026-05-11", "2026-05-17")
    at = commuter_rows("At", week, 800, is_zero: (_, hour) => hour < 5)
    under = commuter_rows("Under", week, 800, is_zero: (date, hour) => {
      hour < 5 and (Int(date.day), hour) != (12, 2)
    })

    expect estimates_for(header + at + under) == [
      "At,2026,7,0,commuter,3.0%,,,,suspect zeros: 3.0% of traffic missing",
      "Under,2026,7,0,commuter,2.9%,777,,,no range: one counter in group",
    ]
  })
}

test "the share is rounded before it's judged, and a half goes up" with scenarios {
  with_tool(() => {
    write_one_counter()

    // Twenty nights have 3% of the traffic, and each hour that's counted takes off 0.025%.
    counted = dates("2026-05-04", "2026-05-23")
    (half, less) = (2, 3)
    rows = [half, less].map(
      nights => commuter_rows("{nights}", counted, 800, is_zero: (date, hour) => {
        hour < 5 and not (hour == 4 and date.day < 4 + nights)
      })
    )

    expect estimates_for(header + rows.join("")).map(row => "{row.cut_last(',').1 else ""}")
      == ["suspect zeros: 3.0% of traffic missing", "no range: one counter in group"]
  })
}

test "zeros cost a figure from ten vehicles a day" with scenarios {
  with_tool(() => {
    write_one_counter()

    // 4% of this lane's 250 vehicles is ten.
    lane = [0, 0, 0, 0, 0, 0, 8, 21, 23, 16, 13, 13, 13, 13, 14, 17, 22, 24, 17, 12, 9, 6, 5, 4]
    counted = dates("2026-05-12", "2026-05-14")
    at = rows_with("At", counted, (_, hour) => lane[hour])
    under = rows_with("Under", counted, (date, hour) => {
      if date.day == 12 and hour == 12 { 12 } else { lane[hour] }
    })

    expect estimates_for(header + at + under) == [
      "At,2026,3,0,commuter,4.1%,,,,suspect zeros: 4.0% of traffic missing",
      "Under,2026,3,0,commuter,4.1%,250,,,no range: one counter in group",
    ]
  })
}

test "a repeated hour is a zero only if both are, and a skipped one isn't" with scenarios {
  with_tool(() => {
    write_one_counter()
    (spring, autumn) = (dates("2026-03-27", "2026-03-29"), dates("2026-10-23", "2026-10-25"))
    twice = "One,2026-10-25 01:00,0\n".repeat(2)
    counts = each((0, 4), (4, 0))
    one = commuter_rows("One", autumn, 800, is_zero: (_, hour) => hour < 5)
      .replace(twice, "One,2026-10-25 01:00,{counts.0}\nOne,2026-10-25 01:00,{counts.1}\n")
    both = commuter_rows("Both", autumn, 800, is_zero: (_, hour) => hour < 5)
    skipped = commuter_rows("Spring", spring, 800, is_zero: (_, hour) => hour < 5)
    expect estimates_for(header + both + one + skipped) == [
      "Both,2026,3,0,commuter,3.0%,,,,suspect zeros: 3.0% of traffic missing",
      "One,2026,3,0,commuter,2.8%,777,,,no range: one counter in group",
      "Spring,2026,3,0,commuter,3.0%,776,,,no range: one counter in group",
    ]
  })
}

test "zeros don't matter in a day that's left out, or a count with no group" with scenarios {
  with_tool(() => {
    write_one_counter()
    gated = commuter_rows("Gated", dates("2026-05-12", "2026-05-14"), 200, is_zero: (_, hour) => {
      hour is not 7..=18
    })

    outage = commuter_rows(
      "Outage",
      dates("2026-05-11", "2026-05-15"),
      800,
      is_zero: (date, hour) => { date.day == 13 and hour is 7..=18 },
    )

    short = commuter_rows("Short", dates("2026-05-12", "2026-05-13"), 800, is_zero: is_night)

    expect estimates_for(header + gated + outage + short) == [
      "Gated,2026,3,0,unmatched,21.0%,,,,resembles no group",
      "Outage,2026,4,1,commuter,0.0%,800,,,no range: one counter in group",
      "Short,2026,2,0,,,,,,under 3 usable days in 2026",
    ]
  })
}

test "a permanent counter that stops every night keeps its figure and its trials" with scenarios {
  with_tool(() => {
    healthy = commuter_rows("P", whole_year(), 1000)
    night = commuter_rows("Q", whole_year(), 800, is_zero: is_night)
    write_file("permanent.csv", header + healthy + night)
    expect rows_from("groups permanent.csv")
      == ["commuter,P,2026,365,1000", "commuter,Q,2026,365,740"]
    expect rows_from("errors permanent.csv") == ["commuter,2,102,102,0,0,0.0%,0.0%,"]
  })
}

const labelled_by_end = "the start is 24:00, but each time must be when the hour begins"

test "a file that labels hours by their end is refused, by every command" with scenarios {
  with_tool(() => {
    write_one_counter()
    var rows = ""
    for day in dates("2026-05-12", "2026-05-15") {
      for hour, vehicles in per_thousand {
        rows.add("Ends,{day} {(hour + 1).zero_pad(2)}:00,{vehicles * 800 / 1000}\n")
      }
    }

    write_file("ends.csv", header + rows)
    for arguments in [
      "estimate permanent.csv ends.csv",
      "estimate ends.csv permanent.csv",
      "groups ends.csv",
      "factors ends.csv",
      "errors ends.csv",
      "days permanent.csv ends.csv",
    ] {
      expect run_command(arguments)
        == CommandResult { exit_code: 1, stderr: "aadt: ends.csv: line 25: {labelled_by_end}\n" }
    }
  })
}

test "24:00 is refused even with seconds, an offset and a blank count" with scenarios {
  with_tool(() => {
    write_file("gmt.csv", header + "A,2026-07-01T23:00:00Z,12\nA,2026-07-01T24:00:00Z,\n")
    expect run_command("days gmt.csv")
      == CommandResult { exit_code: 1, stderr: "aadt: gmt.csv: line 3: {labelled_by_end}\n" }
  })
}

test "a reader that goes away ends the command with 141" with scenarios {
  with_tool(() => {
    write_file("empty.csv", header)
    process = start_command("days empty.csv")
    process.close_output()
    expect process.wait_for_exit(1m) == 141
  })
}

// The first week of each month that begins on a Monday.
fn full_weeks() -> List<time.Date> {
  whole_year().filter(date => date.monday().year == 2026 and date.monday().day <= 7)
}

// A, B and C average 1,000, 2,000 and 4,000, and make one group. D is a group alone.
fn write_four_counters() {
  common = full_weeks() + dates("2026-05-11", "2026-05-17") + dates("2026-06-08", "2026-06-14")
  var rows: Text = header
  counters: List<(Str, Int, List<(Str, Int)>)> = [
    ("A", 1000, [("2026-06-03", 800), ("2026-06-10", 1200)]),
    ("B", 2000, [("2026-06-03", 1200), ("2026-06-10", 2800)]),
    ("C", 4000, [("2026-06-02", 1600), ("2026-06-09", 6400)]),
  ]

  for (name, daily, in_june) in counters {
    in_may: List<(Str, Int)> = [("2026-05-04", daily * 6 / 10), ("2026-05-11", daily * 14 / 10)]
    rows.add(commuter_rows(name, common, daily, totals: in_may + in_june))
    rows.add(commuter_rows(name, dates("2027-10-29", "2027-10-31"), daily * 12 / 10))
  }

  rows.add(commuter_rows("A", dates("2026-07-13", "2026-07-19"), 1000))
  rows.add(rows_with("D", full_weeks() + dates("2026-06-15", "2026-06-21"), (_, _) => 50))

  // C is dead for a rush hour, so it can't use that day.
  write_file("permanent.csv", rows.replace("C,2026-06-03 08:00,360\n", "C,2026-06-03 08:00,0\n"))
}

test "factors --same-days lists each date that some group has, in any year" with scenarios {
  with_tool(() => {
    write_four_counters()
    unusual = [
      "2026-05-04,0.600,1.000", "2026-05-11,1.400,", "2026-06-03,0.700,1.000", "2026-06-10,1.200,",
    ]
    in_2026 = full_weeks().map(date => "{date},1.000,1.000")
      + dates("2026-05-11", "2026-05-17").map(date => "{date},1.000,")
      + dates("2026-06-08", "2026-06-14").map(date => "{date},1.000,")
      + dates("2026-06-15", "2026-06-21").map(date => "{date},,1.000")
      + dates("2026-07-13", "2026-07-19").map(date => "{date},1.000,")
    rows = in_2026.sorted()
      .map(row => "{unusual.first_where(other => other[..10] == row[..10]) else row}")
    expect run_command("factors permanent.csv --same-days --csv") == CommandResult {
      stdout: """
        date,commuter,general
        {rows.join("\n")}
        2027-10-29,1.200,
        2027-10-30,1.200,
        2027-10-31,1.206,

        """,
    }
  })
}

test "errors --same-days leaves out the week that only one counter has" with scenarios {
  with_tool(() => {
    write_four_counters()
    expect run_command("errors permanent.csv --same-days") == CommandResult {
      stdout: """
        group     counters  weeks  own group  other group  unmatched    low  high  note
        commuter         3     41         41            0          0  -1.5%  0.0%
        general          1     13          0            0         13               no range: one counter in group

        """,
    }

    expect run_command("errors permanent.csv").stdout.lines()[1]
      == "commuter         3     42         42            0          0  -5.4%  +6.1%"
  })
}

test "groups and days refuse --same-days" with scenarios {
  with_tool(() => {
    write_one_counter()
    ran = run_command("{each("groups", "days")} permanent.csv --same-days --csv")
    expect ran.exit_code == 2 and ran.stdout == ""
    expect ran.stderr.contains("unknown option") and ran.stderr.contains("--same-days")
  })
}

test "a holiday sways a figure, but not with --same-days" with scenarios {
  with_tool(() => {
    write_four_counters()
    write_file(
      "may.csv",
      header
        + commuter_rows("Holiday", dates("2026-05-04", "2026-05-10"), 3000, totals: [
          ("2026-05-04", 1800),
        ])
        + commuter_rows("Next week", dates("2026-05-11", "2026-05-17"), 3000, totals: [
          ("2026-05-11", 4200),
        ]),
    )
    expect run_command("estimate permanent.csv may.csv --same-days --csv") == CommandResult {
      stdout: """
        site,year,days,left out,shared,group,difference,aadt,low,high,note
        Holiday,2026,7,0,7,commuter,1.7%,3000,2955,3000,
        Next week,2026,7,0,7,commuter,1.5%,3000,2955,3000,

        """,
    }

    expect rows_from("estimate permanent.csv may.csv") == [
      "Holiday,2026,7,0,commuter,1.7%,2829,2676,3000,",
      "Next week,2026,7,0,commuter,1.5%,3171,3000,3364,",
    ]
  })
}

test "with --same-days, a figure needs three days that its own group has too" with scenarios {
  with_tool(() => {
    write_four_counters()

    // Only D, which is in another group, has the week from 15 June.
    rows = commuter_rows("Median", dates("2026-06-02", "2026-06-04"), 2000, totals: [
      ("2026-06-03", 1400),
    ])
      + commuter_rows("Four shared", dates("2026-06-11", "2026-06-17"), 600, totals: [
        ("2026-06-15", 1200),
      ])
      + commuter_rows("Two shared", dates("2026-06-13", "2026-06-19"), 600)
      + commuter_rows("One counter", dates("2026-07-13", "2026-07-15"), 800)
      + commuter_rows("Two days", dates("2026-06-01", "2026-06-02"), 600)
      + rows_with("Unlike", dates("2026-06-01", "2026-06-03"), (_, hour) => if hour < 6 {
        100
      } else {
        10
      })

    expect estimates_for(header + rows, "--same-days") == [
      "Four shared,2026,7,0,4,commuter,3.6%,600,600,600,",
      "Median,2026,3,0,3,commuter,0.0%,2000,1923,2000,",
      "One counter,2026,3,0,3,commuter,0.0%,800,769,800,",
      "Two days,2026,2,0,,,,,,,under 3 usable days in 2026",
      "Two shared,2026,7,0,2,commuter,0.0%,,,,under 3 shared days",
      "Unlike,2026,3,0,,unmatched,51.9%,,,,resembles no group",
    ]
  })
}

test "with --same-days, zeros are judged on the shared days alone" with scenarios {
  with_tool(() => {
    write_four_counters()
    shared = commuter_rows(
      "Shared zeros",
      dates("2026-06-12", "2026-06-18"),
      400,
      is_zero: (date, hour) => { date.weekday() >= 6 and hour is 20..=21 },
    )

    unshared = commuter_rows(
      "Unshared zeros",
      dates("2026-07-01", "2026-07-08"),
      400,
      is_zero: (date, hour) => { date.weekday() >= 6 and hour is 19..=22 },
    )

    // With too few shared days, its zeros aren't judged at all.
    two = commuter_rows(
      "Two",
      dates("2026-06-13", "2026-06-19"),
      800,
      is_zero: (_, hour) => hour < 6,
    )
    expect estimates_for(header + shared + two + unshared, "--same-days") == [
      "Shared zeros,2026,7,0,3,commuter,1.7%,,,,suspect zeros: 4.0% of traffic missing",
      "Two,2026,7,0,2,commuter,4.0%,,,,under 3 shared days",
      "Unshared zeros,2026,8,0,3,commuter,3.1%,400,385,400,",
    ]
  })
}

test "with --same-days, another year's count gives a figure for the factors' year" with scenarios {
  with_tool(() => {
    write_four_counters()
    rows = commuter_rows("Grown", dates("2027-10-29", "2027-10-31"), 3600)
      + commuter_rows("Too late", dates("2027-11-01", "2027-11-03"), 3000)
      + commuter_rows("Last year", dates("2026-05-04", "2026-05-06"), 3000)
    expect estimates_for(header + rows, "--same-days --counted 2027") == [
      "Grown,2026,3,0,3,commuter,0.2%,3000,3000,3000,",
      "Last year,2026,0,3,,,,,,,under 3 usable days in 2027",
      "Too late,2026,3,0,0,commuter,0.0%,,,,under 3 shared days",
    ]
  })
}

test "with --same-days, the reasons for having no range are the same" with scenarios {
  with_tool(() => {
    write_four_counters()

    // Its usable days fall on three weekdays, but its shared days are all Mondays.
    mondays = whole_year().filter(date => date.weekday() == 1 and date.month <= 3 and date.day <= 7)
    rows = commuter_rows("Mondays", mondays + dates("2026-03-10", "2026-03-11"), 600)
      + rows_with("Even", dates("2026-06-15", "2026-06-17"), (_, _) => 20)
    expect estimates_for(header + rows, "--same-days") == [
      "Even,2026,3,0,3,general,0.0%,480,,,no range: one counter in group",
      "Mondays,2026,5,0,3,commuter,0.0%,600,,,no range: too few trials",
    ]
  })
}

// A road that's busy one way in the morning, and the other way at night.
fn tidal_rows(name: Str, counted: [time.Date], daily: Int) -> Text {
  commuter_rows("{name},N", counted, daily, percent: (80, 20))
    + commuter_rows("{name},S", counted, daily, percent: (20, 80))
}

fn three_days() -> List<time.Date> { dates("2026-06-01", "2026-06-03") }

test "days shows the sum of a site's directions" with scenarios {
  with_tool(() => {
    rows = tidal_rows("C1", three_days()[..1], 1000) + tidal_rows("C1", three_days()[1..2], 2000)
    write_file("two.csv", direction_header + rows)
    expect run_command("days two.csv --csv") == CommandResult {
      stdout: """
        site,date,hours,vehicles,status
        C1,2026-06-01,24,1000,usable
        C1,2026-06-02,24,2000,usable

        """,
    }
  })
}

fn write_short_directions() {
  write_file(
    "short.csv",
    direction_header
      + commuter_rows("Lanes,lane 1", three_days(), 5000, percent: (40, 40))
      + commuter_rows("Lanes,lane 2", three_days(), 5000, percent: (48, 12))
      + commuter_rows("Lanes,lane 3", three_days(), 5000, percent: (12, 48))
      + commuter_rows("One way,westbound", three_days(), 1000)
      + tidal_rows("Tidal", dates("2026-06-01", "2026-06-07"), 2000)
      + commuter_rows("Whole,", three_days(), 3000),
  )
}

test "however many directions a short count has, it's one road" with scenarios {
  with_tool(() => {
    write_one_counter()
    write_short_directions()
    expect run_command("estimate permanent.csv short.csv --csv") == CommandResult {
      stdout: """
        site,year,days,left out,group,difference,aadt,low,high,note
        Lanes,2026,3,0,commuter,0.0%,5000,,,no range: one counter in group
        One way,2026,3,0,commuter,0.0%,1000,,,no range: one counter in group
        Tidal,2026,7,0,commuter,0.0%,2000,,,no range: one counter in group
        Whole,2026,3,0,commuter,0.0%,3000,,,no range: one counter in group

        """,
    }
  })
}

fn write_north_and_south() {
  write_file(
    "north.csv",
    direction_header + commuter_rows("C2,N", three_days(), 4000, percent: (80, 20)),
  )
  var south = "Count,Start,Site, DIRECTION \n"
  for at, row in commuter_rows("C2", three_days(), 4000, percent: (20, 80)).lines() {
    south.add("{row.split(',').list().reversed().join(",")},{["S", " S "][at % 2]}\n")
  }

  write_file("south.csv", south)
}

test "a site's directions may come in different files" with scenarios {
  with_tool(() => {
    write_one_counter()
    write_north_and_south()
    expect rows_from("estimate permanent.csv north.csv south.csv")
      == ["C2,2026,3,0,commuter,0.0%,4000,,,no range: one counter in group"]
  })
}

test "a permanent site's directions are one counter, with --same-days too" with scenarios {
  with_tool(() => {
    write_file("both-ways.csv", direction_header + tidal_rows("P", first_weeks(), 1000))
    expect rows_from("groups both-ways.csv") == ["commuter,P,2026,84,1000"]

    // The short count P is of the whole road, though the permanent counter P has directions.
    write_short_directions()
    write_file("named.csv", header + commuter_rows("P", three_days(), 2000))
    expect run_command("estimate both-ways.csv short.csv named.csv --same-days --csv")
      == CommandResult {
        stdout: """
          site,year,days,left out,shared,group,difference,aadt,low,high,note
          Lanes,2026,3,0,3,commuter,0.0%,5000,,,no range: one counter in group
          One way,2026,3,0,3,commuter,0.0%,1000,,,no range: one counter in group
          P,2026,3,0,3,commuter,0.0%,2000,,,no range: one counter in group
          Tidal,2026,7,0,7,commuter,0.0%,2000,,,no range: one counter in group
          Whole,2026,3,0,3,commuter,0.0%,3000,,,no range: one counter in group

          """,
      }
  })
}

test "a file with two direction columns is refused" with scenarios {
  with_tool(() => {
    write_file("twice.csv", "site,direction,start,count,Direction\nC1,N,2026-06-01 00:00,8,N\n")
    expect run_command("days twice.csv") == CommandResult {
      exit_code: 1,
      stderr: "aadt: twice.csv: line 1: two columns are called direction\n",
    }
  })
}

const mixed = "the site has both rows with a direction and rows for the whole road"

test "a site can't have both directions and the whole road, in one file or several" with scenarios {
  with_tool(() => {
    write_file(
      "mixed.csv",
      direction_header
        + "C1,N,2026-06-01 00:00,8\nC1,S,2026-06-01 00:00,2\nC1,,2026-06-01 00:00,10\n",
    )
    expect run_command("days mixed.csv")
      == CommandResult { exit_code: 1, stderr: "aadt: mixed.csv: line 4: {mixed}\n" }

    write_one_counter()
    write_north_and_south()
    write_file("september.csv", header + "C2,2026-09-07 00:00,40\n")
    expect run_command("estimate permanent.csv north.csv south.csv september.csv")
      == CommandResult { exit_code: 1, stderr: "aadt: september.csv: line 2: {mixed}\n" }
  })
}

test "one direction that stops every night gives no figure, if it hides enough" with scenarios {
  with_tool(() => {
    write_one_counter()

    // The night has 7.5% of the traffic, and N has two fifths of one road and a fifth of the other.
    rows = commuter_rows("At,N", three_days(), 400, is_zero: is_night)
      + commuter_rows("At,S", three_days(), 600)
      + commuter_rows("Under,N", three_days(), 200, is_zero: is_night)
      + commuter_rows("Under,S", three_days(), 800)
    expect estimates_for(direction_header + rows) == [
      "At,2026,3,0,commuter,2.9%,,,,suspect zeros: 3.0% of traffic missing",
      "Under,2026,3,0,commuter,1.4%,985,,,no range: one counter in group",
    ]
    expect estimates_for(direction_header + rows, "--same-days")[0]
      == "At,2026,3,0,3,commuter,2.9%,,,,suspect zeros: 3.0% of traffic missing"
  })
}

test "a direction's zeros hide nothing if the road's traffic all went the other way"
    with scenarios {
  with_tool(() => {
    write_one_counter()
    rows = commuter_rows("A,N", three_days(), 400, is_zero: is_night)
      + rows_with("A,S", three_days(), (date, hour) => {
        per_thousand[hour] * (if is_night(date, hour) { 5 } else { 3 }) / 5
      })

    expect estimates_for(direction_header + rows)
      == ["A,2026,3,0,commuter,0.0%,1000,,,no range: one counter in group"]
  })
}

test "zeros in every direction hide as much as those of a whole road" with scenarios {
  with_tool(() => {
    write_one_counter()
    rows =
      ["A,N", "A,S"].map(name => commuter_rows(name, three_days(), 400, is_zero: is_night)).join("")
    expect estimates_for(direction_header + rows)
      == ["A,2026,3,0,commuter,7.5%,,,,suspect zeros: 7.5% of traffic missing"]
  })
}

test "if each hour has a zero in some direction, no traffic is vouched for" with scenarios {
  with_tool(() => {
    write_one_counter()
    rows = [0, 1].map(lane => {
      commuter_rows("A,{lane}", three_days(), 400, is_zero: (_, hour) => hour % 2 == lane)
    })

    expect estimates_for(direction_header + rows.join(""))
      == ["A,2026,3,0,commuter,0.0%,,,,suspect zeros: 100.0% of traffic missing"]
  })
}

test "in a direction too, autumn's 01:00 counts once and spring's isn't a zero" with scenarios {
  with_tool(() => {
    write_one_counter()
    counted = each(dates("2026-03-27", "2026-03-29"), dates("2026-10-23", "2026-10-25"))
    rows =
      commuter_rows("A,N", counted, 800, is_zero: is_night) + commuter_rows("A,S", counted, 200)
    share = if counted[0].month == 3 { "5.9" } else { "6.0" }
    expect estimates_for(direction_header + rows)[0].ends_with("zeros: {share}% of traffic missing")
  })
}

// A dead counter that logs three stray vehicles a day.
fn stray_rows(name: Str, counted: [time.Date]) -> Text {
  rows_with(name, counted, (_, hour) => if hour is 8 | 12 | 16 { 1 } else { 0 })
}

// A day in June whose vehicles are spread as evenly as they can be.
fn even_rows(name: Str, day: Int, vehicles: Int) -> Text {
  rows_with(name, [time.Date { year: 2026, month: 6, day }], (_, hour) => (vehicles + hour) / 24)
}

test "a day is dead under both 50 vehicles and 5% of its site's busiest date" with scenarios {
  with_tool(() => {
    june = three_days()
    write_file(
      "edges.csv",
      direction_header
        + [
          commuter_rows("Fifty,", june[..1], 6000),
          even_rows("Fifty,", 2, 49),
          even_rows("Fifty,", 3, 50),
          even_rows("Five,", 1, 480),
          even_rows("Five,", 2, 24),
          even_rows("Five more,", 1, 481),
          even_rows("Five more,", 2, 24),
          commuter_rows("Part,", june[..1], 6000).lines()[11..].join("\n") + "\n",
          even_rows("Part,", 2, 24),
          even_rows("Sum,N", 1, 300),
          even_rows("Sum,N", 2, 300),
          even_rows("Sum,S", 1, 300),
          even_rows("Sum,S", 2, 24),
          commuter_rows("Years,", dates("2026-12-01", "2026-12-01"), 6000),
          rows_with("Years,", dates("2027-03-02", "2027-03-02"), (_, _) => 1),
        ].join(""),
    )
    expect rows_from("days edges.csv") == [
      "Fifty,2026-06-01,24,6000,usable",
      "Fifty,2026-06-02,,,dead counter",
      "Fifty,2026-06-03,24,50,usable",
      "Five,2026-06-01,24,480,usable",
      "Five,2026-06-02,24,24,usable",
      "Five more,2026-06-01,24,481,usable",
      "Five more,2026-06-02,,,dead counter",
      "Part,2026-06-01,,,hours missing",
      "Part,2026-06-02,,,dead counter",
      "Sum,2026-06-01,24,600,usable",
      "Sum,2026-06-02,,,dead counter",
      "Years,2026-12-01,24,6000,usable",
      "Years,2027-03-02,,,dead counter",
    ]
  })
}

test "no figure rests on a dead counter's strays" with scenarios {
  with_tool(() => {
    write_file(
      "permanent.csv",
      header
        + [
          commuter_rows("A", first_weeks().filter(date => date.month != 6), 6000),
          stray_rows("A", dates("2026-06-01", "2026-06-28")),
          commuter_rows("A", dates("2026-06-29", "2026-06-30"), 6000),
          commuter_rows("B", first_weeks(), 6000),
        ].join(""),
    )

    week = dates("2026-06-01", "2026-06-07")
    var rows = commuter_rows("Sound,", dates("2026-06-08", "2026-06-14"), 1000)
      + commuter_rows("Stuck,", week[..1], 6000)
      + rows_with("Stuck,", week[1..5], (_, _) => 1)
    for (name, working) in [("All week", 0), ("One side", 1), ("Weekend", 5)] {
      rows += commuter_rows("{name},N", week, 3000)
        + commuter_rows("{name},S", week[..working], 3000)
        + stray_rows("{name},S", week[working..])
    }

    write_file("short.csv", direction_header + rows)
    expect run_command("estimate permanent.csv short.csv --csv") == CommandResult {
      stdout: """
        site,year,days,left out,group,difference,aadt,low,high,note
        All week,2026,0,7,,,,,,under 3 usable days in 2026
        One side,2026,1,6,,,,,,under 3 usable days in 2026
        Sound,2026,7,0,commuter,0.0%,1000,,,no range: one counter in group
        Stuck,2026,1,4,,,,,,under 3 usable days in 2026
        Weekend,2026,5,2,commuter,0.0%,6000,,,no range: one counter in group

        """,
      stderr: "aadt: A is left out, as it has no usable Wednesday in June 2026\n",
    }
  })
}

test "with --same-days, a permanent counter's strays make no day factor" with scenarios {
  with_tool(() => {
    (early, outage) = (dates("2027-02-01", "2027-02-07"), dates("2027-02-08", "2027-02-28"))
    write_file(
      "permanent.csv",
      header + commuter_rows("A", first_weeks() + early, 6000) + stray_rows("A", outage),
    )
    write_file(
      "2027.csv",
      header + commuter_rows("Early", early, 1000) + commuter_rows("Late", outage[14..], 1000),
    )
    expect rows_from("estimate permanent.csv 2027.csv --same-days --counted 2027") == [
      "Early,2026,7,0,7,commuter,0.0%,1000,,,no range: one counter in group",
      "Late,2026,7,0,0,commuter,0.0%,,,,under 3 shared days",
    ]
  })
}

// A and B have the same hours, but from May to July A has under a third of its traffic.
fn write_roadworks() {
  works = first_weeks().filter(date => date.month is 5..=7)
  write_file(
    "works.csv",
    header
      + [
        commuter_rows("A", first_weeks().filter(date => not works.has(date)), 10_000),
        commuter_rows("A", works, 3000),
        commuter_rows("B", first_weeks(), 6000),
      ].join(""),
  )
}

test "a road gets no figure if it also fits a group that gives a very different one"
    with scenarios {
  with_tool(() => {
    write_roadworks()
    june = dates("2026-06-01", "2026-06-07")
    write_file(
      "short.csv",
      header
        + [
          commuter_rows("June", june, 1000),
          commuter_rows("October", dates("2026-10-01", "2026-10-07"), 1000),
          commuter_rows("Late June", dates("2026-06-15", "2026-06-21"), 1000),
          commuter_rows("Zeros", june, 1000, is_zero: is_night),
        ].join(""),
    )
    expect rows_from("estimate works.csv short.csv") == [
      "June,2026,7,0,commuter,0.0%,,,,also fits commuter 2",
      "Late June,2026,7,0,commuter,0.0%,,,,also fits commuter 2",
      "October,2026,7,0,commuter,0.0%,824,,,no range: one counter in group",
      "Zeros,2026,7,0,commuter,7.5%,,,,suspect zeros: 7.5% of traffic missing",
    ]
    expect rows_from("estimate works.csv short.csv --same-days") == [
      "June,2026,7,0,7,commuter,0.0%,,,,also fits commuter 2",
      "Late June,2026,7,0,0,commuter,0.0%,,,,under 3 shared days",
      "October,2026,7,0,7,commuter,0.0%,824,,,no range: one counter in group",
      "Zeros,2026,7,0,7,commuter,7.5%,,,,suspect zeros: 7.5% of traffic missing",
    ]
  })
}

test "an extra row spoils its day even if it's blank, but not in the hour that's skipped"
    with scenarios {
  with_tool(() => {
    (june, spring, autumn) =
      (three_days(), dates("2026-03-29", "2026-03-29"), dates("2026-10-25", "2026-10-25"))
    rows = commuter_rows("Lanes", june[..2], 3000)
      + commuter_rows("Lanes", june[..1], 3000)
      + rows_with("Lanes", june[1..2], (_, _) => 0).replace(",0\n", ",\n")
      + "Blank first,2026-06-01 08:00,\n"
      + commuter_rows("Blank first", june[..1], 1000)
      + commuter_rows("Back", autumn, 1000)
      + "Back,2026-10-25 01:00,\n"
      + commuter_rows("Forward", spring, 1000)
      + "Forward,2026-03-29 01:00,\n"
      + commuter_rows("One blank", june[..1], 1000).replace("08:00,90", "08:00,")
    write_file("twice.csv", header + rows)
    expect rows_from("days twice.csv") == [
      "Back,2026-10-25,,,more hours than the day has",
      "Blank first,2026-06-01,,,more hours than the day has",
      "Forward,2026-03-29,23,995,usable",
      "Lanes,2026-06-01,,,more hours than the day has",
      "Lanes,2026-06-02,,,more hours than the day has",
      "One blank,2026-06-01,,,hours missing",
    ]
  })
}

// Each of these directions has 1,000 vehicles a day.
fn rows_for_each(site: Str, directions: [Str], counted: [time.Date]) -> Text {
  directions.map(name => commuter_rows("{site},{name}", counted, 1000)).join("")
}

test "a day needs its own year's directions, and no fewer than an earlier year's" with scenarios {
  with_tool(() => {
    (eve, new_year) = (dates("2026-12-31", "2026-12-31"), dates("2027-01-01", "2027-01-01"))
    rows = rows_for_each("Renamed", ["N", "S"], eve)
      + rows_for_each("Renamed", ["North", "South"], new_year)
      + rows_for_each("Added", ["N", "S"], eve + new_year)
      + rows_for_each("Added", ["bus"], new_year)
      + rows_for_each("Stops", ["N"], eve + new_year)
      + rows_for_each("Stops", ["S"], eve)
      + rows_for_each("Fewer", ["N", "S"], eve)
      + rows_for_each("Fewer", ["North"], new_year)
      + rows_for_each("One year", ["N", "S"], three_days()[..1])
      + rows_for_each("One year", ["North", "South"], three_days()[1..2])
    write_file("years.csv", direction_header + rows)
    expect rows_from("days years.csv") == [
      "Added,2026-12-31,24,2000,usable",
      "Added,2027-01-01,24,3000,usable",
      "Fewer,2026-12-31,24,2000,usable",
      "Fewer,2027-01-01,,,hours missing",
      "One year,2026-06-01,,,hours missing",
      "One year,2026-06-02,,,hours missing",
      "Renamed,2026-12-31,24,2000,usable",
      "Renamed,2027-01-01,24,2000,usable",
      "Stops,2026-12-31,24,2000,usable",
      "Stops,2027-01-01,,,hours missing",
    ]
  })
}

test "a permanent counter keeps its year when its directions change in the next" with scenarios {
  with_tool(() => {
    later: List<Str> = each(["North", "South"], ["N", "S", "bus"], ["N"])
    rows = rows_for_each("P", ["N", "S"], first_weeks())
      + rows_for_each("P", later, dates("2027-01-01", "2027-01-03"))
    write_file("permanent.csv", direction_header + rows)
    expect rows_from("groups permanent.csv") == ["commuter,P,2026,84,2000"]
  })
}

test "a day that's given again as zeros excuses no other, whichever file is first" with scenarios {
  with_tool(() => {
    write_one_counter()
    week = dates("2026-06-01", "2026-06-07")
    write_file(
      "week.csv",
      header + commuter_rows("R", week, 400, is_zero: (date, hour) => date.day == 7 and hour == 8),
    )
    write_file("again.csv", header + rows_with("R", week[5..6], (_, _) => 0))
    expect rows_from("estimate permanent.csv {each("week.csv again.csv", "again.csv week.csv")}")
      == ["R,2026,5,2,commuter,0.0%,400,,,no range: one counter in group"]
  })
}
