// A day is used only if it has exactly one count for each of its hours.
import time
import server/scenarios { CommandResult, run_command, write_file }
import ../clock
import ../main { with_tool }
import ../samples { date, dates, header, rows_with }
import ./helpers { commuter_rows, per_thousand, rows_from, three_days, write_one_counter }

// A commuter road's day, from a logger that writes the start of each hour as `start(slot, hour)`.
fn logged_rows(name: Str, day: Str, start: fn(Int, Int) -> Text) -> Text {
  var rows = ""
  for slot, hour in clock.clock_hours(date(day)) {
    rows.add("{name},{start(slot, hour)},{per_thousand[hour]}\n")
  }

  rows
}

fn gmt_rows(day: Str, midnight: Str) -> Text {
  first = time.parse(midnight) else panic("a test's time is valid")
  logged_rows("GMT", day, (slot, _) => "{time.format(first + 1h * slot)[..16]}Z")
}

fn british_rows(name: Str, day: Str, written: Str) -> Text {
  logged_rows(name, day, (_, hour) => "{written} {hour.zero_pad(2)}:00")
}

test "days lists what can be used, from several files" with scenarios {
  with_tool(() => {
    write_file("a.csv", header + rows_with("Lôn", dates("2026-03-28", "2026-03-29"), (_, _) => 10))
    write_file("b.csv", header + "Lôn,2026-03-27 23:00,4\n=B,2026-03-29 01:00,0\n")
    expect run_command("days a.csv b.csv") == CommandResult {
      stdout: """
        site  date        hours  vehicles  status
        =B    2026-03-29                   more hours than the day has
        Lôn   2026-03-27                   hours missing
        Lôn   2026-03-28     24       240  usable
        Lôn   2026-03-29     23       230  usable

        """,
    }

    expect run_command("days b.csv --csv").stdout == """
      site,date,hours,vehicles,status
      "'=B","2026-03-29","","","more hours than the day has"
      Lôn,2026-03-27,,,hours missing

      """
  })
}

test "a day has its true hours, whether they're in GMT or have British dates" with scenarios {
  with_tool(() => {
    gmt = gmt_rows("2026-10-24", "2026-10-23T23:00:00Z")
      + gmt_rows("2026-10-25", "2026-10-24T23:00:00Z")
      + gmt_rows("2026-03-29", "2026-03-29T00:00:00Z")
    one = "One 01:00,25/10/2026 01:00,5\n"
    british = british_rows("British", "2026-10-25", "25/10/2026")
      + british_rows("British", "2026-12-11", "11/12/2026")
      + british_rows("One 01:00", "2026-10-25", "25/10/2026").replace(one + one, one)
    write_file("gmt.csv", header + gmt)
    write_file("british.csv", header + british)
    expect run_command("days gmt.csv british.csv") == CommandResult {
      stdout: """
        site       date        hours  vehicles  status
        British    2026-10-25     25      1005  usable
        British    2026-12-11     24      1000  usable
        GMT        2026-03-29     23       995  usable
        GMT        2026-10-24     24      1000  usable
        GMT        2026-10-25     25      1005  usable
        One 01:00  2026-10-25                   hours missing

        """,
    }
  })
}

test "an extra row spoils its day even if it's blank, but not in the hour that's skipped"
    with scenarios {
  with_tool(() => {
    (june, spring, autumn) =
      (three_days(), dates("2026-03-29", "2026-03-29"), dates("2026-10-25", "2026-10-25"))
    rows = commuter_rows("Lanes", june[..2], 3000)
      + commuter_rows("Lanes", june[..1], 3000)
      + rows_with("Lanes", june[1..2], (_, _) => 0).replace(",0\n", ",\n")
      + "Blank first,2026-06-01 08:00,\n"
      + commuter_rows("Blank first", june[..1], 1000)
      + commuter_rows("Back", autumn, 1000)
      + "Back,2026-10-25 01:00,\n"
      + commuter_rows("Forward", spring, 1000)
      + "Forward,2026-03-29 01:00,\n"
      + commuter_rows("One blank", june[..1], 1000).replace("08:00,90", "08:00,")
    write_file("twice.csv", header + rows)
    expect rows_from("days twice.csv") == [
      "Back,2026-10-25,,,more hours than the day has",
      "Blank first,2026-06-01,,,more hours than the day has",
      "Forward,2026-03-29,23,995,usable",
      "Lanes,2026-06-01,,,more hours than the day has",
      "Lanes,2026-06-02,,,more hours than the day has",
      "One blank,2026-06-01,,,hours missing",
    ]
  })
}

test "a day that's given again as zeros excuses no other, whichever file is first" with scenarios {
  with_tool(() => {
    write_one_counter()
    week = dates("2026-06-01", "2026-06-07")
    write_file(
      "week.csv",
      header + commuter_rows("R", week, 400, is_zero: (day, hour) => day.day == 7 and hour == 8),
    )
    write_file("again.csv", header + rows_with("R", week[5..6], (_, _) => 0))
    expect rows_from("estimate permanent.csv {each("week.csv again.csv", "again.csv week.csv")}")
      == ["R,2026,5,2,commuter,0.0%,400,,,no range: one counter in group"]
  })
}
