// Without `--csv`, a table is printed in columns that line up.
import time
import server/scenarios { CommandResult, run_command, write_file }
import ../clock
import ../main { with_tool }
import ../samples { date, dates, header, rows_with }
import ./helpers { commuter_rows, full_weeks, is_night, per_thousand }

// The vehicles in each hour of a visitors' road, outside July and August.
const off_season: [Int; 24] = [
  4, 4, 4, 4, 4, 4, 8, 20, 40, 84, 160, 220, 220, 220, 220, 220, 200, 140, 100, 60, 32, 16, 8, 8,
]

// A commuter road whose weekend days have three fifths of a working day's traffic, and whose August
// is `august` percent as busy as the other months.
fn weekly_rows(name: Str, counted: [time.Date], working_day: Int, august: Int = 100) -> Text {
  rows_with(name, counted, (day, hour) => {
    daily = if clock.is_weekend(day) { working_day * 3 / 5 } else { working_day }
    per_thousand[hour] * daily * (if day.month == 8 { august } else { 100 }) / 100_000
  })
}

// Two commuter roads and one other.
fn write_counters(other_rows: Str) {
  commuters =
    weekly_rows("A470", full_weeks(), 5000) + weekly_rows("A483", full_weeks(), 10_000, august: 80)
  write_file("permanent.csv", header + commuters + other_rows)
}

fn visitor_rows() -> Text {
  rows_with("B4413", full_weeks(), (day, hour) => {
    off_season[hour] * if day.month is 7..=8 { 2 } else { 1 }
  })
}

test "factors has a row for each weekday and month, and a column for each group" with scenarios {
  with_tool(() => {
    write_counters(visitor_rows())
    expect run_command("factors permanent.csv") == CommandResult {
      stdout: """
        period     commuter  summer visitor
        Monday        1.129           1.000
        Tuesday       1.129           1.000
        Wednesday     1.129           1.000
        Thursday      1.129           1.000
        Friday        1.129           1.000
        Saturday      0.677           1.000
        Sunday        0.677           1.000
        January       1.008           0.855
        February      1.008           0.855
        March         1.008           0.855
        April         1.008           0.855
        May           1.008           0.855
        June          1.008           0.855
        July          1.008           1.710
        August        0.906           1.710
        September     1.008           0.855
        October       1.008           0.855
        November      1.008           0.855
        December      1.008           0.855

        """,
    }
  })
}

test "errors shows the weeks that went to another group, and they widen its range" with scenarios {
  with_tool(() => {
    write_counters(weekly_rows("A55", full_weeks(), 5000, august: 800))
    expect run_command("errors permanent.csv") == CommandResult {
      stdout: """
        group           counters  weeks  own group  other group  unmatched    low    high  note
        commuter               2     24         24            0          0  -5.9%  +59.8%
        summer visitor         1     12          0           12          0                 no range: one counter in group

        """,
    }
  })
}

test "estimate leaves blank what a road doesn't get, and says why" with scenarios {
  with_tool(() => {
    write_counters(visitor_rows())
    (may, august) = (dates("2026-05-11", "2026-05-13"), dates("2026-08-10", "2026-08-16"))
    mondays = ["2026-06-01", "2026-06-08", "2026-06-15"].map(day => date(day))
    rows = rows_with("Lôn Las", august, (_, hour) => off_season[hour])
      + weekly_rows("School", august, 10_000)
      + rows_with("Docks", may, (_, hour) => if hour < 6 { 100 } else { 10 })
      + commuter_rows("Two days", may[..2], 5000)
      + commuter_rows("Mondays", mondays, 5000)
      + commuter_rows("Nights", may, 800, is_zero: is_night)
    write_file("short.csv", header + rows)
    expect run_command("estimate permanent.csv short.csv") == CommandResult {
      stdout: """
        site      year  days  left out  group           difference  aadt   low  high  note
        Docks     2026     3         0  unmatched            72.9%                    resembles no group
        Lôn Las   2026     7         0  summer visitor        0.0%  1170              no range: one counter in group
        Mondays   2026     3         0  commuter              0.0%  4393              no range: too few trials
        Nights    2026     3         0  commuter              7.5%                    suspect zeros: 7.5% of traffic missing
        School    2026     7         0  commuter              0.0%  9771  9608  9937
        Two days  2026     2         0                                                under 3 usable days in 2026

        """,
    }
  })
}
