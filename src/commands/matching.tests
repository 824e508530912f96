// A short count is scaled by the group that it's most like, within the tolerance.
import server/scenarios { CommandResult, run_command, write_file }
import ../main { with_tool }
import ../roads { Road, commuter, visitor }
import ../samples { dates, header, rows_with, whole_year }
import ./helpers { rows_from, tilted_count, write_three_counters }

test "estimate gives a figure only to a count that matches a group" with scenarios {
  with_tool(() => {
    write_three_counters()
    week = dates("2026-08-03", "2026-08-09")
    write_file(
      "short.csv",
      header
        + visitor.rows("Beach", week)
        + rows_with("Dead", week, (_, _) => 0)
        + Road { use: :night_freight }.rows("Docks", week)
        + commuter.rows("School", dates("2026-12-29", "2027-01-04")),
    )
    expect run_command("estimate permanent.csv short.csv --csv") == CommandResult {
      stdout: """
        site,year,days,left out,group,difference,aadt,low,high,note
        Beach,2026,7,0,summer visitor,0.0%,2647,,,no range: one counter in group
        Dead,2026,0,7,,,,,,under 3 usable days in 2026
        Docks,2026,7,0,unmatched,77.6%,,,,resembles no group
        School,2026,3,4,commuter,0.0%,2063,2029,2099,

        """,
    }

    later = run_command("estimate permanent.csv short.csv --csv --counted 2027").stdout
    expect later.contains("Beach,2027,0,7,,,,,,under 3 usable days in 2027\n")
    expect later.contains("School,2027,4,3,commuter,0.0%,2063,")
  })
}

test "a short count matches up to the tolerance, which is 12% unless it's given" with scenarios {
  with_tool(() => {
    week = dates("2026-05-04", "2026-05-10")
    write_file("even.csv", header + rows_with("P", whole_year(), (_, _) => 1000))
    write_file("a.csv", header + rows_with("A", week, (_, hour) => tilted_count(120, hour)))
    write_file("b.csv", header + rows_with("B", week, (_, hour) => tilted_count(121, hour)))
    matched = ["A,2026,7,0,general,12.0%", "B,2026,7,0,general,12.1%"].map(
      start => "{start},24000,,,no range: one counter in group"
    )
    unmatched = ["A,2026,7,0,unmatched,12.0%", "B,2026,7,0,unmatched,12.1%"].map(
      start => "{start},,,,resembles no group"
    )
    expect rows_from("estimate even.csv a.csv b.csv") == [matched[0], unmatched[1]]
    expect rows_from("estimate even.csv a.csv b.csv --tolerance 12.1") == matched
    expect rows_from("estimate even.csv a.csv b.csv --tolerance 11.9") == unmatched
    expect run_command("estimate even.csv a.csv --tolerance {each("-1", "100.1")}").exit_code == 2
  })
}

test "the tolerance also decides the groups and the trials" with scenarios {
  with_tool(() => {
    write_three_counters()
    write_file("short.csv", header + commuter.rows("School", dates("2026-05-04", "2026-05-10")))
    expect rows_from("estimate permanent.csv short.csv --tolerance 0.5")
      == ["School,2026,7,0,commuter,0.0%,2081,,,no range: one counter in group"]
    expect rows_from("factors permanent.csv --tolerance 0.5")[14] == "August,1.000,0.813,1.843"

    // Now all three are one group, and no trial is unmatched. The visitors' road widens the range.
    expect run_command("errors permanent.csv --tolerance 100").stdout.lines()[1]
      == "commuter         3    153        153            0          0  -5.5%  +18.8%"
    expect rows_from("estimate permanent.csv short.csv --tolerance 100")
      == ["School,2026,7,0,commuter,14.8%,2124,2007,2524,"]
  })
}
