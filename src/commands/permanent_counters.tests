// What `groups`, `factors` and `errors` say of the permanent counters.
import server/scenarios { CommandResult, run_command, write_file }
import ../main { with_tool }
import ../roads { commuter }
import ../samples { dates, header, whole_year }
import ./helpers { write_three_counters }

test "groups and factors describe the permanent counters" with scenarios {
  with_tool(() => {
    write_three_counters()
    expect run_command("groups permanent.csv") == CommandResult {
      stdout: """
        group           site   year  days  aadt
        commuter        A470   2026   365  2081
        commuter        A483   2026   365  4092
        summer visitor  B4413  2026   365  2647

        """,
    }

    expect run_command("groups permanent.csv --tolerance 0.5").stdout.contains("commuter 2  ")
    factors = run_command("factors permanent.csv --csv").stdout.lines().map(line => "{line}")
    expect factors.size == 20
    expect factors[0] == "period,commuter,summer visitor"
    expect factors[7] == "Sunday,0.615,1.000"
    expect factors[15] == "August,0.906,1.843"
  })
}

test "a counter with a gap is reported and left out" with scenarios {
  with_tool(() => {
    part = commuter.rows("A5", dates("2026-01-01", "2026-11-30"))
    warning = "aadt: A5 is left out, as it has no usable Monday in December 2026\n"
    write_file("two.csv", header + part + commuter.rows("A470", whole_year()))
    expect run_command("groups two.csv --csv") == CommandResult {
      stdout: "group,site,year,days,aadt\ncommuter,A470,2026,365,2081\n",
      stderr: warning,
    }

    write_file("one.csv", header + part)
    expect run_command("groups one.csv") == CommandResult {
      exit_code: 1,
      stderr: warning + "aadt: one.csv: no permanent counter covers 2026\n",
    }

    expect run_command("groups one.csv --year 2025").stderr.ends_with("covers 2025\n")
    write_file("empty.csv", header)
    expect run_command("groups empty.csv")
      == CommandResult { exit_code: 1, stderr: "aadt: empty.csv: no day is usable\n" }
  })
}

test "errors shows how the pretended counts fared" with scenarios {
  with_tool(() => {
    write_three_counters()
    expect run_command("errors permanent.csv") == CommandResult {
      stdout: """
        group           counters  weeks  own group  other group  unmatched    low   high  note
        commuter               2    102        102            0          0  -1.8%  +1.8%
        summer visitor         1     51          0            0         51                no range: one counter in group

        """,
    }
  })
}
