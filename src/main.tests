// These tests run the real main on a simulated machine.
import server/scenarios { CommandResult, run_command, write_file }
import ./samples { dates, header, rows_with }

fn with_tool(scene: fn()) { scenarios.run(main, autostart: false, scene) }

test "days lists what can be used, from several files" with scenarios {
  with_tool(() => {
    write_file("a.csv", header + rows_with("Lôn", dates("2026-03-28", "2026-03-29"), (_, _) => 10))
    write_file("b.csv", header + "Lôn,2026-03-27 23:00,4\n=B,2026-03-29 01:00,0\n")
    expect run_command("days a.csv b.csv") == CommandResult {
      stdout: """
        site  date        hours  vehicles  status
        =B    2026-03-29                   more hours than the day has
        Lôn   2026-03-27                   hours missing
        Lôn   2026-03-28     24       240  usable
        Lôn   2026-03-29     23       230  usable

        """,
    }

    expect run_command("days b.csv --csv").stdout == """
      site,date,hours,vehicles,status
      "'=B","2026-03-29","","","more hours than the day has"
      Lôn,2026-03-27,,,hours missing

      """
  })
}

test "bad input stops the run, and says where it is" with scenarios {
  with_tool(() => {
    write_file("bad.csv", header + "a,2026-03-27 23:15,4\n")
    expect run_command("days bad.csv") == CommandResult {
      exit_code: 1,
      stderr: "aadt: bad.csv: line 2: the start isn't on the hour\n",
    }

    expect run_command("days none.csv")
      == CommandResult { exit_code: 2, stderr: "aadt: none.csv: no such file or folder\n" }
    expect run_command("days").exit_code == 2
  })
}
