// These tests run the real main on a simulated machine. Those for each rule are in commands/.
import server/scenarios { run_command, start_command, write_file }
import ./commands/helpers { write_one_counter }
import ./samples { header }

pub fn with_tool(scene: fn()) { scenarios.run(main, autostart: false, scene) }

test "groups and days refuse --same-days" with scenarios {
  with_tool(() => {
    write_one_counter()
    ran = run_command("{each("groups", "days")} permanent.csv --same-days --csv")
    expect ran.exit_code == 2 and ran.stdout == ""
    expect ran.stderr.contains("unknown option") and ran.stderr.contains("--same-days")
  })
}

test "a reader that goes away ends the command with 141" with scenarios {
  with_tool(() => {
    write_file("empty.csv", header)
    process = start_command("days empty.csv")
    process.close_output()
    expect process.wait_for_exit(1m) == 141
  })
}
