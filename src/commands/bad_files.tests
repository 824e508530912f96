// A file that can't be used stops the run.
import server/scenarios { CommandResult, run_command, write_file }
import ../main { with_tool }
import ../samples { dates, header }
import ./helpers { per_thousand, write_one_counter }

const labelled_by_end = "the start is 24:00, but each time must be when the hour begins"

test "bad input stops the run, and says where it is" with scenarios {
  with_tool(() => {
    write_file("bad.csv", header + "a,2026-03-27 23:15,4\n")
    expect run_command("days bad.csv") == CommandResult {
      exit_code: 1,
      stderr: "aadt: bad.csv: line 2: the start isn't on the hour\n",
    }

    expect run_command("days none.csv")
      == CommandResult { exit_code: 2, stderr: "aadt: none.csv: no such file or folder\n" }
    expect run_command("days").exit_code == 2
  })
}

test "a file that labels hours by their end is refused, by every command" with scenarios {
  with_tool(() => {
    write_one_counter()
    var rows = ""
    for day in dates("2026-05-12", "2026-05-15") {
      for hour, vehicles in per_thousand {
        rows.add("Ends,{day} {(hour + 1).zero_pad(2)}:00,{vehicles * 800 / 1000}\n")
      }
    }

    write_file("ends.csv", header + rows)
    for arguments in [
      "estimate permanent.csv ends.csv",
      "estimate ends.csv permanent.csv",
      "groups ends.csv",
      "factors ends.csv",
      "errors ends.csv",
      "days permanent.csv ends.csv",
    ] {
      expect run_command(arguments)
        == CommandResult { exit_code: 1, stderr: "aadt: ends.csv: line 25: {labelled_by_end}\n" }
    }
  })
}

test "24:00 is refused even with seconds, an offset and a blank count" with scenarios {
  with_tool(() => {
    write_file("gmt.csv", header + "A,2026-07-01T23:00:00Z,12\nA,2026-07-01T24:00:00Z,\n")
    expect run_command("days gmt.csv")
      == CommandResult { exit_code: 1, stderr: "aadt: gmt.csv: line 3: {labelled_by_end}\n" }
  })
}

test "a row may have 1,000,000 vehicles, and no more" with scenarios {
  with_tool(() => {
    write_file("bad.csv", header + "A,2026-06-01 07:00,1000000\nA,2026-06-01 08:00,1000001\n")
    problem = "the count isn't blank or a whole number from 0 to 1,000,000"
    expect run_command("days bad.csv")
      == CommandResult { exit_code: 1, stderr: "aadt: bad.csv: line 3: {problem}\n" }
  })
}
