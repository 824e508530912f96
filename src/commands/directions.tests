// However many directions a site has, it's one road, and a day needs all of them.
import time
import server/scenarios { CommandResult, run_command, write_file }
import ../main { with_tool }
import ../samples { dates, direction_header, first_weeks, header }
import ./helpers { commuter_rows, rows_from, three_days, write_one_counter }

const mixed = "the site has both rows with a direction and rows for the whole road"

// A road that's busy one way in the morning, and the other way at night.
fn tidal_rows(name: Str, counted: [time.Date], daily: Int) -> Text {
  commuter_rows("{name},N", counted, daily, percent: (80, 20))
    + commuter_rows("{name},S", counted, daily, percent: (20, 80))
}

// Each of these directions has 1,000 vehicles a day.
fn rows_for_each(site: Str, directions: [Str], counted: [time.Date]) -> Text {
  directions.map(name => commuter_rows("{site},{name}", counted, 1000)).join("")
}

fn write_short_directions() {
  write_file(
    "short.csv",
    direction_header
      + commuter_rows("Lanes,lane 1", three_days(), 5000, percent: (40, 40))
      + commuter_rows("Lanes,lane 2", three_days(), 5000, percent: (48, 12))
      + commuter_rows("Lanes,lane 3", three_days(), 5000, percent: (12, 48))
      + commuter_rows("One way,westbound", three_days(), 1000)
      + tidal_rows("Tidal", dates("2026-06-01", "2026-06-07"), 2000)
      + commuter_rows("Whole,", three_days(), 3000),
  )
}

fn write_north_and_south() {
  write_file(
    "north.csv",
    direction_header + commuter_rows("C2,N", three_days(), 4000, percent: (80, 20)),
  )
  var south = "Count,Start,Site, DIRECTION \n"
  for at, row in commuter_rows("C2", three_days(), 4000, percent: (20, 80)).lines() {
    south.add("{row.split(',').list().reversed().join(",")},{["S", " S "][at % 2]}\n")
  }

  write_file("south.csv", south)
}

test "days shows the sum of a site's directions" with scenarios {
  with_tool(() => {
    rows = tidal_rows("C1", three_days()[..1], 1000) + tidal_rows("C1", three_days()[1..2], 2000)
    write_file("two.csv", direction_header + rows)
    expect run_command("days two.csv --csv") == CommandResult {
      stdout: """
        site,date,hours,vehicles,status
        C1,2026-06-01,24,1000,usable
        C1,2026-06-02,24,2000,usable

        """,
    }
  })
}

test "however many directions a short count has, it's one road" with scenarios {
  with_tool(() => {
    write_one_counter()
    write_short_directions()
    expect run_command("estimate permanent.csv short.csv --csv") == CommandResult {
      stdout: """
        site,year,days,left out,group,difference,aadt,low,high,note
        Lanes,2026,3,0,commuter,0.0%,5000,,,no range: one counter in group
        One way,2026,3,0,commuter,0.0%,1000,,,no range: one counter in group
        Tidal,2026,7,0,commuter,0.0%,2000,,,no range: one counter in group
        Whole,2026,3,0,commuter,0.0%,3000,,,no range: one counter in group

        """,
    }
  })
}

test "a site's directions may come in different files" with scenarios {
  with_tool(() => {
    write_one_counter()
    write_north_and_south()
    expect rows_from("estimate permanent.csv north.csv south.csv")
      == ["C2,2026,3,0,commuter,0.0%,4000,,,no range: one counter in group"]
  })
}

test "a permanent site's directions are one counter, with --same-days too" with scenarios {
  with_tool(() => {
    write_file("both-ways.csv", direction_header + tidal_rows("P", first_weeks(), 1000))
    expect rows_from("groups both-ways.csv") == ["commuter,P,2026,84,1000"]

    // The short count P is of the whole road, though the permanent counter P has directions.
    write_short_directions()
    write_file("named.csv", header + commuter_rows("P", three_days(), 2000))
    expect run_command("estimate both-ways.csv short.csv named.csv --same-days --csv")
      == CommandResult {
        stdout: """
          site,year,days,left out,shared,group,difference,aadt,low,high,note
          Lanes,2026,3,0,3,commuter,0.0%,5000,,,no range: one counter in group
          One way,2026,3,0,3,commuter,0.0%,1000,,,no range: one counter in group
          P,2026,3,0,3,commuter,0.0%,2000,,,no range: one counter in group
          Tidal,2026,7,0,7,commuter,0.0%,2000,,,no range: one counter in group
          Whole,2026,3,0,3,commuter,0.0%,3000,,,no range: one counter in group

          """,
      }
  })
}

test "a file with two direction columns is refused" with scenarios {
  with_tool(() => {
    write_file("twice.csv", "site,direction,start,count,Direction\nC1,N,2026-06-01 00:00,8,N\n")
    expect run_command("days twice.csv") == CommandResult {
      exit_code: 1,
      stderr: "aadt: twice.csv: line 1: two columns are called direction\n",
    }
  })
}

test "a site can't have both directions and the whole road, in one file or several" with scenarios {
  with_tool(() => {
    write_file(
      "mixed.csv",
      direction_header
        + "C1,N,2026-06-01 00:00,8\nC1,S,2026-06-01 00:00,2\nC1,,2026-06-01 00:00,10\n",
    )
    expect run_command("days mixed.csv")
      == CommandResult { exit_code: 1, stderr: "aadt: mixed.csv: line 4: {mixed}\n" }

    write_one_counter()
    write_north_and_south()
    write_file("september.csv", header + "C2,2026-09-07 00:00,40\n")
    expect run_command("estimate permanent.csv north.csv south.csv september.csv")
      == CommandResult { exit_code: 1, stderr: "aadt: september.csv: line 2: {mixed}\n" }
  })
}

test "a day needs its own year's directions, and no fewer than an earlier year's" with scenarios {
  with_tool(() => {
    (eve, new_year) = (dates("2026-12-31", "2026-12-31"), dates("2027-01-01", "2027-01-01"))
    rows = rows_for_each("Renamed", ["N", "S"], eve)
      + rows_for_each("Renamed", ["North", "South"], new_year)
      + rows_for_each("Added", ["N", "S"], eve + new_year)
      + rows_for_each("Added", ["bus"], new_year)
      + rows_for_each("Stops", ["N"], eve + new_year)
      + rows_for_each("Stops", ["S"], eve)
      + rows_for_each("Fewer", ["N", "S"], eve)
      + rows_for_each("Fewer", ["North"], new_year)
      + rows_for_each("One year", ["N", "S"], three_days()[..1])
      + rows_for_each("One year", ["North", "South"], three_days()[1..2])
    write_file("years.csv", direction_header + rows)
    expect rows_from("days years.csv") == [
      "Added,2026-12-31,24,2000,usable",
      "Added,2027-01-01,24,3000,usable",
      "Fewer,2026-12-31,24,2000,usable",
      "Fewer,2027-01-01,,,hours missing",
      "One year,2026-06-01,,,hours missing",
      "One year,2026-06-02,,,hours missing",
      "Renamed,2026-12-31,24,2000,usable",
      "Renamed,2027-01-01,24,2000,usable",
      "Stops,2026-12-31,24,2000,usable",
      "Stops,2027-01-01,,,hours missing",
    ]
  })
}

test "a permanent counter keeps its year when its directions change in the next" with scenarios {
  with_tool(() => {
    later: List<Str> = each(["North", "South"], ["N", "S", "bus"], ["N"])
    rows = rows_for_each("P", ["N", "S"], first_weeks())
      + rows_for_each("P", later, dates("2027-01-01", "2027-01-03"))
    write_file("permanent.csv", direction_header + rows)
    expect rows_from("groups permanent.csv") == ["commuter,P,2026,84,2000"]
  })
}
