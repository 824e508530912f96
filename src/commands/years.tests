// `--year` and `--counted` choose the years of the factors and of the short counts.
import server/scenarios { write_file }
import ../main { with_tool }
import ../samples { dates, header, rows_with }
import ./helpers { rows_from }

test "--year chooses the factors, and the short counts' year unless --counted does" with scenarios {
  with_tool(() => {
    // August was twice as busy in 2028, which is the fuller year because it's a leap year.
    write_file(
      "permanent.csv",
      header + rows_with("P", dates("2027-01-01", "2028-12-31"), (date, _) => {
        if (Int(date.year), Int(date.month)) == (2028, 8) { 200 } else { 100 }
      }),
    )
    counted = dates("2027-08-02", "2027-08-04") + dates("2028-08-07", "2028-08-10")
    write_file("short.csv", header + rows_with("A", counted, (_, _) => 50))
    for (options, start) in [
      ("", "A,2028,4,3,summer visitor,0.0%,651,"),
      (" --year 2027", "A,2027,3,4,general,0.0%,1200,"),
      (" --counted 2027", "A,2027,3,4,summer visitor,0.0%,651,"),
      (" --year 2027 --counted 2028", "A,2028,4,3,general,0.0%,1200,"),
    ] {
      expect rows_from("estimate permanent.csv short.csv{options}")
        == ["{start},,no range: one counter in group"]
    }
  })
}
