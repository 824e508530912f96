import time { Date }
import ./day_log { day_from }
import ./samples { date, direction_header, parse }

test "columns are found by name, and rows may come in any order" {
  readings = parse(
    "\u{feff}Count, Site ,note,START\r\n7,\"Pont, Llŷn\",x,2026-05-04 09:00\r\n,,,\r\n"
      + " 5 ,b,,2026-05-04 08:00\r\n6,\"Pont, Llŷn \",,2026-05-04 08:00\r\n"
  )
  expect readings.sites.keys() == ["Pont, Llŷn", "b"]
  day = readings.sites["Pont, Llŷn"][whole_road][date("2026-05-04")]
  expect day.slots[7].count() is none and day.slots[8].count() == 6 and day.slots[9].count() == 7
}

test "two other columns may have the same name" {
  readings = parse("site,start,flag,count,{each("flag", "Flag")}\na,2026-05-04 08:00,ok,7,ok\n")
  expect readings.sites["a"][whole_road][date("2026-05-04")].slots[8].count() == 7
}

test "a bad row is refused with its line" {
  row = each(
    "a,2026-05-04 08:00,-1",
    "a,2026-05-04 08:00,1.5",
    "a,2026-05-04 08:00,1000001",
    "a,2026-05-04 08:00,99999999999999999999999",
    "a,2026-05-04 08:30,1",
    "a,Monday,1",
    ",2026-05-04 08:00,1",
    "a,2026-05-04 08:00",
  )
  expect parse("site,start,count\na,2026-05-04 07:00,1000000\n{row}") fails BadLine { line: 3, .. }
  expect parse(each("", "site,count\n")) fails BadLine { line: 1, .. }
}

test "any date and hour is stored or refused" (day: Date, hour: time.Hour, is_utc: Bool) {
  suffix = if is_utc { "Z" } else { "" }
  readings = parse("site,start,count\na,{day}T{hour.zero_pad(2)}:00{suffix},1") catch _ {
    expect day.year < 1848 or day.year == 9999
    return
  }

  expect readings.sites["a"][whole_road].size == 1
}

// Ways to write an hour on 24 January 2024, when Wales was on GMT.
fn spellings(hour: Str) -> List<Text> {
  var all: List<Text> = ["24/01/2024 {hour}:00", "24/1/2024 \u{a0}{hour}:00", "24/01/2024{hour}:00"]
  for offset in ["", "Z", "+00:00", "+0000", "+00", "Z[Europe/London]"] {
    for day in ["2024-01-24T", "2024-01-24t", "2024-01-24 ", "2024-W04-3T", "2024-024T"] {
      for rest in ["", ":00", ":00:00", ":00:00.000"] { all.push("{day}{hour}{rest}{offset}") }
    }

    for day in ["20240124T", "2024W043T", "2024024T"] {
      for rest in ["", "00", "0000"] { all.push("{day}{hour}{rest}{offset}") }
    }
  }

  all
}

fn problem_with(start: Str, count: Str) -> Text {
  _ = parse("site,start,count\na,{start},{count}") catch e { return e.problem }
  ""
}

const labelled_by_end = "the start is 24:00, but each time must be when the hour begins"

test "however a start is written, it's filed under the day and hour that it names, or refused" {
  for hour in 0..24 {
    for start in spellings(hour.zero_pad(2)) {
      expect day_from("2024-01-24", "a,{start},7").slots[hour].count() == 7
    }
  }

  for start in spellings("24") {
    for count in ["7", ""] {
      expect (start, problem_with(start, count)) == (start, labelled_by_end)
    }
  }
}

test "24:00 is named even if the start has something else wrong" {
  start = each(
    "15/05/2026 24:00:00",
    "15/05/2026 24:00Z",
    "15/05/2026 24:00:00 +01:00",
    "2026-05-15T24:00+05:30",
    "9998-12-31 24:00",
  )
  expect problem_with(start, "7") == labelled_by_end
}

test "a 24 that isn't the hour isn't taken for 24:00" {
  expect problem_with(each("2024-01-24", "20240124", "2026-05-15T01:24+00:24"), "7") == ""
  expect problem_with(each("2026-05-15 08:24:00", "2026-05-15 00:00:24"), "7")
    == Problem.not_on_the_hour.message
  expect problem_with(each("Sun 24/05/2026 08:00", "2026-05-15T08:00+24:00"), "7")
    == Problem.bad_time.message
}

// Only three bytes of its heading are used, so it may repeat another, but never one that's read.
data OtherColumn { position: u8, heading: Text, cell: Text }

test "other columns make no difference, whatever and wherever they are" (
  others: List<OtherColumn>,
) {
  var headings: List<Text> = ["site", "start", "count"]
  var cells: List<Text> = ["a", "2026-05-04 08:00", "7"]
  for other in others {
    at = Int(other.position) % (headings.size + 1)
    headings.insert(at, other.heading.first_bytes(3))
    cells.insert(at, other.cell)
  }

  var writer = csv.Writer.for_programs(',')
  writer.write_row(headings)
  writer.write_row(cells)
  expect parse(writer.take_text()) == parse("site,start,count\na,2026-05-04 08:00,7")
}

test "a column that's read can't be given twice, and a row can't have an extra cell" {
  twice = each("site", "Start", " count")
  expect parse("site,start,count,{twice}\n") fails BadLine { line: 1, .. }
  expect parse("site,start,count\na,2026-05-04 08:00,1,234") fails BadLine { line: 2, .. }
}

test "a direction is trimmed and compared as a site is, and a blank one is the whole road" {
  readings = parse(
    "site,start,count, Direction \na,2026-05-04 08:00,1,N\na,2026-05-04 09:00,1,\u{a0}N \n"
      + "a,2026-05-04 08:00,1,n\nb,2026-05-04 08:00,1,\u{a0}\n,,,N\n"
  )
  expect readings.sites.keys() == ["a", "b"]
  expect readings.sites["a"].keys() == ["N", "n"]
  expect readings.sites["b"].keys() == [whole_road]
}

test "the first row that mixes a direction with the whole road is bad, even with no count" {
  (first, later) = each(("N", ""), ("", "N"))
  rows = "a,{first},2026-05-04 08:00,{each("7", "")}\nb,{later},2026-05-04 08:00,7\n"
    + "a,{later},2027-09-07 09:00,{each("7", "")}\n".repeat(2)
  expect parse(direction_header + rows) fails BadLine { line: 4, .. }
}
