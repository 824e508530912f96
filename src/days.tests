import random
import ./samples { date, dates, header, rows_with, site_with }

// One day, from a logger that wrote a row with 10 vehicles for each of these hours.
fn logged(day: Str, hours: [Int]) -> Site {
  var all = Readings.new()
  all.add_csv(header + hours.map(hour => "a,{day} {hour.zero_pad(2)}:00,10\n").join(""))
  screen(all)[0]
}

fn Site.flaws(self) -> List<Flaw> { @left_out.map(day => day.flaw) }

const every_hour: List<Int> = List.filled_by(24, hour => hour)

test "a day with any hour missing is left out" {
  gap = each(0..24)
  site = site_with("a", dates("2026-05-04", "2026-05-06"), (day, hour) => {
    if day.day == 5 and hour == gap { none } else { 10 }
  })

  expect site.days.map(day => day.total()) == [240, 240]
  expect site.left_out == [LeftOut { date: date("2026-05-05"), flaw: :missing_hours }]
}

test "an hour given twice doesn't make up for one that's missing" {
  expect logged("2026-05-04", every_hour[1..] + [8]).flaws() == [:extra_hour]
}

test "the day when the clocks go forward needs 23 hours" {
  expect logged("2026-03-29", every_hour.filter(hour => hour != 1)).days[0].total() == 230
  expect logged("2026-03-29", every_hour).flaws() == [:extra_hour]
  expect logged("2026-03-29", every_hour[..23]).days.is_empty()
}

test "the day when the clocks go back needs 25 hours" {
  expect logged("2026-10-25", every_hour + [1]).days[0].total() == 250
  expect logged("2026-10-25", every_hour).flaws() == [:missing_hours]
  expect logged("2026-10-25", every_hour + [2]).days.is_empty()
}

test "the order of the rows makes no difference, and a site's days are its own" (seed: u64) {
  counted = dates("2026-03-27", "2026-03-31")

  // Only b is dead, and only on the 28th and the 30th.
  text = rows_with("a", counted, (_, hour) => 20 + hour)
    + rows_with("b", counted, (day, hour) => if day.day % 2 == 0 and hour == 9 { 0 } else { 30 })
  var rows = text.lines(), rng = random.new(seed), all = Readings.new()
  rng.shuffle(edit rows)
  all.add_csv(header + rows.join("\n"))
  sites = screen(all)
  expect sites[0] == site_with("a", counted, (_, hour) => 20 + hour)
  expect sites[1].days.map(day => (Int(day.date.day), day.total()))
    == [(27, 720), (29, 690), (31, 720)]
  expect sites[1].left_out.map(day => Int(day.date.day)) == [28, 30]
}
