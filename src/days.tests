import random
import ./samples { date, dates, direction_header, header, parse, rows_with, site_with }

// One day, from a logger that wrote a row with 10 vehicles for each of these hours.
fn logged(day: Str, hours: [Int]) -> Site {
  screen(parse(header + hours.map(hour => "a,{day} {hour.zero_pad(2)}:00,10\n").join("")))[0]
}

fn Site.flaws(self) -> List<Flaw> { @left_out.map(day => day.flaw) }

const every_hour: List<Int> = List.filled_by(24, hour => hour)

test "a day with any hour missing is left out" {
  gap = each(0..24)
  site = site_with("a", dates("2026-05-04", "2026-05-06"), (day, hour) => {
    if day.day == 5 and hour == gap { none } else { 10 }
  })

  expect site.days.map(day => day.total()) == [240, 240]
  expect site.left_out == [LeftOut { date: date("2026-05-05"), flaw: :missing_hours }]
}

test "an hour given twice doesn't make up for one that's missing" {
  expect logged("2026-05-04", every_hour[1..] + [8]).flaws() == [:extra_hour]
}

test "the day when the clocks go forward needs 23 hours" {
  expect logged("2026-03-29", every_hour.filter(hour => hour != 1)).days[0].total() == 230
  expect logged("2026-03-29", every_hour).flaws() == [:extra_hour]
  expect logged("2026-03-29", every_hour[..23]).days.is_empty()
}

test "the day when the clocks go back needs 25 hours" {
  expect logged("2026-10-25", every_hour + [1]).days[0].total() == 250
  expect logged("2026-10-25", every_hour).flaws() == [:missing_hours]
  expect logged("2026-10-25", every_hour + [2]).days.is_empty()
}

test "the order of the rows makes no difference, and a site's days are its own" (seed: u64) {
  counted = dates("2026-03-27", "2026-03-31")

  // Only b is dead, and only on the 28th and the 30th.
  text = rows_with("a", counted, (_, hour) => 20 + hour)
    + rows_with("b", counted, (day, hour) => if day.day % 2 == 0 and hour == 9 { 0 } else { 30 })
  var rows = text.lines(), rng = random.new(seed)
  rng.shuffle(edit rows)
  sites = screen(parse(header + rows.join("\n")))
  expect sites[0] == site_with("a", counted, (_, hour) => 20 + hour)
  expect sites[1].days.map(day => (Int(day.date.day), day.total()))
    == [(27, 720), (29, 690), (31, 720)]
  expect sites[1].left_out.map(day => Int(day.date.day)) == [28, 30]
}

// One to three weeks of a quiet road, with outages of up to four days in which a stray vehicle is
// sometimes logged.
fn faulty_counts(edit rng: random.Rng) -> List<Int> {
  peak = [6, 15, 40][rng.below(3)]
  var counts = List<Int>()
  for at in 0..24 * (7 + rng.below(15)) {
    counts.push(if 7 <= at % 24 <= 20 { peak + rng.below(peak) } else { rng.below(4) })
  }

  for _ in 0..counts.size / 30 {
    from = rng.below(counts.size)
    size = 1 + rng.below(if rng.chance(0.3) { 96 } else { 4 })
    for edit count in counts[from..min(from + size, counts.size)] {
      count = if rng.chance(0.1) { 1 } else { 0 }
    }
  }

  counts
}

// `counts` has each hour from the start of the month.
fn used_dates(counted: [Date], counts: [Int]) -> List<Date> {
  site = site_with("a", counted, (day, hour) => counts[(day.day - 1) * 24 + hour])
  site.days.map(day => day.date)
}

// If a day passed only thanks to the dead ones, then their zeros counted as an empty road.
test "every day that's used would still be used with the dead days deleted" (seed: u64) {
  var rng = random.new(seed)
  counts = faulty_counts(edit rng)
  counted = dates("2026-05-01", "2026-05-31")[..counts.size / 24]
  used = used_dates(counted, counts)
  if not used.is_empty() { expect used_dates(used, counts) == used }
}

fn with_directions(rows: Str) -> Site {
  [site] = screen(parse(direction_header + rows)) else panic("the rows are all one site's")
  site
}

test "a day needs exactly one count for each hour in every direction" {
  (faulty, sound) = each(("N", "S"), ("S", "N"))
  row = "a,{faulty},2026-05-05 08:00,10\n"
  (instead, flaw): (Text, Flaw) = each(
    ("", :missing_hours),
    ("a,{faulty},2026-05-05 08:00,\n", :missing_hours),
    (row + row, :extra_hour),
    ("a,{sound},2026-05-05 08:00,10\n", :extra_hour),
  )
  counted = dates("2026-05-04", "2026-05-06")
  rows = rows_with("a,N", counted, (_, _) => 10) + rows_with("a,S", counted, (_, _) => 10)
  site = with_directions(rows.replace(row, instead))
  expect site.days.map(day => day.total()) == [480, 480]
  expect site.left_out == [LeftOut { date: date("2026-05-05"), flaw }]
}

test "a day that a direction has no rows for isn't taken for the whole road" {
  site = with_directions(
    rows_with("a,N", dates("2026-05-04", "2026-05-05"), (_, _) => 10)
      + rows_with("a,S", dates("2026-05-05", "2026-05-06"), (_, _) => 5)
  )
  expect site.days.map(day => (Int(day.date.day), day.total())) == [(5, 360)]
  expect site.flaws() == [:missing_hours, :missing_hours]
}

// The days that are left out in the week from Monday 4 May, all of which have to be dead.
fn dead_days(north: fn(Date, Int) -> Int, south: fn(Date, Int) -> Int) -> List<Int> {
  week = dates("2026-05-04", "2026-05-10")
  site = with_directions(rows_with("a,N", week, north) + rows_with("a,S", week, south))
  expect site.flaws().all(flaw => flaw == :dead_counter)
  site.left_out.map(day => Int(day.date.day))
}

test "traffic in one direction doesn't hide a dead counter in the other" {
  expect dead_days((_, _) => 50, (on, _) => if on.day >= 9 { 0 } else { 50 }) == [9, 10]
  expect dead_days((on, hour) => if on.day == 6 and hour == 3 { 0 } else { 10 }, (_, _) => 50)
    == [6]
  expect dead_days((_, _) => 50, (_, _) => 0) == [4, 5, 6, 7, 8, 9, 10]
}

test "a quiet direction may be empty all night on a busy road" {
  expect dead_days((_, _) => 500, (_, hour) => if 7 <= hour <= 20 { 4 } else { 0 }).is_empty()
}

fn six_but_for_a_gap(on: Date, hour: Int) -> Int {
  if on.day == 8 and hour == 3 { 0 } else { 6 }
}

test "zeros in both directions are dead if ten vehicles were expected between them" {
  expect dead_days(six_but_for_a_gap, (_, _) => 6).is_empty()
  expect dead_days(six_but_for_a_gap, six_but_for_a_gap) == [8]
}

test "a dead direction's days don't lower what's expected of the whole road" {
  found = dead_days(six_but_for_a_gap, (on, hour) => {
    if on.day <= 6 { 0 } else { six_but_for_a_gap(on, hour) }
  })

  expect found == [4, 5, 6, 8]
}

// This goes by which counters were working, and not by the rule.
test "a busy road keeps just the days that its counters worked, whatever strays they log" (
  seed: u64,
) {
  var rng = random.new(seed), rows = ""
  counted = dates("2026-12-07", "2027-01-17")[..2 + rng.below(41)]

  // The outage is at the start or the end, and spares at least one day.
  split = 1 + rng.below(counted.size - 1)
  (working, outage) = if rng.chance(0.5) {
    (counted[..split], counted[split..])
  } else {
    (counted[split..], counted[..split])
  }

  names: List<Text> = if rng.chance(0.5) { ["a,"] } else { ["a,N", "a,S"] }
  (faulty, chance) = (rng.below(names.size), rng.float())
  for at, name in names {
    rows += rows_with(name, counted, (day, _) => {
      if at != faulty or working.has(day) { return 42 + rng.below(200) }
      if rng.chance(chance) { 1 + rng.below(2) } else { 0 }
    })
  }

  expect with_directions(rows).days.map(day => day.date) == working
}

// This just counts the rows for each hour of the clock.
test "a day's status follows from its rows, whichever are blank and in any order" (seed: u64) {
  var rng = random.new(seed)
  for _ in 0..60 {
    (day, ones) = [("2026-05-04", 1), ("2026-03-29", 0), ("2026-10-25", 2)][rng.below(3)]
    var rows = List<Text>(), has_extra = false, has_gap = false
    for hour in 0..24 {
      wanted = if hour == 1 { ones } else { 1 }
      is_odd = rng.chance(if hour == 1 { 0.6 } else { 0.02 })
      (counted, blank) = if is_odd { (rng.below(3), rng.below(3)) } else { (wanted, 0) }
      start = "a,{day} {hour.zero_pad(2)}:00,"
      rows += List.filled(counted, start + "10") + List.filled(blank, start)
      if counted + (if wanted == 0 { 0 } else { blank }) > wanted { has_extra = true }
      if counted < wanted { has_gap = true }
    }

    rng.shuffle(edit rows)
    expected: List<Flaw> = if has_extra {
      [:extra_hour]
    } else if has_gap {
      [:missing_hours]
    } else {
      []
    }

    expect screen(parse(header + rows.join("\n")))[0].flaws() == expected
  }
}

test "a day is the sum of its own year's directions, unless the year has lost one" (seed: u64) {
  var rng = random.new(seed)
  for _ in 0..10 {
    var rows = List<Text>(), expected = List<(Date, Int)>(), most = 0
    for year in [2024, 2025, 2026, 2027, 2030] {
      // Each direction has its own hourly count, and has rows on some of the year's two days.
      logged = [date("{year}-01-01"), date("{year}-12-31")].map(day => {
        (day, [10, 20, 40].filter(_ => rng.chance(0.6)))
      })

      in_year = Set.of(logged.flat_map(((_, lanes)) => lanes))
      for (day, lanes) in logged {
        rows += lanes.map(lane => rows_with("a,{lane}", [day], (_, _) => lane))
        if not lanes.is_empty() and lanes.size == in_year.size and in_year.size >= most {
          expected.push((day, 24 * lanes.sum()))
        }
      }

      most = max(most, in_year.size)
    }

    if rows.is_empty() { continue }
    rng.shuffle(edit rows)
    site = with_directions(rows.join(""))
    expect site.days.map(day => (day.date, day.total())) == expected
    expect site.flaws().all(flaw => flaw == :missing_hours)
  }
}
