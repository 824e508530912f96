import random
import ./samples { date, dates, is_near, site_with, whole_year }

// Twice as busy in August, and half as busy on Sundays.
fn hourly(day: Date) -> Int {
  100 * (if day.month == 8 { 2 } else { 1 }) / (if day.weekday() == 7 { 2 } else { 1 })
}

test "with no days missing, the annual average is the year's total over its days" {
  (year, size) = each((2026, 365), (2028, 366))
  var rng = random.new(7), total = 0
  site = site_with("a", dates("2025-12-25", "2029-01-05"), (day, _) => {
    count = hourly(day) + rng.below(50)
    if day.year == year { total += count }
    count
  })

  expect is_near(measure(site, year).annual_average, F64(total) / F64(size), 1e-6)
}

test "the factors give back the month's and the weekday's effects" {
  counter = measure(site_with("a", whole_year(), (day, _) => hourly(day)), 2026)
  months = counter.pattern.month_factors
  weekdays = counter.pattern.weekday_factors
  expect is_near(months[7] / months[0], 2.0, 1e-9) and is_near(months[4] / months[0], 1.0, 1e-9)
  expect is_near(weekdays[6], 3.5 / 6.5, 0.001) and is_near(weekdays[0], 7.0 / 6.5, 0.001)
  for day in whole_year() {
    vehicles = counter.pattern.factor(day) * counter.annual_average
    expect is_near(vehicles / F64(24 * hourly(day)), 1.0, 0.001)
  }
}

test "three weeks lost in August, as zeros or as blanks, don't move the average" {
  lost: Int? = each(some(0), none)
  whole = measure(site_with("a", whole_year(), (day, _) => hourly(day)), 2026)
  site = site_with("a", whole_year(), (day, _) => {
    if day.month == 8 and day.day <= 21 { lost } else { hourly(day) }
  })

  expect is_near(measure(site, 2026).annual_average, whole.annual_average, 1e-6)
}

test "a counter with no Sunday in August has no average" {
  site = site_with("a", whole_year(), (day, _) => {
    if day.month == 8 and day.weekday() == 7 { 0 } else { 50 }
  })

  expect measure(site, 2026) fails Gap { kind: 55 }
  expect kind_of(date("2026-08-02")) == 55
}

test "the fullest year is chosen, and the later of two" {
  expect fullest_year([site_with("a", dates("2026-12-29", "2027-01-02"), (_, _) => 5)]) == 2026
  expect fullest_year([site_with("a", dates("2026-12-30", "2027-01-02"), (_, _) => 5)]) == 2027
  expect fullest_year([]) is none
}

test "days that are left out don't make a year fuller" {
  site = site_with("a", dates("2026-12-30", "2027-01-09"), (day, _) => if day.day is 2..=9 {
    0
  } else {
    5
  })

  expect fullest_year([site]) == 2026
}
