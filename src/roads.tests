// Made-up kinds of road, with no chance in them, so that their true averages are known.
import time { Date }
import ./clock
import ./counters { Counter }
import ./days { Site }
import ./samples { rows_with, site_with, whole_year }

pub type Use = commuter | visitor | night_freight

// August is `august` percent as busy as the other months.
pub data Road { use: Use, size: Int = 10, august: Int = 100 }

table hourly(use: Use, is_weekend: Bool, hour: Int) -> Int {
  :commuter      | false | 7..=8 or 16..=17 => 30
  :commuter      | false | 6..=19           => 10
  :commuter      | true  | 9..=18           => 10
  :visitor       | _     | 10..=16          => 30
  :night_freight | _     | 0..=5            => 30
  _              | _     | _                => 2
}

pub fn Road.count(self, date: Date, hour: Int) -> Int {
  season = if date.month == 8 { @august } else { 100 }
  hourly(@use, clock.is_weekend(date), hour) * @size * season / 100
}

pub fn Road.counted(self, name: Str, dates: [Date]) -> Site {
  site_with(name, dates, (date, hour) => @count(date, hour))
}

pub fn Road.rows(self, name: Str, counted: [Date]) -> Text {
  rows_with(name, counted, (date, hour) => @count(date, hour))
}

pub fn Road.counter(self, name: Str) -> Counter {
  counters.measure(@counted(name, whole_year()), 2026)
}

pub const commuter = Road { use: :commuter }
pub const visitor = Road { use: :visitor, august: 200 }
