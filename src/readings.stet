// What the counters reported, filed by site, direction and date.

import ./clock
import ./day_log { Count, DayLog, DayLogs }

// By name. A site that's counted as a whole has just `whole_road`.
pub type Directions = Map<Text, DayLogs>
pub const whole_road = ""

pub spec fn is_filed_by_date(directions: Directions) -> Bool {
  every _, logs in directions {
    every date, log in logs { log.date == date }
  }
}

pub type Readings { pub readonly sites: Map<Text, Directions> }
  claim every _, directions in @sites { is_filed_by_date(directions) }

  // No vehicle is counted both in its direction and in the whole road.
  claim every _, directions in @sites { not directions.has(whole_road) or directions.size == 1 }

// A row has a direction where its site has the whole road, or the other way around.
pub type MixedRow {}

pub fn Readings.new() -> Readings { Readings { sites: Map() } }

// An hour with no count still shows that the site, the direction and the day exist.
pub fn Readings.add(edit self, site: Str, direction: Str, stamp: clock.Stamp, count: Count?) {
  claim fails
    == ((old @sites).get(site) is some(known)
      and known.any((other, _) => { (other == whole_road) != (direction == whole_road) }))

  edit directions = @sites.get_or_insert_by(site, () => Map())
  if not directions.is_empty() and directions.has(whole_road) != (direction == whole_road) {
    fail MixedRow {}
  }

  edit days = directions.get_or_insert_by(direction, () => Map())
  edit day = days.get_or_insert_by(stamp.date, () => DayLog.new(stamp.date))
  day.record(stamp.position, count)
}
