// Compares how traffic is spread, whatever its amount.

import ./clock
import ./days { Day }

// A percentage of the traffic.
pub type Difference = Decimal(1)

// The 24 hours of the working days, and then those of the weekend. Pooling the days evens out
// chance on a quiet road, and still shows how busy its weekend is.
pub type Shape { hours: [F64; 48] }

pub fn Shape.new() -> Shape { Shape { hours: [0.0; 48] } }

pub fn Shape.add(edit self, is_weekend: Bool, hour: Int, traffic: F64) {
  @hours[if is_weekend { 24 + hour } else { hour }] += traffic
}

pub fn of_days(days: [Day]) -> Shape {
  var shape = Shape.new()
  for day in days {
    is_weekend = clock.is_weekend(day.date)
    for slot, hour in clock.clock_hours(day.date) {
      shape.add(is_weekend, hour, F64(day.counts[slot]))
    }
  }

  shape
}

pub fn Shape.difference(self, other: Shape) -> Difference { difference(@hours, other.hours) }

// The share of one's traffic that would have to move for it to be spread like the other's.
pub fn difference(first: [F64], second: [F64]) -> Difference {
  require first.size == second.size

  (first_total, second_total) = (first.sum(), second.sum())
  var apart = 0.0
  for at, traffic in first {
    apart += (traffic / first_total - second[at] / second_total).abs()
  }

  as_percent(apart / 2.0)
}

// Rounds to a tenth of a percent.
pub fn as_percent(share: F64) -> Difference {
  Difference.units((share * 1000.0).round().to_int() else panic("it's a share of some traffic"))
}
