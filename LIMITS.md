# Limits

These are the known ways in which `aadt` can give a wrong figure, or refuse a sound one. Most give
no warning. [README.md](README.md#the-method) explains the method and its terms.

## The files
- **Hours that are labelled by their end can be read an hour late.** A start of 24:00 is refused,
  however it's written. But if the logger writes that hour as the next day's 00:00, nothing gives it
  away.
- **A second download can't fill in a blank.** An extra row spoils its day, even if one of the two
  is blank. A blank row for the hour that the clocks skip does no harm.
- **Dates with the month first are read as British ones,** if no day is past the 12th. A count from
  `08/03/2026` to `08/09/2026` is taken as the 8th of seven months, and a visitors' road of 1,170
  then gets about 1,820.
- **A name that's encoded in two ways makes two sites.** If one direction's file has the ŷ of
  `Tŷ Croes` as one character, and the other's has a y and an accent, the road gets two rows that
  look the same, each with half of its traffic.
- **One wild count is believed,** up to 1,000,000 vehicles. A single hour of 65535 at a permanent
  counter can leave a sound road unmatched in that month, and nothing points to the counter.

## Directions
- **A logger's own totals double the traffic.** A direction such as `Both` is added in like any
  other, so remove those rows first.
- **A direction with no rows in a year isn't missed,** unless an earlier year had more. If 2026 has
  only `N`, and 2027 has `N` and `S`, then 2026 gets the figure for `N` alone, with no warning. Nor
  is it missed if a new one makes up the number.
- **A lane that really closed looks like one that failed.** If a year has fewer directions than some
  earlier year, all of its days have hours missing. To use the later years, take the earlier ones
  out of the file, or add the lanes up yourself.
- **A change partway through a year costs days.** A new direction costs the days before it began,
  and a new name the whole year. `N` and `n` are two directions, so even one misspelled row does.
  Both names count toward that year's number, so later years are lost too. Correct the names.
- **A day is dead if any direction is.** Remove the rows of one that's always empty, or nearly so,
  such as the wrong way along a one-way street, or the road will have no usable days.
- **Days that are dead in one direction can excuse the other's zeros,** since each direction is
  judged alone. If `S` is dead for three days on which `N` reads zero at 08:00, the same zero in `N`
  can pass on the fourth. That gave 395 for a road of 400.
- **Quiet directions read zero by chance,** which can cost days or a figure. Of made-up roads with
  200 to 4,000 vehicles a day, almost none lost their figure in two even directions, 2% did when the
  flow was four to one, and a fifth did in four uneven lanes. For such lanes, check the counts by
  eye, and add them up into the two directions.

## Counters that read zero
A road that really empties at an unusual hour, or is closed, can lose those days as dead.

On a quiet road, a counter that keeps failing at the same hours can keep its days. A run of zeros is
judged by the same hour on the site's other working days, or its other weekend days. When most of
those read zero too, or are dead, all that's left is a low floor that depends on the day's total.

| The counter reads zero | Its days are used |
|-|-|
| from 22:00 to 06:00 every night | always under 1,000 vehicles a day, and never from 2,000 |
| for the same daytime hour every day, even the rush hour | under 500 vehicles a day |
| from 19:00 on both days of the one weekend that was counted | often, at 800 a day or less |

A shorter fault in the small hours can keep its days on a busier road. The check for suspect zeros
is there for all of these, and it has limits of its own:
- **Smaller losses still pass.** If zeros hide under 3% of the traffic, or under ten vehicles a day,
  the figure is low by about that much, and there's no warning.
- **It's rougher for one direction than for a whole road.** On made-up roads, one direction's zeros
  passed with figures up to 9% low.
- **A lane that really is empty in those hours loses its figure too,** such as one that's gated at
  night. Zeros alone can't tell it from a fault.
- **Permanent counters get no such check.** One that keeps stopping has too low an average, and its
  group expects less traffic in those hours, which can hide the same fault in a short count. So look
  at their raw counts for zeros that start and stop at the same times.

## Counters that log strays
The rule on strays doesn't catch every dead counter, and it can cost sound days.
- **50 strays a day pass.** If one direction of a road of 6,000 reads 3 every hour from Tuesday, the
  road gets about 3,500, with no warning.
- **A quiet road needs fewer.** If one direction of a road of 400 reads 1 every hour from Tuesday,
  that's over 5%, and the road gets about 250.
- **It needs one busy date.** It can't catch a whole road's counter that was dead from the start.
- **It goes by whole dates.** A counter that sticks at 1 for part of a day can keep that day.
- **Real traffic can look like strays.** A bus lane with under 50 a day costs a road of over 1,000
  all of its days. One wild count, or one very busy day, can do the same to a very quiet lane.

## Permanent counters and groups
- **One week can stand for a permanent counter's month.** If a lone counter is down from 1 to 24
  December, and traffic then halves, a road of 1,000 that's counted early that month gets about
  1,900.
- **A very quiet lane can be unmatched by chance.**
- **Roadworks that leave a counter in its group still sway the figures.** In a group of two, with
  one at 30% for June, a road of 1,000 that's counted in June gets about 1,500.
- **So do those at a counter that no other group is like.** With 30% from May to July, that road
  gets about 2,750, and the only note is that there's no range.

The search for a second group only refuses a figure when two groups disagree. It can't say which of
them is right.
- **A second group can be ignored and still be the right one,** if it's more than 5.0 points further
  away, or if the figures are within 1.5 times of each other.
- **Sound roads lose their figures too,** at times of year when two groups with much the same hours
  disagree. Look in `factors` for odd months, and take a counter with roadworks out of the file.
- **Trials get no such check,** so `errors` and the ranges still include weeks that it would refuse.

## Ranges
- **They only know the permanent counters,** so they run narrow when those are few, or busier than
  the road. On made-up councils they held the truth for 75% to 91% of roads.
- **They pool the whole year,** so they run narrow in summer, and don't allow for a holiday week
  such as Christmas.
- **Naming a road's two directions as two permanent sites makes them too narrow.** Two names are two
  counters, so each is tried on the other, which leaves out how roads differ. Give them one site
  name, and use the `direction` column.

## With `--same-days`
- **Roadworks still sway a day factor when only one or two members have that day.** So does a
  counter that keeps stopping but keeps its days, which makes the figure too high. `shared` doesn't
  say how many members had each day, and the range is no wider for it.
- **Matching still takes holidays as ordinary days,** so a count in a holiday week can be unmatched,
  or go to another group.
- **A new direction's traffic counts as growth** at a permanent counter, which lowers the figures
  that it scales in that year.
- **Ranges don't allow for a road growing faster than its group,** or slower, since the trials all
  come from the factors' year.
- **Ranges are too narrow for very quiet roads.** On made-up roads under 100 vehicles a day, they
  held the truth for only 62%.
