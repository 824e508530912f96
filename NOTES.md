# Notes

## Open questions about the spec
None.

## Rules that must always hold
- **Complete days.** A day is used only if it has exactly one count for each of its hours: 23 when
  the clocks go forward, 25 when they go back, and otherwise 24. That goes for each direction that
  the site has in that calendar year, and a year with fewer of them than some earlier one has no
  usable day. An extra row spoils the day even if it's blank or agrees with the first, unless it's a
  blank for the hour that's skipped.
- **Dead counters.** A dead counter never counts as an empty road, in a figure or in judging another
  day, and traffic in one direction doesn't excuse a dead counter in another. Three checks tell the
  two apart, within the limits that LIMITS.md gives:
  - No figure rests on a day with no traffic, or on one that's touched by a run of zeros in which
    ten or more vehicles were expected.
  - No figure rests on a day of strays, when a direction or a whole road counted under 50 vehicles
    and also under 5% of its site's busiest date.
  - No road gets a figure when, going by its group, its zeros hide both 3% of its traffic and ten
    vehicles a day. Zeros in just one direction count too. With `--same-days`, that's judged on its
    shared days alone.
- **Gaps.** A gap in a permanent counter's year doesn't tilt its average toward the seasons that are
  left.
- **Groups.** Counters share a group only if each is like every other one in it.
- **Matching.** A short count is only ever scaled by the group that it's most like. If it's like
  none, it's marked unmatched and gets no figure. Nor does it get a figure or a range when it also
  fits a second group: one that's within the tolerance and 5.0 points of its closest, where either
  figure is over 1.5 times the other.
- **Trials.** When a trial treats a permanent counter as a short count, its own factors and its own
  days never scale it.
- **The same days.** `--same-days` changes no group and no match. With it, a figure rests only on
  dates that both the road and a counter in its group can use, and on three or more of them. It
  never falls back on month and weekday factors, though the search for a second group goes by those.
- **One road.** However many directions a site has, it's one road or one permanent counter, and it
  never has both whole-road rows and rows with a direction. `estimate` looks at the permanent file
  apart from the short files.
- **Hours labelled by their end.** A file with a start of 24:00 never gives a table.
- **Order.** The order of files and rows changes no table, except that when the clocks go back, the
  first 01:00 given is the earlier.

## Other rules
### Reading the files
- The clocks are those of Europe/London, whatever the machine's zone is.
- Years run from 1848 to 9998.
- When the clocks go back, a 01:00 with no offset is the earlier hour unless that already has a row,
  even a blank one. Otherwise it's the later, however many there are.
- A file with two columns called site, start, count or direction is refused. Other headings may
  repeat.
- A row with a blank count still gives its site that direction for that year, or mixes it with the
  whole road. One with no site, start or count is skipped, even if it has a direction.
- The limit of 1,000,000 vehicles is on a row, and not on the sum of the directions.

### Finding dead counters
- A missing hour ends a run of zeros.
- An hour is expected to carry the site's median for that hour, over the other working days or
  weekend days within 14 days, leaving out days with no traffic at all. Of two middle counts, it's
  the higher.
- An hour is never expected to carry less than 2% of its day's total or 2 vehicles from 07:00 to
  19:00, 0.5% in the hour before that and the four after, and 0.1% at night, each rounded down.
- In judging other days, and in finding the busiest date, a repeated hour stands at its highest
  count. A count for the hour that the clocks skip plays no part in either.
- Once some days are found dead, by their zeros or their strays, the others are judged again with
  those left out of the median, until no more are found. A day that's been found dead stays dead.
- A day with hours missing can be a day of strays too, but is still listed as `hours missing`.
  `estimate` finds the busiest date in the permanent file apart from the short files.
- Each direction is judged for runs of zeros as if it were a counter alone, and so is their sum. The
  sum is then judged again, with all of those dead days left out of its median.

### Permanent counters and groups
- A permanent counter's missing day is taken to be the mean of the same weekday in its month.
- The closest counters are grouped first. Each member has the same weight in its group's factors.
- A group is called "summer visitor" if July and August average 1.25 or more, or else "weekend
  leisure" if its weekend averages 1.1 or more, or else "commuter" if both rush hours are a fifth
  busier than midday, or else "general". A name that's taken gets a number.

### Short counts
- All of a site's usable days in the year make one short count, even if they're months apart.
- A short count that has a permanent counter's name is scaled like any other, by groups that include
  that counter.
- A count that's equally like two groups goes to the one that's listed first.
- A day of 23 or 25 hours counts for its real total, and has the same month and weekday factors as
  any Sunday.
- The search for a second group compares differences as they're printed, and figures unrounded. Its
  note names the closest such group, or the first that's listed in a tie.

### Suspect zeros
- The missing share is rounded to a tenth of a percent, with a half going up, and is used rounded.
  Days that are left out play no part in it.
- The share goes by the clock, and each day has its group's traffic for 24 hours. When the clocks go
  back, 01:00 counts once, and is a zero only if both read zero. The hour that they skip isn't a
  zero.
- Where only some directions read zero, the group's traffic and the other directions' counts are put
  on one scale by that day's hours in which no direction read zero. If it has none, the whole hour
  is missing. What's missing in an hour is never under nothing.

### Ranges
- A trial is one week from Monday to Sunday, cut down to the weekdays that the real count has. So a
  count of more than a week gets the range of a week, and one whose days fall on fewer than three
  different weekdays gets no range. With `--same-days`, it goes by the shared days.
- A range is stretched to hold the estimate.

### With `--same-days`
- Day factors are used unrounded. A counter that can't be measured in the factors' year is in no
  group, so its days make no day factor in any year.
- A count is matched on all of its usable days, shared or not. If its group has too few of those
  days, it isn't passed to another group that has them.
- A matched trial that's dropped for lack of a day factor is in no column of `errors`. An unmatched
  one still counts.
- With `--counted`, the note for under three usable days names the year that was counted, though
  `year` shows the factors' year.
