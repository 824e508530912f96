# Reviews
Bugs 1 to 4 have since been fixed. So have three of the gaps, within the limits in README.md: long
roadworks, a counter that sticks at 1, and a direction that's added or renamed in a later year.

## 2027-01-07, at commit 5cf0649
Two bugs were found. Both give a wrong figure, with no note and exit code 0.

Tried on the built program: all five commands; about 70 odd times, counts, names and files (cut
short, given twice, swapped, with a byte-order mark or stray quotes); the ends of the years and of
the tolerance; tidal flows; faults in one direction, at fixed hours and with stray counts, on some
5,000 noisy roads; and the gaps that README.md and NOTES.md name. Nothing panicked. Ten years of
three quiet four-lane counters took up to 17 s, and 200 counters with 3,000 roads about a minute.

This writes the input for both bugs:

```python
from datetime import date, timedelta
SHAPE = [10,5,5,5,5,20,40,80,100,60,50,50,50,50,50,60,80,100,70,40,30,20,10,10]  # adds up to 1,000
YEAR = [date(2026, 1, 1) + timedelta(n) for n in range(365)]
def june(first, last): return [date(2026, 6, day) for day in range(first, last + 1)]
def hours(day):
    return {"03-29": [0, *range(2, 24)], "10-25": [0, 1, *range(1, 24)]}.get(f"{day:%m-%d}", range(24))
def write(name, *counters):
    with open(name, "w") as out:
        print("site,direction,start,count", file=out)
        for site, direction, thousands, days, dead in counters:
            for day in days:
                for hour in hours(day):
                    count = int(hour in (8, 12, 16)) if day in dead else thousands * SHAPE[hour]
                    print(f"{site},{direction},{day} {hour:02}:00,{count}", file=out)
others = [(site, "", 6, YEAR, []) for site in "BC"]
write("sound.csv", ("A", "", 6, YEAR, []), *others)
write("one-side.csv", ("R", "N", 3, june(1, 7), []), ("R", "S", 3, june(1, 7), june(2, 7)))
write("outage.csv", ("A", "", 6, YEAR, june(1, 28)), *others)
write("road.csv", ("R", "", 1, june(8, 14), []))
```

### Bug 1: a dead direction with a few stray counts nearly halves a busy road's figure
- **Input:** `estimate sound.csv one-side.csv`, with or without `--same-days`. The road carries
  3,000 vehicles a day each way. `S` works on Monday. From Tuesday it reads zero for 21 hours a day,
  and 1 in the other three.
- **Right answer:** no figure, as when `S` reads nothing but zeros. SPEC.md says that a dead
  counter's zeros never count as an empty road, and rule 2 of NOTES.md that traffic in one direction
  doesn't excuse a dead counter in another. These zeros hide 43% of the traffic, where README.md
  warns of "up to 6%".
- **What it did:** 7 days used, `commuter`, and an AADT of **3431** (3431 to 3432) for a road of
  6,000. `days` calls Tuesday to Sunday usable, with 3,003 vehicles each.
- With `S` dead all week it gives 3003, and with `S` dead at the weekend alone 5144. The strays
  needn't be regular. Of 100 noisy roads of 4,000 a day whose `S` died after the first day, 79 got a
  figure with random strays of one an hour, and 20 with one in two hours, all 24% to 45% too low.

### Bug 2: a permanent counter's long outage with stray counts is taken as an empty road
- **Input:** `estimate outage.csv road.csv` and `groups outage.csv`. Three counters carry 6,000 a
  day. From 1 to 28 June, A reads just the same three strays a day. R is a sound count of 1,000 a
  day, from 8 to 14 June.
- **Right answer:** 1000 for R, and A left out with a warning, as it is when those days are all
  zeros. SPEC.md and rule 2 forbid using them, and README.md warns only of quiet roads.
- **What it did:** R gets **1444** (984 to 1503), though nothing is wrong with its own count. A stays
  in the group, with an AADT of **5548**, and 18 of its days of 3 vehicles are called usable. An
  outage of 21 days is caught. With `--same-days`, R gets 1000, but A's average is still wrong.
- An earlier ticket kept the rule of ten vehicles and its floors, and gave permanent counters no
  check for suspect zeros. That was about quiet roads, so the owner may want a say in the cure.

### Known gaps that could hurt a user, for the owner to decide
Each comes from a rule or a limit in README.md or NOTES.md. Only the last gives a warning.
- **A direction's file is forgotten.** `N` alone gives 3000 for a road of 6,000, and no table shows
  which directions were added. A logger's `Both` rows give 12000.
- **One direction stops every night, on a road with more night traffic than its group.** With 12
  more vehicles than `SHAPE` each way in each hour from 22:00 to 06:00, and `S` reading zero then, a
  road of 2,192 gets 2026. That's 7.6% low, and so is past README.md's 6% too.
- **Days that are left out as dead still excuse zeros in the other direction.** Both directions read
  zero at 08:00 from Monday to Wednesday, and `S` from 07:00 to 14:00, so those days are dead. `N`
  reads zero at 08:00 on Thursday, where 20 were due. Thursday is used, but is dead if the three days
  are deleted. That gave 395 for 400. NOTES.md judges each direction alone, yet rule 2 reads otherwise.
- **A permanent counter stops every night.** One of 1,000 a day gets 930. If it's the whole group,
  a short count with the same fault also gets 930, in place of "suspect zeros".
- **Roadworks in a group of two.** With `--same-days`, halving one counter's week gives 1329 (1316
  to 1342) for a road of 1,000.
- **Christmas week, without `--same-days`.** A third less traffic gives 4302 (4021 to 4303) for
  about 5,960.
- **A direction is added, renamed or always empty.** One day of a new bus lane in 2027 removes a
  permanent counter from 2026. The warning says that it has no usable Monday in January, and nothing
  points to the direction.

## 2027-01-07, a second review, at commit b5eb471
Two more bugs were found, both in how a repeated hour is read. The first gap below may matter more
than either. The code hasn't changed since the review above, so its bugs stand.

Tried on the built program, with nothing wrong: a noisy council's rows shuffled, split between
files, and rewritten in GMT or with British dates; pipes, links and odd options; hours written as
ranges; 56 sound permanent counters of 25 to 1,600 a day, whose averages were all within 2%; and
1,500 random counts, in years from 1848 to 9998, with no panic. Forty counters and 600 roads with
random days missing took about 3 s. Also tried: repeated hours, and the faults in the gaps below.

Add this to the script above, to write the input for both bugs and the first gap:

```python
def write_by(name, column, *counters):
    with open(name, "w") as out:
        print(f"site,{column},start,count", file=out)
        for site, part, days, count in counters:
            for day in days:
                for hour in hours(day):
                    print(f"{site},{part},{day} {hour:02}:00,{count(day, SHAPE[hour], hour)}", file=out)
write_by("lanes.csv", "lane", ("R", 1, june(1, 7), lambda day, n, hour: 3 * n),
         ("R", 2, june(1, 7), lambda day, n, hour: 3 * n if day.day == 1 else ""))
write_by("week.csv", "note",
         ("R", "", june(1, 7), lambda day, n, hour: 0 if (day.day, hour) == (7, 8) else n * 2 // 5))
write_by("again.csv", "note", ("R", "", june(6, 6), lambda day, n, hour: 0))
write_by("works.csv", "note",
         ("A", "", YEAR, lambda day, n, hour: round(6 * n * (0.3 if 5 <= day.month <= 7 else 1))),
         *[(site, "", YEAR, lambda day, n, hour: 6 * n) for site in "BC"])
```

### Bug 3: an hour that's given twice passes if one row is blank, which can halve a figure
- **Input:** `estimate sound.csv lanes.csv`, with or without `--same-days`. The road has two lanes of
  3,000 a day. They're named in a column called `lane`, which is ignored, so every hour has two
  rows. Lane 2 fails after Monday, and its counts are then blank. A column called `dir` does the same.
- **Right answer:** no figure, as when both lanes work, or when the column is called `direction`.
  NOTES.md says that an hour that's given twice spoils its day, and README.md that a blank count is a
  missing hour.
- **What it did:** an AADT of **3000** (3000 to 3001) for a road of 6,000, with no note and exit code
  0. It left out Monday, when both lanes worked, and used the six days on which one had failed.
- Rule 1 of NOTES.md speaks of counts and not rows, so the owner may want a second download to be
  able to fill in a blank. Neither file says that it can.

### Bug 4: the order of the files changes which days are used, and the figure
- **Input:** `estimate sound.csv week.csv again.csv`, and then the same with the last two swapped.
  The road carries 400 a day, and reads zero at 08:00 on Sunday, where 40 were due. `again.csv` gives
  Saturday a second time, as all zeros, so Saturday is left out either way.
- **Right answer:** the same row both times. README.md says that rows may come in any order.
- **What it did:** 5 days and **400** the first time. The second time it used Sunday, zero and all,
  and gave 6 days and **393**. The error is small, and the case should be rare.

### Bug 2 also reaches `--same-days`
A permanent counter of 6,000 a day has 2026, and 2027 up to 28 February. For the last 21 of those
days it reads just the three strays. A sound road of 1,000 is counted in the last week. With
`--same-days --counted 2027` it gets **2000000** if the counter is a group alone, and **1999** (1999
to 1999) if the group has one sound counter too. An outage of 15 days is caught.

### More gaps that could hurt a user, for the owner to decide
Each follows the method as it's written, and gives exit code 0.
- **Long roadworks at one permanent counter can nearly treble other roads' figures.** In `works.csv`,
  A has 30% of its traffic from May to July, so it becomes a group alone, with the same hours as B
  and C. `estimate works.csv road.csv` gives **2745** for a road of 1,000, with or without
  `--same-days`. The only note is `no range: one counter in group`. Renaming A to Z gives 1000 (824 to
  2745). It needs no tie: with four noisy counters, 34 to 44 of 100 sound roads went to that group,
  and got 2.5 to 3.1 times their true average. Nothing says that a second group fitted about as well.
- **A counter that sticks at 1 isn't dead.** A road of 6,000 is counted from Monday to Friday, and
  reads 1 in every hour from Tuesday. It gets 1219, with five days used and a difference of 0.5%.
- **One week can stand for a permanent counter's month.** Traffic halves from 24 December, and a lone
  counter is down from the 1st to the 24th. A road of 1,000 that's counted from the 7th gets 1915,
  where it gets 1135 with no gap. The counter's own AADT falls from 5934 to 5745, with no warning.
- **One wild count is believed.** A single hour of 65535 on Wednesday 3 June, at a counter of 2,000 a
  day in a group of three, leaves a sound road unmatched in the next week. Nothing points to the
  counter. With 9999, that road gets 950 (943 to 993) for 1,000.
- **Dates with the month first are read as British ones,** if no day is past the 12th. A visitor
  road's count from `08/03/2026` to `08/09/2026` is taken as the 8th of seven months, and gets 1820
  for 1170, with no note.
- **A Welsh name can be encoded in two ways.** If `N`'s file has the ŷ of `Tŷ Croes` as one character,
  and `S`'s as y and an accent, a road of 6,000 gets two rows that look the same, of 3000 each.
