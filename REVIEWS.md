# Reviews

## 2027-01-07, at commit 5cf0649
Two bugs were found. Both give a wrong figure, with no note and exit code 0.

Tried on the built program: all five commands; about 70 odd times, counts, names and files (cut
short, given twice, swapped, with a byte-order mark or stray quotes); the ends of the years and of
the tolerance; tidal flows; faults in one direction, at fixed hours and with stray counts, on some
5,000 noisy roads; and the gaps that README.md and NOTES.md name. Nothing panicked. Ten years of
three quiet four-lane counters took up to 17 s, and 200 counters with 3,000 roads about a minute.

This writes the input for both bugs:

```python
from datetime import date, timedelta
SHAPE = [10,5,5,5,5,20,40,80,100,60,50,50,50,50,50,60,80,100,70,40,30,20,10,10]  # adds up to 1,000
YEAR = [date(2026, 1, 1) + timedelta(n) for n in range(365)]
def june(first, last): return [date(2026, 6, day) for day in range(first, last + 1)]
def hours(day):
    return {"03-29": [0, *range(2, 24)], "10-25": [0, 1, *range(1, 24)]}.get(f"{day:%m-%d}", range(24))
def write(name, *counters):
    with open(name, "w") as out:
        print("site,direction,start,count", file=out)
        for site, direction, thousands, days, dead in counters:
            for day in days:
                for hour in hours(day):
                    count = int(hour in (8, 12, 16)) if day in dead else thousands * SHAPE[hour]
                    print(f"{site},{direction},{day} {hour:02}:00,{count}", file=out)
others = [(site, "", 6, YEAR, []) for site in "BC"]
write("sound.csv", ("A", "", 6, YEAR, []), *others)
write("one-side.csv", ("R", "N", 3, june(1, 7), []), ("R", "S", 3, june(1, 7), june(2, 7)))
write("outage.csv", ("A", "", 6, YEAR, june(1, 28)), *others)
write("road.csv", ("R", "", 1, june(8, 14), []))
```

### Bug 1: a dead direction with a few stray counts nearly halves a busy road's figure
- **Input:** `estimate sound.csv one-side.csv`, with or without `--same-days`. The road carries
  3,000 vehicles a day each way. `S` works on Monday. From Tuesday it reads zero for 21 hours a day,
  and 1 in the other three.
- **Right answer:** no figure, as when `S` reads nothing but zeros. SPEC.md says that a dead
  counter's zeros never count as an empty road, and rule 2 of NOTES.md that traffic in one direction
  doesn't excuse a dead counter in another. These zeros hide 43% of the traffic, where README.md
  warns of "up to 6%".
- **What it did:** 7 days used, `commuter`, and an AADT of **3431** (3431 to 3432) for a road of
  6,000. `days` calls Tuesday to Sunday usable, with 3,003 vehicles each.
- With `S` dead all week it gives 3003, and with `S` dead at the weekend alone 5144. The strays
  needn't be regular. Of 100 noisy roads of 4,000 a day whose `S` died after the first day, 79 got a
  figure with random strays of one an hour, and 20 with one in two hours, all 24% to 45% too low.

### Bug 2: a permanent counter's long outage with stray counts is taken as an empty road
- **Input:** `estimate outage.csv road.csv` and `groups outage.csv`. Three counters carry 6,000 a
  day. From 1 to 28 June, A reads just the same three strays a day. R is a sound count of 1,000 a
  day, from 8 to 14 June.
- **Right answer:** 1000 for R, and A left out with a warning, as it is when those days are all
  zeros. SPEC.md and rule 2 forbid using them, and README.md warns only of quiet roads.
- **What it did:** R gets **1444** (984 to 1503), though nothing is wrong with its own count. A stays
  in the group, with an AADT of **5548**, and 18 of its days of 3 vehicles are called usable. An
  outage of 21 days is caught. With `--same-days`, R gets 1000, but A's average is still wrong.
- An earlier ticket kept the rule of ten vehicles and its floors, and gave permanent counters no
  check for suspect zeros. That was about quiet roads, so the owner may want a say in the cure.

### Known gaps that could hurt a user, for the owner to decide
Each comes from a rule or a limit in README.md or NOTES.md. Only the last gives a warning.
- **A direction's file is forgotten.** `N` alone gives 3000 for a road of 6,000, and no table shows
  which directions were added. A logger's `Both` rows give 12000.
- **One direction stops every night, on a road with more night traffic than its group.** With 12
  more vehicles than `SHAPE` each way in each hour from 22:00 to 06:00, and `S` reading zero then, a
  road of 2,192 gets 2026. That's 7.6% low, and so is past README.md's 6% too.
- **Days that are left out as dead still excuse zeros in the other direction.** Both directions read
  zero at 08:00 from Monday to Wednesday, and `S` from 07:00 to 14:00, so those days are dead. `N`
  reads zero at 08:00 on Thursday, where 20 were due. Thursday is used, but is dead if the three days
  are deleted. That gave 395 for 400. NOTES.md judges each direction alone, yet rule 2 reads otherwise.
- **A permanent counter stops every night.** One of 1,000 a day gets 930. If it's the whole group,
  a short count with the same fault also gets 930, in place of "suspect zeros".
- **Roadworks in a group of two.** With `--same-days`, halving one counter's week gives 1329 (1316
  to 1342) for a road of 1,000.
- **Christmas week, without `--same-days`.** A third less traffic gives 4302 (4021 to 4303) for
  about 5,960.
- **A direction is added, renamed or always empty.** One day of a new bus lane in 2027 removes a
  permanent counter from 2026. The warning says that it has no usable Monday in January, and nothing
  points to the direction.
