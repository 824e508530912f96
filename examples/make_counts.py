"""Makes up a council's traffic for 2026, and writes three files in the current folder.

permanent.csv and short.csv are what the counters logged, faults and all. truth.csv has each road's
real annual average, to judge the estimates by.

usage: make_counts.py [ROADS [COUNTERS_OF_EACH_KIND [SEED]]]
"""
import math
import random
import sys
from datetime import date, timedelta

YEAR = [date(2026, 1, 1) + timedelta(n) for n in range(365)]

# Each kind has peaks of (hour, width, height) for working days and for weekends, how busy its
# weekend is, and how much busier it gets in high summer. No permanent counter is on a quarry road.
KINDS = {
    "commuter": ([(8, 1, 1), (12.5, 4, 0.45), (17, 1.3, 0.9)], [(13, 4, 1)], 0.65, -0.05),
    "visitor": ([(11, 2, 1), (16, 2.2, 1)], [(11, 2, 1), (16, 2.2, 1)], 1.25, 0.9),
    "quarry": ([(5, 1.5, 1), (14, 1, 0.7)], [(6, 2, 1)], 0.2, 0),
}


def clock_hours(day):
    if day == date(2026, 3, 29):
        return [0, *range(2, 24)]
    if day == date(2026, 10, 25):
        return [0, 1, *range(1, 24)]
    return range(24)


def bell(x, middle, width):
    return math.exp(-(((x - middle) / width) ** 2) / 2)


def hourly_shares(peaks):
    peaks = [(hour + random.gauss(0, 0.15), width, height * random.uniform(0.9, 1.1))
             for hour, width, height in peaks]
    levels = [0.015 + sum(height * bell(hour, at, width) for at, width, height in peaks)
              for hour in range(24)]
    return [level / sum(levels) for level in levels]


def poisson(mean):
    if mean > 30:
        return max(0, round(random.gauss(mean, math.sqrt(mean))))
    count, elapsed = 0, random.expovariate(1)
    while elapsed < mean:
        count, elapsed = count + 1, elapsed + random.expovariate(1)
    return count


class Road:
    def __init__(self, kind, size):
        working_peaks, weekend_peaks, weekend, summer = KINDS[kind]
        self.shares = hourly_shares(working_peaks), hourly_shares(weekend_peaks)
        weekend *= random.uniform(0.9, 1.1)
        summer = summer * random.uniform(0.75, 1.25) + random.gauss(0, 0.04)
        weather = [random.gauss(1, 0.03) for _ in range(53)]
        self.daily = {
            day: size * (weekend if day.weekday() >= 5 else 1) * (1 + summer * bell(n, 215, 45))
            * weather[n // 7] * random.gauss(1, 0.04)
            for n, day in enumerate(YEAR)
        }

    def log(self, out, name, days, dead_hours):
        """Writes a row for each hour, with a zero for those whose number is in dead_hours."""
        hours = [(day, hour) for day in days for hour in clock_hours(day)]
        for number, (day, hour) in enumerate(hours):
            mean = self.daily[day] * self.shares[day.weekday() >= 5][hour]
            count = 0 if number in dead_hours else poisson(mean)
            out.write(f"{name},{day} {hour:02}:00,{count}\n")


def main(roads=6, counters=3, seed=1):
    random.seed(seed)
    with open("permanent.csv", "w") as out:
        out.write("site,start,count\n")
        for number in range(2 * counters):
            road = Road(("commuter", "visitor")[number % 2], random.uniform(2000, 12000))
            died = random.randrange(8000)
            road.log(out, f"P{number + 1}", YEAR, range(died, died + random.randrange(300)))

    with open("short.csv", "w") as out, open("truth.csv", "w") as truth:
        out.write("site,start,count\n")
        truth.write("site,kind,aadt\n")
        for number in range(1, roads + 1):
            kind = "quarry" if number % 6 == 5 else ("visitor", "commuter")[number % 2]
            road = Road(kind, 200 * 20 ** random.random())
            first = random.randrange(len(YEAR) - 6)
            died = random.randrange(100, 150) if number % 4 == 0 else 999
            road.log(out, f"C{number}", YEAR[first:first + 7], range(died, 999))
            truth.write(f"C{number},{kind},{sum(road.daily.values()) / len(YEAR):.0f}\n")


main(*map(int, sys.argv[1:]))
