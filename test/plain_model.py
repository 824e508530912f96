#!/usr/bin/env python3
"""Works out every figure again by the method in README.md and NOTES.md, and compares them all.

The data is noisy and has faults, so that no two ways of averaging agree by luck. This takes the
usable days from the `days` command, since src/dead_model.tests has the model for those.
"""
import csv
import functools
import itertools
import os
import random
import statistics
import subprocess
import sys
from collections import defaultdict
from datetime import date, timedelta
from pathlib import Path

YEAR = [date(2026, 1, 1) + timedelta(n) for n in range(365)]
MONTHS, WEEKDAYS, HOURS = range(1, 13), range(7), range(24)
KINDS = list(itertools.product(MONTHS, WEEKDAYS))


def run(*arguments):
    command = [os.environ["PROGRAM"], *arguments, "--csv"]
    output = subprocess.run(command, check=True, stdout=subprocess.PIPE, text=True).stdout
    return list(csv.DictReader(output.splitlines()))


class Hours(list):
    """A day's vehicles in each hour of the clock, which are the sums of its directions' rows."""

    def __init__(self, directions):
        super().__init__(sum(sum(rows[hour]) for rows in directions) for hour in HOURS)
        self.shown = [len(directions[0][hour]) for hour in HOURS]
        self.zeros = [hour for hour in HOURS if any(set(rows[hour]) == {0} for rows in directions)]


def usable_days(path):
    """For each site, each usable date's Hours."""
    usable = {(row["site"], row["date"]) for row in run("days", path) if row["status"] == "usable"}
    sites = {}
    for row in csv.DictReader(open(path)):
        days, (day, time) = sites.setdefault(row["site"], {}), row["start"].split()
        if (row["site"], day) in usable:
            directions = days.setdefault(date.fromisoformat(day), {})
            rows = directions.setdefault(row.get("direction"), defaultdict(list))
            rows[int(time[:2])].append(int(row["count"]))
    return {site: {day: Hours(list(directions.values())) for day, directions in days.items()}
            for site, days in sorted(sites.items())}


def kind(day):
    return day.month, day.weekday()


def mean_hours(days):
    return [statistics.fmean(hours[hour] for hours in days) for hour in HOURS]


def difference(first, second):
    totals = sum(first), sum(second)
    return round(100 * sum(max(a / totals[0] - b / totals[1], 0) for a, b in zip(first, second)), 1)


def shape(days):
    """Pools pairs of a kind and its hours into a working day followed by a weekend day."""
    return [sum(hours[hour] for (_, weekday), hours in days if (weekday >= 5) == is_weekend)
            for is_weekend in (False, True) for hour in HOURS]


class Pattern:
    def __init__(self, hours):
        self.hours = hours
        self.months = {m: sum(sum(hours[m, w]) for w in WEEKDAYS) / 7 for m in MONTHS}
        self.weekdays = [sum(sum(hours[m, w]) for m in MONTHS) / sum(self.months.values())
                         for w in WEEKDAYS]

    def difference(self, other):
        return max(difference(shape(self.hours.items()), shape(other.hours.items())),
                   difference(self.months.values(), other.months.values()))


class Counter:
    def __init__(self, name, all_days):
        days = {day: hours for day, hours in all_days.items() if day.year == 2026}
        means = {k: mean_hours([days[day] for day in days if kind(day) == k]) for k in KINDS}
        self.name, self.days = name, days
        self.aadt = statistics.fmean(sum(means[kind(day)]) for day in YEAR)
        self.pattern = Pattern({k: [traffic / self.aadt for traffic in means[k]] for k in KINDS})
        self.levels = {day: sum(hours) / self.aadt for day, hours in all_days.items()}


@functools.cache
def day_factors(members):
    dates = {day for each in members for day in each.levels}
    return {day: statistics.median(each.levels[day] for each in members if day in each.levels)
            for day in dates}


def scale_by_days(days, factors):
    return sum(map(sum, days.values())) / sum(factors[day] for day in days)


@functools.cache
def mean_pattern(members):
    return Pattern({k: mean_hours([each.pattern.hours[k] for each in members]) for k in KINDS})


def form_groups(counters, tolerance):
    apart = {(a, b): a.pattern.difference(b.pattern) for a in counters for b in counters}
    group_of = {each: [each] for each in counters}
    pairs = [(a, b) for at, a in enumerate(counters) for b in counters[:at]]
    for a, b in sorted(pairs, key=apart.get):
        both = [each for each in counters if each in group_of[a] + group_of[b]]
        if all(apart[pair] <= tolerance for pair in itertools.combinations(both, 2)):
            group_of.update({each: both for each in both})
    return [tuple(group_of[each]) for each in counters if group_of[each][0] is each]


def expand(days, patterns, tolerance):
    """The closest group, or None if it's too far, with its difference and its AADT."""
    seen = shape([(kind(day), hours) for day, hours in days.items()])
    apart, group = min(
        (difference(seen, shape([(kind(day), pattern.hours[kind(day)]) for day in days])), group)
        for group, pattern in patterns.items())
    factors = sum(patterns[group].months[day.month] * patterns[group].weekdays[day.weekday()]
                  for day in days)
    return group if apart <= tolerance else None, apart, sum(map(sum, days.values())) / factors


def zeros_note(days, pattern):
    """The note for a count whose zeros hide too much of its group's traffic, or else None."""
    missing = 0
    for day, hours in days.items():
        usual, clear = pattern.hours[kind(day)], set(HOURS) - set(hours.zeros)
        vehicles = sum(hours[hour] for hour in clear)
        scale = vehicles and sum(usual[hour] * hours.shown[hour] for hour in clear) / vehicles
        missing += sum(max(usual[hour] - scale * hours[hour] / hours.shown[hour], 0)
                       for hour in hours.zeros)
    tenths = round(1000 * missing / sum(sum(pattern.hours[kind(day)]) for day in days))
    if tenths >= 30 and tenths * sum(map(sum, days.values())) >= 1000 * 10 * len(days):
        return f"suspect zeros: {tenths / 10}% of traffic missing"


def rival_note(days, patterns, group, names, tolerance):
    """The note for a count that also fits a group with a very different figure, or else None."""
    fits = {at: expand(days, {at: pattern}, tolerance) for at, pattern in patterns.items()}
    _, closest, own = fits[group]
    rivals = [(apart, at) for at, (found, apart, aadt) in fits.items()
              if found is not None and round(apart - closest, 1) <= 5
              and (aadt > 1.5 * own or own > 1.5 * aadt)]
    if rivals:
        return f"also fits {names[min(rivals)[1]]}"


def run_trials(groups, weekdays, tolerance, same_days):
    """Each trial's own group, the group that it was assigned to, and truth over estimate."""
    for own, members in enumerate(groups):
        for counter in members:
            rest = [tuple(each for each in group if each is not counter) for group in groups]
            patterns = {at: mean_pattern(others) for at, others in enumerate(rest) if others}
            factors = [day_factors(others) for others in rest if same_days]
            weeks = defaultdict(dict)
            for day, hours in counter.days.items():
                if day.weekday() in weekdays:
                    weeks[day.isocalendar()[:2]][day] = hours
            for week in weeks.values():
                if len(week) == len(weekdays):
                    found, _, estimate = expand(week, patterns, tolerance)
                    if same_days and found is not None:
                        if any(day not in factors[found] for day in week):
                            continue
                        estimate = scale_by_days(week, factors[found])
                    yield own, found, counter.aadt / estimate


def error_range(trials, groups, group):
    ratios = [ratio for _, found, ratio in trials if found == group]
    if len(groups[group]) < 2 or len(ratios) < 20:
        return []
    cuts = statistics.quantiles(ratios, n=20, method="inclusive")
    return [min(cuts[0], 1), max(cuts[-1], 1)]


def expect(row, titles, cells):
    """Cells that aren't given have to be blank."""
    expected = dict(itertools.zip_longest(titles, map(str, cells), fillvalue=""))
    assert {title: row[title] for title in titles} == expected, (row, expected)


def compare_errors(groups, tolerance, options):
    weekly = list(run_trials(groups, WEEKDAYS, tolerance, "--same-days" in options))
    for row, at in zip(run("errors", *options), range(len(groups)), strict=True):
        went_to = [found for own, found, _ in weekly if own == at]
        elsewhere = sum(found not in (at, None) for found in went_to)
        cells = [len(groups[at]), len(went_to), went_to.count(at), elsewhere, went_to.count(None)]
        cells += [f"{end - 1:+.1%}" if abs(end - 1) >= 0.0005 else "0.0%"
                  for end in error_range(weekly, groups, at)]
        titles = ["counters", "weeks", "own group", "other group", "unmatched", "low", "high"]
        expect(row, titles, cells)
    return weekly


def compare(counters, roads, tolerance):
    options = ["permanent.csv", "--tolerance", str(tolerance)]
    groups = form_groups(counters, tolerance)
    patterns = dict(enumerate(map(mean_pattern, groups)))
    factors = run("factors", *options)
    names = list(factors[0])[1:]
    assert len(names) == len(groups), (names, groups)
    for name, pattern in zip(names, patterns.values()):
        expected = pattern.weekdays + list(pattern.months.values())
        assert [row[name] for row in factors] == [f"{factor:.3f}" for factor in expected], name

    members = [(name, each) for name, group in zip(names, groups) for each in group]
    for row, (name, each) in zip(run("groups", *options), members, strict=True):
        cells = [name, each.name, len(each.days), round(each.aadt)]
        expect(row, ["group", "site", "days", "aadt"], cells)

    trials = {frozenset(WEEKDAYS): compare_errors(groups, tolerance, options)}
    estimates = run("estimate", *options, "short.csv")
    for row, (name, days) in zip(estimates, roads.items(), strict=True):
        if len(days) < 3:
            expect(row, ["site", "days", "group", "aadt"], [name, len(days)])
            continue
        group, apart, aadt = expand(days, patterns, tolerance)
        cells = [name, len(days), "unmatched" if group is None else names[group], f"{apart}%"]
        if group is not None and (note := zeros_note(days, patterns[group])
                                  or rival_note(days, patterns, group, names, tolerance)):
            assert row["note"] == note, (row, note)
        elif group is not None:
            weekdays = frozenset(day.weekday() for day in days)
            if weekdays not in trials:
                trials[weekdays] = list(run_trials(groups, weekdays, tolerance, False))
            ends = error_range(trials[weekdays], groups, group)
            cells += [round(aadt * multiple) for multiple in [1, *ends]]
        expect(row, ["site", "days", "group", "difference", "aadt", "low", "high"], cells)
    print(f"at {tolerance}%, groups of {[len(group) for group in groups]} agree")


def compare_same_days(counters, roads, tolerance):
    options = ["gappy_permanent.csv", "--same-days", "--year=2026", f"--tolerance={tolerance}"]
    groups = form_groups(counters, tolerance)
    patterns = dict(enumerate(map(mean_pattern, groups)))
    factors = [day_factors(group) for group in groups]
    table = run("factors", *options)
    names = list(table[0])[1:]
    assert len(names) == len(groups), (names, groups)
    for row, day in zip(table, sorted(set().union(*factors)), strict=True):
        cells = [f"{own[day]:.3f}" if day in own else "" for own in factors]
        expect(row, ["date", *names], [day, *cells])

    trials = {frozenset(WEEKDAYS): compare_errors(groups, tolerance, options)}
    titles = ["site", "year", "days", "shared", "group", "difference", "aadt", "low", "high"]
    for year in 2026, 2027:
        estimates = run("estimate", *options, "both_short.csv", "--counted", str(year))
        for row, (name, all_days) in zip(estimates, roads.items(), strict=True):
            days = {day: hours for day, hours in all_days.items() if day.year == year}
            cells = [name, 2026, len(days)]
            if len(days) < 3:
                expect(row, titles, cells)
                continue
            group, apart, _ = expand(days, patterns, tolerance)
            if group is None:
                expect(row, titles, cells + ["", "unmatched", f"{apart}%"])
                continue
            shared = {day: hours for day, hours in days.items() if day in factors[group]}
            cells += [len(shared), names[group], f"{apart}%"]
            note = "under 3 shared days" if len(shared) < 3 else zeros_note(shared, patterns[group])
            if note := note or rival_note(days, patterns, group, names, tolerance):
                assert row["note"] == note, (row, note)
            else:
                weekdays = frozenset(day.weekday() for day in shared)
                if weekdays not in trials:
                    trials[weekdays] = list(run_trials(groups, weekdays, tolerance, True))
                ends = error_range(trials[weekdays], groups, group)
                cells += [round(scale_by_days(shared, factors[group]) * by) for by in [1, *ends]]
            expect(row, titles, cells)
    print(f"at {tolerance}%, they agree by the same days too")


def compare_both_methods(tolerance):
    for check, permanent, short in [(compare, "permanent.csv", "short.csv"),
                                    (compare_same_days, "gappy_permanent.csv", "both_short.csv")]:
        counters = [Counter(name, days) for name, days in usable_days(permanent).items()]
        check(counters, usable_days(short), tolerance)


def write_two_years(source, target, is_kept):
    """Repeats the counts 52 weeks later with a tenth more traffic, and keeps only some days."""
    with open(target, "w") as out:
        out.write("site,start,count\n")
        for row in csv.DictReader(open(source)):
            (first, time), count = row["start"].split(), int(row["count"])
            for weeks, vehicles in (0, count), (52, count * 11 // 10):
                day = date.fromisoformat(first) + timedelta(weeks=weeks)
                if (day.year == 2027) == (weeks == 52) and is_kept(row["site"], day):
                    out.write(f"{row['site']},{day} {time},{vehicles}\n")


def add_roadworks(path):
    """Cuts the traffic at three counters for three months each."""
    works = {"P1": ("05", "07", 30), "P3": ("02", "04", 50), "P4": ("07", "09", 40)}
    rows = list(csv.DictReader(open(path)))
    with open(path, "w") as out:
        out.write("site,direction,start,count\n")
        for row in rows:
            first, last, percent = works.get(row["site"], ("01", "12", 100))
            if first <= row["start"][5:7] <= last:
                row["count"] = str(round(int(row["count"]) * percent / 100))
            out.write(",".join(row.values()) + "\n")


def split_into_directions(path, stops):
    """Gives each site one to three directions. If `stops`, some lose one of them every evening."""
    rows = list(csv.DictReader(open(path)))
    with open(path, "w") as out:
        out.write("site,direction,start,count\n")
        for row in rows:
            number, hour, left = int(row["site"][1:]), int(row["start"][11:13]), int(row["count"])
            for lane in range(number % 3, -1, -1):
                count = round(left * random.uniform(0.3, 0.6)) if lane else left
                left -= count
                if stops and lane == 1 and number % 5 < 3 and hour >= 19:
                    count = 0
                out.write(f"{row['site']},lane {lane},{row['start']},{count}\n")


maker = Path(__file__).resolve().parent.parent / "examples" / "make_counts.py"
subprocess.run([sys.executable, maker, "40", "5"], check=True)
counters = [Counter(name, days) for name, days in usable_days("permanent.csv").items()]
roads = usable_days("short.csv")

# At the lower two, groups split and some weeks go astray. At the highest, there's one group.
for tolerance in 3, 4.5, 12, 70:
    compare(counters, roads, tolerance)

# Each counter loses days of its own, and all lose the 10th to the 14th of every other month. They
# keep one day of each kind, so that they can still be measured. The file ends in August 2027.
random.seed(1)
kept = set()
for each in counters:
    needed = {kind(day): day for day in each.days}.values()
    for day in YEAR + [day + timedelta(365) for day in YEAR[:230]]:
        is_lost = random.random() < 0.1 or (day.month % 2 == 0 and 10 <= day.day <= 14)
        if day in needed or not is_lost:
            kept.add((each.name, day))
write_two_years("permanent.csv", "gappy_permanent.csv", lambda site, day: (site, day) in kept)
write_two_years("short.csv", "both_short.csv", lambda site, day: True)
counters = [Counter(name, days) for name, days in usable_days("gappy_permanent.csv").items()]
roads = usable_days("both_short.csv")
for tolerance in 3, 4.5, 12, 70:
    compare_same_days(counters, roads, tolerance)

for path in "permanent.csv", "short.csv", "gappy_permanent.csv", "both_short.csv":
    split_into_directions(path, stops="short" in path)
print("with directions:")
compare_both_methods(12)

for path in "permanent.csv", "gappy_permanent.csv":
    add_roadworks(path)
print("with roadworks too:")
compare_both_methods(12)
assert any("also fits" in row["note"] for row in run("estimate", "permanent.csv", "short.csv"))
