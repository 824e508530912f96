#!/usr/bin/env python3
"""Works out every figure again by the method in README.md and NOTES.md, and compares them all.

The data is noisy and has faults, so that no two ways of averaging agree by luck. This takes the
usable days from the `days` command, since src/dead_model.tests has the model for those.
"""
import csv
import functools
import itertools
import os
import random
import statistics
import subprocess
import sys
from collections import defaultdict, namedtuple
from datetime import date, timedelta
from pathlib import Path

YEAR = [date(2026, 1, 1) + timedelta(n) for n in range(365)]
MONTHS, WEEKDAYS, HOURS = range(1, 13), range(7), range(24)
KINDS = list(itertools.product(MONTHS, WEEKDAYS))


def run(*arguments):
    command = [os.environ["PROGRAM"], *arguments, "--csv"]
    output = subprocess.run(command, check=True, stdout=subprocess.PIPE, text=True).stdout
    return list(csv.DictReader(output.splitlines()))


class Hours(list):
    """A day's vehicles in each hour of the clock, which are the sums of its directions' rows."""

    def __init__(self, directions):
        super().__init__(sum(sum(rows[hour]) for rows in directions) for hour in HOURS)
        self.shown = [len(directions[0][hour]) for hour in HOURS]
        self.zeros = [hour for hour in HOURS if any(set(rows[hour]) == {0} for rows in directions)]


def usable_days(path):
    """For each site, each usable date's Hours."""
    usable = {(row["site"], row["date"]) for row in run("days", path) if row["status"] == "usable"}
    sites = {}
    for row in csv.DictReader(open(path)):
        days, (day, time) = sites.setdefault(row["site"], {}), row["start"].split()
        if (row["site"], day) in usable:
            directions = days.setdefault(date.fromisoformat(day), {})
            rows = directions.setdefault(row.get("direction"), defaultdict(list))
            rows[int(time[:2])].append(int(row["count"]))
    return {site: {day: Hours(list(directions.values())) for day, directions in days.items()}
            for site, days in sorted(sites.items())}


def kind(day):
    return day.month, day.weekday()


def mean_hours(days):
    return [statistics.fmean(hours[hour] for hours in days) for hour in HOURS]


def difference(first, second):
    totals = sum(first), sum(second)
    return round(100 * sum(max(a / totals[0] - b / totals[1], 0) for a, b in zip(first, second)), 1)


def shape(days):
    """Pools pairs of a kind and its hours into a working day followed by a weekend day."""
    return [sum(hours[hour] for (_, weekday), hours in days if (weekday >= 5) == is_weekend)
            for is_weekend in (False, True) for hour in HOURS]


class Pattern:
    def __init__(self, hours):
        self.hours = hours
        self.months = {m: sum(sum(hours[m, w]) for w in WEEKDAYS) / 7 for m in MONTHS}
        self.weekdays = [sum(sum(hours[m, w]) for m in MONTHS) / sum(self.months.values())
                         for w in WEEKDAYS]

    def difference(self, other):
        return max(difference(shape(self.hours.items()), shape(other.hours.items())),
                   difference(self.months.values(), other.months.values()))


class Counter:
    def __init__(self, name, all_days):
        days = {day: hours for day, hours in all_days.items() if day.year == 2026}
        means = {k: mean_hours([days[day] for day in days if kind(day) == k]) for k in KINDS}
        self.name, self.days = name, days
        self.aadt = statistics.fmean(sum(means[kind(day)]) for day in YEAR)
        self.pattern = Pattern({k: [traffic / self.aadt for traffic in means[k]] for k in KINDS})
        self.levels = {day: sum(hours) / self.aadt for day, hours in all_days.items()}


@functools.cache
def day_factors(members):
    dates = {day for each in members for day in each.levels}
    return {day: statistics.median(each.levels[day] for each in members if day in each.levels)
            for day in dates}


def scale_by_days(days, factors):
    return sum(map(sum, days.values())) / sum(factors[day] for day in days)


@functools.cache
def mean_pattern(members):
    return Pattern({k: mean_hours([each.pattern.hours[k] for each in members]) for k in KINDS})


def form_groups(counters, tolerance):
    apart = {(a, b): a.pattern.difference(b.pattern) for a in counters for b in counters}
    group_of = {each: [each] for each in counters}
    pairs = [(a, b) for at, a in enumerate(counters) for b in counters[:at]]
    for a, b in sorted(pairs, key=apart.get):
        both = [each for each in counters if each in group_of[a] + group_of[b]]
        if all(apart[pair] <= tolerance for pair in itertools.combinations(both, 2)):
            group_of.update({each: both for each in both})
    return tuple(tuple(group_of[each]) for each in counters if group_of[each][0] is each)


def expand(days, patterns, tolerance):
    """The closest group, or None if it's too far, with its difference and its AADT."""
    seen = shape([(kind(day), hours) for day, hours in days.items()])
    apart, group = min(
        (difference(seen, shape([(kind(day), pattern.hours[kind(day)]) for day in days])), group)
        for group, pattern in patterns.items())
    factors = sum(patterns[group].months[day.month] * patterns[group].weekdays[day.weekday()]
                  for day in days)
    return group if apart <= tolerance else None, apart, sum(map(sum, days.values())) / factors


def zeros_note(days, pattern):
    """The note for a count whose zeros hide too much of its group's traffic, or else None."""
    missing = 0
    for day, hours in days.items():
        usual, clear = pattern.hours[kind(day)], set(HOURS) - set(hours.zeros)
        vehicles = sum(hours[hour] for hour in clear)
        scale = vehicles and sum(usual[hour] * hours.shown[hour] for hour in clear) / vehicles
        missing += sum(max(usual[hour] - scale * hours[hour] / hours.shown[hour], 0)
                       for hour in hours.zeros)
    tenths = round(1000 * missing / sum(sum(pattern.hours[kind(day)]) for day in days))
    if tenths >= 30 and tenths * sum(map(sum, days.values())) >= 1000 * 10 * len(days):
        return f"suspect zeros: {tenths / 10}% of traffic missing"


def rival_note(days, patterns, group, names, tolerance):
    """The note for a count that also fits a group with a very different figure, or else None."""
    fits = {at: expand(days, {at: pattern}, tolerance) for at, pattern in patterns.items()}
    _, closest, own = fits[group]
    rivals = [(apart, at) for at, (found, apart, aadt) in fits.items()
              if found is not None and round(apart - closest, 1) <= 5
              and (aadt > 1.5 * own or own > 1.5 * aadt)]
    if rivals:
        return f"also fits {names[min(rivals)[1]]}"


@functools.cache
def run_trials(groups, weekdays, tolerance, same_days):
    """Each trial's own group, the group that it was assigned to, and truth over estimate."""
    trials = []
    for own, members in enumerate(groups):
        for counter in members:
            rest = [tuple(each for each in group if each is not counter) for group in groups]
            patterns = {at: mean_pattern(others) for at, others in enumerate(rest) if others}
            factors = [day_factors(others) for others in rest if same_days]
            weeks = defaultdict(dict)
            for day, hours in counter.days.items():
                if day.weekday() in weekdays:
                    weeks[day.isocalendar()[:2]][day] = hours
            for week in weeks.values():
                if len(week) == len(weekdays):
                    found, _, estimate = expand(week, patterns, tolerance)
                    if same_days and found is not None:
                        if any(day not in factors[found] for day in week):
                            continue
                        estimate = scale_by_days(week, factors[found])
                    trials.append((own, found, counter.aadt / estimate))
    return trials


def error_range(trials, groups, group):
    ratios = [ratio for _, found, ratio in trials if found == group]
    if len(groups[group]) < 2 or len(ratios) < 20:
        return []
    cuts = statistics.quantiles(ratios, n=20, method="inclusive")
    return [min(cuts[0], 1), max(cuts[-1], 1)]


def estimate_cells(days, groups, names, tolerance, same_days):
    """A count's cells, by title. It has a note only if it's matched and yet gets no figure."""
    if len(days) < 3:
        return {}
    patterns = dict(enumerate(map(mean_pattern, groups)))
    group, apart, aadt = expand(days, patterns, tolerance)
    if group is None:
        return {"group": "unmatched", "difference": f"{apart}%"}

    cells, shared = {"group": names[group], "difference": f"{apart}%"}, days
    if same_days:
        shared = {day: hours for day, hours in days.items() if day in day_factors(groups[group])}
        cells["shared"] = len(shared)
    note = "under 3 shared days" if len(shared) < 3 else zeros_note(shared, patterns[group])
    if note := note or rival_note(days, patterns, group, names, tolerance):
        return cells | {"note": note}

    if same_days:
        aadt = scale_by_days(shared, day_factors(groups[group]))
    trials = run_trials(groups, frozenset(day.weekday() for day in shared), tolerance, same_days)
    multiples = zip(["aadt", "low", "high"], [1, *error_range(trials, groups, group)])
    return cells | {title: round(aadt * by) for title, by in multiples}


def expect(row, cells, skipped=()):
    """Cells that aren't given have to be blank, unless they're skipped."""
    found = {title: cell for title, cell in row.items() if title in cells or title not in skipped}
    expected = dict.fromkeys(found, "") | {title: str(cell) for title, cell in cells.items()}
    assert found == expected, (row, expected)


def compare_groups(table, groups, names):
    members = [(name, each) for name, group in zip(names, groups, strict=True) for each in group]
    for row, (name, each) in zip(table, members, strict=True):
        expect(row, {"group": name, "site": each.name, "year": 2026, "days": len(each.days),
                     "aadt": round(each.aadt)})


def compare_month_and_weekday_factors(table, groups, names):
    for name, pattern in zip(names, map(mean_pattern, groups), strict=True):
        expected = pattern.weekdays + list(pattern.months.values())
        assert [row[name] for row in table] == [f"{factor:.3f}" for factor in expected], name


def compare_day_factors(table, groups, names):
    factors = dict(zip(names, map(day_factors, groups), strict=True))
    for row, day in zip(table, sorted(set().union(*factors.values())), strict=True):
        cells = {name: f"{own[day]:.3f}" for name, own in factors.items() if day in own}
        expect(row, {"date": day} | cells)


def compare_errors(table, groups, trials):
    for row, at in zip(table, range(len(groups)), strict=True):
        went_to = [found for own, found, _ in trials if own == at]
        cells = {"counters": len(groups[at]), "weeks": len(went_to), "own group": went_to.count(at),
                 "other group": sum(found not in (at, None) for found in went_to),
                 "unmatched": went_to.count(None)}
        for title, end in zip(["low", "high"], error_range(trials, groups, at)):
            cells[title] = f"{end - 1:+.1%}" if abs(end - 1) >= 0.0005 else "0.0%"
        expect(row, cells, skipped=["group", "note"])


def compare(council, tolerances, same_days=False):
    """Compares what each command prints. With `same_days`, the council needs two years' counts."""
    counters = [Counter(name, days) for name, days in usable_days(council.permanent).items()]
    roads = usable_days(council.short)
    method = ["--same-days", "--year=2026"] if same_days else []
    compare_factors = compare_day_factors if same_days else compare_month_and_weekday_factors

    for tolerance in tolerances:
        options = [council.permanent, "--tolerance", str(tolerance), *method]
        groups = form_groups(counters, tolerance)
        factors = run("factors", *options)
        names = list(factors[0])[1:]
        compare_factors(factors, groups, names)
        if not same_days:  # `groups` has no such option.
            compare_groups(run("groups", *options), groups, names)
        weekly = run_trials(groups, frozenset(WEEKDAYS), tolerance, same_days)
        compare_errors(run("errors", *options), groups, weekly)
        for counted in [2026, 2027] if same_days else [2026]:
            counting = ["--counted", str(counted)] if same_days else []
            table = run("estimate", *options, council.short, *counting)
            for row, (name, all_days) in zip(table, roads.items(), strict=True):
                days = {day: hours for day, hours in all_days.items() if day.year == counted}
                cells = {"site": name, "year": 2026, "days": len(days)}
                cells |= estimate_cells(days, groups, names, tolerance, same_days)
                expect(row, cells, skipped=["left out", "note"])
        print(*options, f"agrees, with groups of {[len(group) for group in groups]}")


# The names of two files. Each of the functions below writes new ones, and changes none.
Council = namedtuple("Council", ["permanent", "short"])


def rewrite(source, prefix, rows_for):
    """Writes a file that has rows_for(row) in place of each of the source's rows."""
    rows = [new for row in csv.DictReader(open(source)) for new in rows_for(row)]
    with open(f"{prefix}_{source}", "w") as out:
        writer = csv.DictWriter(out, rows[0], lineterminator="\n")
        writer.writeheader()
        writer.writerows(rows)
    return out.name


def made_up_council():
    """Ten counters and 40 roads, in 2026."""
    maker = Path(__file__).resolve().parent.parent / "examples" / "make_counts.py"
    subprocess.run([sys.executable, maker, "40", "5"], check=True)
    return Council("permanent.csv", "short.csv")


def days_to_keep(permanent):
    """Each counter loses days of its own, and all lose the 10th to the 14th of every other month.

    They keep one day of each kind, so that they can still be measured. They end in August 2027.
    """
    kept = set()
    for site, days in usable_days(permanent).items():
        needed = {kind(day): day for day in days}.values()
        for day in YEAR + [day + timedelta(365) for day in YEAR[:230]]:
            is_lost = random.random() < 0.1 or (day.month % 2 == 0 and 10 <= day.day <= 14)
            if day in needed or not is_lost:
                kept.add((site, day))
    return kept


def with_second_year(council):
    """Repeats the counts 52 weeks later with a tenth more traffic, and gives the counters gaps."""
    def repeat(row, kept=None):
        (first, time), count = row["start"].split(), int(row["count"])
        for weeks, vehicles in (0, count), (52, count * 11 // 10):
            day = date.fromisoformat(first) + timedelta(weeks=weeks)
            if (day.year == 2027) == (weeks == 52) and (kept is None or (row["site"], day) in kept):
                yield row | {"start": f"{day} {time}", "count": vehicles}

    kept = days_to_keep(council.permanent)
    return Council(rewrite(council.permanent, "two_years", lambda row: repeat(row, kept)),
                   rewrite(council.short, "two_years", repeat))


def with_directions(council):
    """Gives each site one to three directions. Some roads lose one of theirs every evening."""
    def split(row, stops):
        number, hour, left = int(row["site"][1:]), int(row["start"][11:13]), int(row["count"])
        for lane in range(number % 3, -1, -1):
            count = round(left * random.uniform(0.3, 0.6)) if lane else left
            left -= count
            if stops and lane == 1 and number % 5 < 3 and hour >= 19:
                count = 0
            yield {"site": row["site"], "direction": f"lane {lane}", "start": row["start"],
                   "count": count}

    return Council(rewrite(council.permanent, "lanes", lambda row: split(row, stops=False)),
                   rewrite(council.short, "lanes", lambda row: split(row, stops=True)))


def with_roadworks(council):
    """Cuts the traffic at three counters for three months each."""
    works = {"P1": ("05", "07", 30), "P3": ("02", "04", 50), "P4": ("07", "09", 40)}

    def cut(row):
        first, last, percent = works.get(row["site"], ("01", "12", 100))
        if first <= row["start"][5:7] <= last:
            return [row | {"count": round(int(row["count"]) * percent / 100)}]
        return [row]

    return council._replace(permanent=rewrite(council.permanent, "works", cut))


def main():
    random.seed(1)
    one_year = made_up_council()
    two_years = with_second_year(one_year)

    # At the lower two, groups split and some weeks go astray. At the highest, there's one group.
    tolerances = [3, 4.5, 12, 70]
    compare(one_year, tolerances)
    compare(two_years, tolerances, same_days=True)

    lanes, two_year_lanes = with_directions(one_year), with_directions(two_years)
    compare(lanes, [12])
    compare(two_year_lanes, [12], same_days=True)

    works, two_year_works = with_roadworks(lanes), with_roadworks(two_year_lanes)
    compare(works, [12])
    compare(two_year_works, [12], same_days=True)

    # The roadworks are there to try the rule on a second group.
    assert any("also fits" in row["note"] for row in run("estimate", *works))


main()
