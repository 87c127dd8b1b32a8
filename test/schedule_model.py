"""A plain model of where a trial puts each run, from README.md and NOTES.md."""
from collections import Counter, namedtuple
from decimal import Decimal
from functools import cache
from itertools import groupby

from bill_model import annual_cents
from model_year import DAYS, TIMES, allows, covers

REACH = 24  # half hours

ORDERS = ["highest draw first", "fewest hours first"]

# Each has a name, whether runs share a rise in a peak, and whether all are taken out at the start.
METHODS = [
    ("own peaks", False, False),
    ("shared peaks", True, False),
    ("own peaks, all lifted", False, True),
    ("shared peaks, all lifted", True, True),
]

# `before` and `after` are where the appliance's neighboring usual runs end and start.
Run = namedtuple("Run", "load profile start before after left_in_month")


@cache
def clock(at):
    return f"{TIMES[at]:%H:%M}"


def usual_starts(load):
    by_date = {}
    for at, time in enumerate(TIMES):
        is_its_day = DAYS[time.weekday()] in load["days"] and time.month in load["months"]
        if is_its_day and clock(at) >= load["usual_start"]:
            by_date.setdefault(time.date(), at)
    return list(by_date.values())


def find_runs(readings, loads):
    """Returns the runs that the readings show, by their appliance's highest draw and its name."""
    rest, runs = list(readings), []
    for load in sorted(loads, key=lambda load: (-max(load["profile_wh"]), load["name"])):
        profile, starts = load["profile_wh"], usual_starts(load)
        for n, start in enumerate(starts):
            draws = list(enumerate(profile, start))
            if all(at < len(rest) and rest[at] and rest[at][0] >= wh for at, wh in draws):
                for at, wh in draws:
                    rest[at] = (rest[at][0] - wh, rest[at][1])
                before = starts[n - 1] + len(profile) if n else 0
                after = (starts + [len(TIMES)])[n + 1]
                left = sum(TIMES[later].month == TIMES[start].month for later in starts[n:])
                runs.append(Run(loads.index(load), profile, start, before, after, left))
    return runs


def with_run(usage, metered, run, to):
    """Returns the half hours that a run changes. It first imports what other runs have left."""
    changed = {}
    for at, wh in enumerate(run.profile, to):
        imported, exported = usage[at]
        vacated = max(metered[at][0] - imported, 0)
        solar = min(max(wh - vacated, 0), exported)
        changed[at] = (imported + wh - solar, exported - solar)
    return changed


@cache
def exact(rate):
    return int(Decimal(str(rate)) * 10_000)


def rate_at_each_time(bands, base):
    return [
        exact(next((band["cents_per_kwh"] for band in bands if covers(band["hours"], time)), base))
        for time in TIMES
    ]


def tier_cost(tiers, wh):
    cost = 0
    for tier in reversed(tiers):
        in_tier = max(wh - tier["above_kwh"] * 1000, 0)
        cost, wh = cost + in_tier * exact(tier["extra_cents_per_kwh"]), wh - in_tier
    return cost


def schedule(plan, readings, loads, runs, shares_peaks, lifts_all):
    """Returns each run with its new start, and the readings that result."""
    usage = list(readings)
    buy = rate_at_each_time(plan["bands"], plan["cents_per_kwh"])
    sell = rate_at_each_time(plan["export_bands"], plan["export_cents_per_kwh"])
    allowed = [
        [
            reading is not None and any(allows(hours, time) for hours in load["allowed"])
            for time, reading in zip(TIMES, readings)
        ]
        for load in loads
    ]
    charges = plan["peak_charges"]
    charges_at = [[n for n, c in enumerate(charges) if covers(c["hours"], time)] for time in TIMES]

    def peaks_of(changed):
        found = Counter()
        for at, (imported, _) in changed.items():
            for n in charges_at[at]:
                found[TIMES[at].month, n] = max(found[TIMES[at].month, n], imported)
        return found

    def lift(lifted):
        """Returns each month's peaks without these runs, and its imports with them as usual."""
        month_wh = Counter()
        for run in lifted:
            for at, wh in enumerate(run.profile, run.start):
                imported, exported = usage[at]
                added = max(imported - readings[at][0], 0)  # These imports are the first to go.
                solar = min(max(wh - added, 0), readings[at][1] - exported)
                usage[at] = (imported - wh + solar, exported + solar)
                month_wh[TIMES[at].month] += wh
        for time, reading in zip(TIMES, usage):
            month_wh[time.month] += reading[0] if reading else 0
        return peaks_of({at: reading for at, reading in enumerate(usage) if reading}), month_wh

    def cost(run, to):
        """What the run adds to the bills before rounding, times the runs that share a peak."""
        changed, added_wh, total = with_run(usage, readings, run, to), Counter(), 0
        for at, (imported, exported) in changed.items():
            total += (imported - usage[at][0]) * buy[at] - (exported - usage[at][1]) * sell[at]
            added_wh[TIMES[at].month] += imported - usage[at][0]
        for month, wh in added_wh.items():
            usual = enumerate(run.profile, run.start)
            other_wh = month_wh[month] - sum(own for at, own in usual if TIMES[at].month == month)
            total += tier_cost(plan["tiers"], other_wh + wh) - tier_cost(plan["tiers"], other_wh)
        total *= run.left_in_month if shares_peaks else 1
        for (month, n), wh in peaks_of(changed).items():
            total += max(wh - peaks[month, n], 0) * 2 * exact(charges[n]["cents_per_kw"])
        return total

    def cheapest(run, free_from):
        length = len(run.profile)
        choices = [run.start] + [
            to
            for to in range(run.start - REACH, run.start + REACH + 1)
            if max(run.before, free_from) <= to <= run.after - length
            and all(allowed[run.load][to : to + length])
        ]
        return min(choices, key=lambda to: (cost(run, to), abs(to - run.start), to))

    placed = []
    if lifts_all:
        peaks, month_wh = lift(runs)
    for _, own in groupby(runs, key=lambda run: run.load):
        own, free_from = list(own), 0
        if not lifts_all:
            peaks, month_wh = lift(own)
        for _, in_month in groupby(own, key=lambda run: TIMES[run.start].month):
            for second in list(in_month)[1:2]:
                peaks |= peaks_of(with_run(usage, readings, second, cheapest(second, 0)))

        for run in own:
            best = cheapest(run, free_from)
            changed = with_run(usage, readings, run, best)
            peaks |= peaks_of(changed)
            for at, wh in enumerate(run.profile, run.start):
                month_wh[TIMES[at].month] -= wh
            for at, reading in changed.items():
                month_wh[TIMES[at].month] += reading[0] - usage[at][0]
                usage[at] = reading
            free_from = best + len(run.profile)
            placed.append((run, best))
    return placed, usage


def as_advised(readings, placed):
    """Returns the readings with each run at its new start."""
    usage = list(readings)
    for run, _ in placed:
        for at, wh in enumerate(run.profile, run.start):
            usage[at] = (usage[at][0] - wh, usage[at][1])
    for run, to in placed:
        for at, reading in with_run(usage, readings, run, to).items():
            usage[at] = reading
    return usage


def without_unpaid_moves(plan, readings, placed):
    """Puts appliances back, one at a time, until the year is dearer with any other put back."""
    moved = dict.fromkeys(run.load for run, to in placed if to != run.start)
    options = [[(run, run.start if run.load == load else to) for run, to in placed] for load in moved]
    best = min([*options, placed], key=lambda runs: annual_cents(plan, as_advised(readings, runs)))
    return placed if best is placed else without_unpaid_moves(plan, readings, best)


def advise_in_order(plan, readings, loads, runs):
    """Returns the name of the first of the cheapest schedules, and the advised runs and readings."""
    options = [("unmoved", [(run, run.start) for run in runs], readings)]
    for name, shares_peaks, lifts_all in METHODS if plan["peak_charges"] else METHODS[:1]:
        options.append((name, *schedule(plan, readings, loads, runs, shares_peaks, lifts_all)))
    name, placed, _ = min(options, key=lambda option: annual_cents(plan, option[2]))
    placed = without_unpaid_moves(plan, readings, placed)
    return name, placed, as_advised(readings, placed)


def allowed_half_hours(load):
    return sum(any(allows(hours, time) for hours in load["allowed"]) for time in TIMES)


def advise(plan, readings, loads):
    """Returns the names of the order and the schedule that won, and the advised runs and readings."""
    counts = [allowed_half_hours(load) for load in loads]
    by_draw = find_runs(readings, loads)
    by_hours = sorted(by_draw, key=lambda run: counts[run.load])
    options = []
    for order, runs in zip(ORDERS, [by_draw] if by_hours == by_draw else [by_draw, by_hours]):
        method, placed, shifted = advise_in_order(plan, readings, loads, runs)
        options.append(((order, method), placed, shifted))
    return min(options, key=lambda option: annual_cents(plan, option[2]))


def expected_report(index, load, placed):
    own = [(run, to) for run, to in placed if run.load == index]
    moved = [(run, to) for run, to in own if to != run.start]
    starts = sorted(Counter(clock(to) for _, to in moved).items(), key=lambda s: (-s[1], s[0]))
    return {
        "name": load["name"],
        "moved": len(moved),
        "kept": sum(to == run.start for run, to in own),
        "not_found": len(usual_starts(load)) - len(own),
        "moved_wh": sum(sum(run.profile) for run, _ in moved),
        "moved_to": [{"start": start, "runs": runs} for start, runs in starts],
    }
