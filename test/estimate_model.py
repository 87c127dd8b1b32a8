"""A plain model of README.md's estimates."""
from datetime import timedelta
from fractions import Fraction
from itertools import accumulate
from math import floor

from model_year import IN_MONTH, ON_THE_CLOCK


def copies(readings, within_weeks):
    first_read = {}
    for clock, reading in zip(ON_THE_CLOCK, readings):
        first_read.setdefault(clock, reading)

    away = sorted(set(range(-within_weeks, within_weeks + 1)) - {0}, key=lambda n: (abs(n), n))
    copied = {}
    for at, clock in enumerate(ON_THE_CLOCK):
        if readings[at] is None:
            sources = (first_read.get(clock + timedelta(weeks=weeks)) for weeks in away)
            if source := next(filter(None, sources), None):
                copied[at] = source
    return copied


def estimate(readings, within_weeks, totals):
    """Returns the estimates by their half hours, and the months whose totals were used."""
    estimates, scaled_months = copies(readings, within_weeks), []
    for total in sorted(totals, key=lambda total: total["month"]):
        in_month = IN_MONTH[total["month"]]
        missing = [at for at in in_month if readings[at] is None]
        if any(at not in estimates for at in missing):
            continue
        copied_wh = [estimates[at][0] for at in missing]
        if sum(copied_wh) == 0:
            continue
        read_wh = sum(readings[at][0] for at in in_month if readings[at])
        scale = Fraction(total["import_wh"] - read_wh, sum(copied_wh))
        if Fraction(1, 10) <= scale <= 10:
            running = [0] + [floor(wh * scale) for wh in accumulate(copied_wh)]
            for at, before, after in zip(missing, running, running[1:]):
                estimates[at] = (after - before, estimates[at][1])
            scaled_months.append(total["month"])
    return estimates, scaled_months


def with_estimates(readings, estimates):
    return [estimates.get(at, reading) for at, reading in enumerate(readings)]
