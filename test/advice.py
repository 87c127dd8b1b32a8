#!/usr/bin/env python3
"""Checks the times, counts and bills of random trials against a plain model of the scheduling."""
import multiprocessing
import random

from bill_model import annual_cents
from checks import check_bill
from client import server
from model_year import DAYS, MONTHS, TIMES
from samples import in_model_year, random_hours, random_plan, send_batch, upload_random_year
from schedule_model import METHODS, ORDERS, advise, expected_report

ALWAYS = {"from": "00:00", "to": "24:00", "days": DAYS, "months": list(range(1, 13))}


def dear_at_noon(name, noon_rate, rate, peak_charges=()):
    noon = {"name": "noon", "hours": {**ALWAYS, "from": "11:00", "to": "14:00"}}
    return {
        "name": name,
        "cents_per_day": 0,
        "cents_per_kwh": rate,
        "bands": [{**noon, "cents_per_kwh": noon_rate}],
        "tiers": [],
        "peak_charges": peak_charges,
        "export_cents_per_kwh": rate,
        "export_bands": [],
    }


# Random plans seldom reach these cases.
CHOSEN_PLANS = [
    dear_at_noon("equally cheap on either side", 40, 10),
    dear_at_noon("too little gain to change a bill", 0.0001, 0),
    dear_at_noon(
        "a peak that only a month of runs pays for",
        40,
        10,
        [{"name": "peak", "hours": {**ALWAYS, "from": "14:00", "to": "11:00"}, "cents_per_kw": 100}],
    ),
]


def load(usual_start, profile_wh, allowed, days=DAYS, months=ALWAYS["months"]):
    return {
        "name": usual_start,
        "usual_start": usual_start,
        "profile_wh": profile_wh,
        "allowed": allowed,
        "days": days,
        "months": months,
    }


def random_loads():
    return [
        load("12:00", [400, 300], [ALWAYS]),
        load("02:30", [700, 0, 333], [random_hours(), random_hours()]),  # The clocks change here.
        load("23:30", [random.randint(1, 900), 200], [random_hours()], days=random.sample(DAYS, 4)),
        load("11:30", [900, 900], [random_hours()]),  # It competes with the first for energy.
        load("16:00", [20] * 30, [ALWAYS], months=[random.randint(1, 12)]),  # Its runs can collide.
    ]


def random_trial():
    return CHOSEN_PLANS + [random_plan(f"plan {n}") for n in range(4)], random_loads()


def trial_with_one_way_out():
    """With only one time to go to, a run often has to raise the peak."""
    peak = {"name": "peak", "hours": ALWAYS, "cents_per_kw": 40}
    only_start = {**ALWAYS, "from": "20:00", "to": "20:30"}
    return [dear_at_noon("a low peak charge", 40, 10, [peak])], [load("12:00", [900], [only_start])]


def trial_with_one_way_out_that_is_taken():
    """The only time to go to is another load's, which has to be lifted out first."""
    peak = {"name": "peak", "hours": ALWAYS, "cents_per_kw": 100}
    only_start = {**ALWAYS, "from": "20:00", "to": "20:30"}
    loads = [load("12:00", [900], [only_start]), load("20:00", [600], [ALWAYS])]
    return [dear_at_noon("a peak charge", 40, 10, [peak])], loads


def trial_with_a_move_for_nothing():
    """The smaller load is cheaper after noon, but by too little to change a bill."""
    clock_radio = load("13:00", [1], [ALWAYS], days=["mon"], months=[1])
    return [dear_at_noon("dear at noon", 11, 10)], [load("12:00", [900], [ALWAYS]), clock_radio]


def crowded_trial():
    """The loads compete for one evening under a peak charge, and some may use little of it."""
    evenings = [{**ALWAYS, "from": "20:00", "to": end} for end in ["20:30", "21:00", "23:00"]]
    loads = [
        load(start, [random.choice([600, 900])], [random.choice(evenings)])
        for start in ["11:00", "11:30", "12:00", "12:30"]
    ]
    peak = {"name": "peak", "hours": ALWAYS, "cents_per_kw": random.randint(100, 1000)}
    return [dear_at_noon("a peak charge", 40, 10, [peak])], loads


def upload_busy_noons(client):
    """Only the dear hours have much use, so it's the moved runs that could raise a peak."""
    readings = [(random.randint(0, 50) + (900 if 11 <= time.hour < 13 else 0), 0) for time in TIMES]
    send_batch(client, 0, readings)
    return readings


def check_trial(make_trial, upload=upload_random_year):
    """Returns the orders and schedules that won."""
    client = in_model_year()
    readings = upload(client)
    plans, loads = make_trial()
    client.send(0, "finish")
    client.send(1, "shift", plans=plans, loads=loads)
    outcomes = [reply for reply in client.until("ranking") if reply["reply"] == "outcome"]

    with multiprocessing.get_context("fork").Pool() as pool:
        expected = pool.starmap(advise, [(plan, readings, loads) for plan in plans], chunksize=1)

    winners = set()
    for plan, outcome, (winner, placed, shifted) in zip(plans, outcomes, expected, strict=True):
        winners.add(winner)
        reports = [expected_report(index, load, placed) for index, load in enumerate(loads)]
        assert (outcome["plan"], outcome["loads"]) == (plan["name"], reports), (outcome, reports)

        for month, bill in zip(MONTHS, outcome["bills"], strict=True):
            check_bill(bill, plan, month, shifted)
        before, after = annual_cents(plan, readings), annual_cents(plan, shifted)
        totals = [outcome[name] for name in ["unshifted_cents", "annual_cents", "saving_cents"]]
        assert totals == [before, after, before - after], (plan, totals)
    return winners


with server():
    winners = set()
    for seed in range(2):
        random.seed(seed)
        winners |= check_trial(random_trial)
    winners |= check_trial(trial_with_one_way_out)
    winners |= check_trial(trial_with_a_move_for_nothing)
    random.seed(0)  # In this year, it takes the last of the methods.
    winners |= check_trial(trial_with_one_way_out_that_is_taken)
    for _ in range(4):
        winners |= check_trial(crowded_trial, upload_busy_noons)
    orders, methods = map(set, zip(*winners))
    assert orders == set(ORDERS), winners
    assert methods == {"unmoved", *(name for name, _, _ in METHODS)}, winners
