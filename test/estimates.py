#!/usr/bin/env python3
"""Checks estimates for random years against a plain model, however the calls and batches fall."""
import random

from bill_model import annual_cents
from checks import check_bill, check_coverage, half_hours_in
from client import server
from estimate_model import copies, estimate, with_estimates
from model_year import DAYS, IN_MONTH, MONTHS, ON_THE_CLOCK, YEAR
from samples import in_model_year, random_hours, random_plan, send_batch
from schedule_model import advise, expected_report

REPEATED = next(at for at in YEAR if ON_THE_CLOCK[at + 1] < ON_THE_CLOCK[at])


def random_readings():
    """Has a few long gaps, and short ones, of which some are whole weeks from the repeated hour."""
    readings = [(random.randint(0, 2000), random.choice([0, random.randint(0, 900)])) for _ in YEAR]
    gaps = [(random.choice(YEAR), random.randint(1, most)) for most in [3000, 1500, 700] + [9] * 12]
    gaps += [(REPEATED + 336 * weeks + random.randint(-3, 3), 3) for weeks in range(-2, 3)]
    for start, length in gaps:
        for at in YEAR[start : start + length]:
            readings[at] = None
    return readings


def random_estimate(readings, within_weeks):
    """Its totals would scale the copies by a little, by too much, or by just the most allowed."""
    copied, totals = copies(readings, within_weeks), []
    for month in random.sample(MONTHS, 10):
        read_wh = sum(readings[at][0] for at in IN_MONTH[month] if readings[at])
        copied_wh = sum(copied[at][0] for at in IN_MONTH[month] if at in copied)
        scale = random.choice([0.09, 0.1, 10, 10.01] + [random.uniform(0.1, 3)] * 4)
        totals.append({"month": month, "import_wh": read_wh + round(copied_wh * scale)})
    return {"within_weeks": within_weeks, "totals": totals}


def upload_in_batches(client, readings, batch_size):
    at = 0
    while at < len(readings):
        batch = readings[at : at + batch_size()]
        send_batch(client, at, batch)
        at += len(batch)
    client.send(0, "finish")


def replies_by_call(client, count):
    calls = {}
    for _ in range(count):
        for reply in client.until("ranking"):
            calls.setdefault(reply["id"], []).append(reply)
    return calls


def check_told(reply, half_hours, readings, estimates, scaled_months):
    check_coverage(reply["readings"], half_hours, readings)

    told = reply["estimated"]
    own = [at for at in half_hours if at in estimates]
    assert half_hours_in(told["stretches"]) == own
    assert told == {
        "half_hours": len(own),
        "import_wh": sum(estimates[at][0] for at in own),
        "export_wh": sum(estimates[at][1] for at in own),
        "stretches": told["stretches"],
        "scaled_months": scaled_months,
    }


def check_comparison(replies, plans, readings, asked):
    estimates, scaled_months = estimate(readings, **asked)
    priced = with_estimates(readings, estimates)
    _, *months, ranking = replies
    for month, reply in zip(MONTHS, months, strict=True):
        own_scaled = [month] if month in scaled_months else []
        check_told(reply, IN_MONTH[month], readings, estimates, own_scaled)
        for plan, bill in zip(plans, reply["bills"], strict=True):
            check_bill(bill, plan, month, priced)
    check_told(ranking, YEAR, readings, estimates, scaled_months)
    return len(scaled_months)


def check_trial(replies, plans, loads, readings, asked):
    estimates, scaled_months = estimate(readings, **asked)
    priced = with_estimates(readings, estimates)
    _, *outcomes, ranking = replies
    on_estimates = 0
    for plan, outcome in zip(plans, outcomes, strict=True):
        _, placed, shifted = advise(plan, priced, loads)
        reports = [expected_report(index, load, placed) for index, load in enumerate(loads)]
        for report in reports:
            report["moved_on_estimates"] = 0
        for run, to in placed:
            touched = {start + n for start in [run.start, to] for n in range(len(run.profile))}
            if to != run.start and touched & estimates.keys():
                reports[run.load]["moved_on_estimates"] += 1
                on_estimates += 1
        assert outcome["loads"] == reports, (outcome["loads"], reports)
        assert outcome["unshifted_cents"] == annual_cents(plan, priced)
        for month, bill in zip(MONTHS, outcome["bills"], strict=True):
            check_bill(bill, plan, month, shifted)
    check_told(ranking, YEAR, readings, estimates, scaled_months)
    return on_estimates


def check_year():
    """Returns how many totals were used, and how many moved runs touched an estimate."""
    readings = random_readings()
    plans = [random_plan(f"plan {n}") for n in range(2)]
    load = {"name": "load", "profile_wh": [700, 0, 333], "usual_start": "23:30", "days": DAYS}
    loads = [{**load, "months": list(range(1, 13)), "allowed": [random_hours(), random_hours()]}]
    asked = [random_estimate(readings, weeks) for weeks in [1, random.randint(2, 6), 52]]

    def open_calls(client):
        for id, own in enumerate(asked, 1):
            client.send(id, "compare", plans=plans, estimate=own)
        client.send(4, "shift", plans=plans[:1], loads=loads, estimate=asked[1])

    early, late = in_model_year(), in_model_year()
    open_calls(early)
    upload_in_batches(early, readings, lambda: random.choice([1, 2, random.randint(1, 60)]))
    upload_in_batches(late, readings, lambda: len(readings))
    open_calls(late)

    calls, late_calls = replies_by_call(early, 4), replies_by_call(late, 4)
    assert all(calls[id] == late_calls[id] for id in [1, 2, 3, 4])
    scaled = sum(check_comparison(calls[id], plans, readings, asked[id - 1]) for id in [1, 2, 3])
    return scaled, check_trial(calls[4], plans[:1], loads, readings, asked[1])


with server():
    counts = []
    for seed in range(4):
        random.seed(seed)
        counts.append(check_year())
    assert all(sum(column) > 20 for column in zip(*counts)), counts
