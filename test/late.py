#!/usr/bin/env python3
"""Checks random late batches against a plain model, and that no month that was shown changes."""
import random
from collections import Counter

from checks import check_bill
from client import server
from estimate_model import estimate, with_estimates
from model_year import IN_MONTH, MONTHS, TIMES
from samples import in_model_year, random_plan, send_batch

WEEK = 7 * 48
SHOWN_MONTHS = 3


def random_reading():
    """There are few, so that a late one is often the same as an estimate."""
    return random.choice([(100, 0), (100, 0), (100, 0), (300, 0), (100, 5)])


def filled_by(readings, start, batch):
    late = dict(enumerate(batch, start))
    return [reading or late.get(at) for at, reading in enumerate(readings)]


def shown_estimates(readings, asked):
    """Each call's estimates for the months that were shown. The rest of the year is out of reach."""
    year = readings + [(0, 0)] * (len(TIMES) - len(readings))
    end = IN_MONTH[MONTHS[SHOWN_MONTHS]][0]
    return [{at: wh for at, wh in estimate(year, **own)[0].items() if at < end} for own in asked]


def first_in_the_way(readings, start, batch, asked):
    """Tries longer and longer parts of the batch. Returns the half hour and why, or None."""
    if start + len(batch) > len(readings):
        return max(start, len(readings)), "invalid", "upload"
    shown = shown_estimates(readings, asked)
    changes_estimates = shown_estimates(filled_by(readings, start, batch), asked) != shown
    for at, reading in enumerate(batch, start):
        if reading in [None, readings[at]]:
            continue
        if readings[at]:
            return at, "conflict", "different"
        if f"{TIMES[at]:%Y-%m}" in MONTHS[:SHOWN_MONTHS]:
            return at, "conflict", "is in a month"
        so_far = filled_by(readings, start, batch[: at + 1 - start])
        if changes_estimates and shown_estimates(so_far, asked) != shown:
            return at, "conflict", "estimates"
    return None


def random_late_batch(readings, gaps):
    start = random.choice(gaps) + random.randint(-2, 2)
    known = readings[start : start + random.randint(1, 5)] + [None] * random.choice([0, 1])
    batch = [random.choice([None] + [reading or random_reading()] * 4) for reading in known]
    if random.random() < 0.1:
        batch[random.randrange(len(batch))] = random_reading()
    return start, batch


def check_year(seen):
    # The upload stops 29 days into October, when the clocks have gone forward. That's far enough
    # for every call to show July to September, which have gaps at the same times as October's.
    october = IN_MONTH[MONTHS[SHOWN_MONTHS]][0]
    readings = [random_reading() for _ in range(october + 29 * 48)]
    times = [october - random.randint(9, WEEK) for _ in range(6)]
    gaps = [at + weeks * WEEK for at in times for weeks in range(-2, 5) if random.random() < 0.7]
    gaps.append(len(readings) - 3)
    for at in gaps:
        readings[at : at + 3] = [None] * 3
    read_wh = sum(readings[at][0] for at in IN_MONTH["2023-09"] if readings[at])
    totals = [{"month": "2023-09", "import_wh": read_wh + 9000}]
    asked = [{"within_weeks": 1, "totals": []}, {"within_weeks": 4, "totals": totals}]

    plan = random_plan("plan")
    client = in_model_year()
    for id, own in enumerate(asked, 1):
        client.send(id, "compare", plans=[plan], estimate=own)
    send_batch(client, 0, readings)
    months = [client.until("month")[-1] for _ in range(SHOWN_MONTHS * len(asked))]

    for _ in range(60):
        start, batch = random_late_batch(readings, gaps)
        send_batch(client, start, batch, late=True)
        reply = next(client.replies())
        if in_the_way := first_in_the_way(readings, start, batch, asked):
            at, code, why = in_the_way
            assert reply["code"] == code and why in reply["message"], (reply, in_the_way)
            assert reply["message"].startswith(TIMES[at].isoformat()), (reply, TIMES[at])
            seen[why] += 1
        else:
            before, readings = readings, filled_by(readings, start, batch)
            assert reply["filled"] == before.count(None) - readings.count(None), reply
            assert reply["next"] == TIMES[len(readings)].isoformat(), reply
            seen["filled"] += reply["filled"] > 0

    # The open calls go on, and new ones give the same months, which are those of the model's year.
    for id, own in enumerate(asked, 1):
        client.send(-id, "compare", plans=[plan], estimate=own)
    client.send(0, "finish")
    for _ in range(2 * len(asked)):
        months += [reply for reply in client.until("ranking") if reply["reply"] == "month"]
    readings += [None] * (len(TIMES) - len(readings))
    for id, own in enumerate(asked, 1):
        early, later = ([{**m, "id": 0} for m in months if m["id"] == each] for each in [id, -id])
        assert early == later
        estimates, _ = estimate(readings, **own)
        priced = with_estimates(readings, estimates)
        for month, reply in zip(MONTHS, early, strict=True):
            check_bill(reply["bills"][0], plan, month, priced)


with server():
    seen = Counter()
    for seed in range(10):
        random.seed(seed)
        check_year(seen)
    assert len(seen) == 5 and min(seen.values()) >= 4, seen
