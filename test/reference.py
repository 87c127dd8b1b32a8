#!/usr/bin/env python3
"""Checks the server's bills for random years and plans against a plain model of README.md."""
import random
from datetime import datetime, timedelta, timezone
from decimal import ROUND_HALF_UP, Decimal

from client import Client, server

DAYS = ["mon", "tue", "wed", "thu", "fri", "sat", "sun"]
HALF_HOUR = timedelta(minutes=30)


def in_adelaide(moment):
    summer_start = datetime(2023, 9, 30, 16, 30, tzinfo=timezone.utc)
    summer_end = datetime(2024, 4, 6, 16, 30, tzinfo=timezone.utc)
    hours = 10.5 if summer_start <= moment < summer_end else 9.5
    return moment.astimezone(timezone(timedelta(hours=hours)))


START = datetime.fromisoformat("2023-07-01T00:00:00+09:30")
TIMES = [in_adelaide(START + HALF_HOUR * n) for n in range(366 * 48)]


def covers(hours, time):
    clock = f"{time.hour:02}:{time.minute:02}"
    start, end = hours["from"], hours["to"]
    in_time = start <= clock < end if start < end else not end <= clock < start
    return in_time and DAYS[time.weekday()] in hours["days"] and time.month in hours["months"]


def expected_parts(plan, rows):
    """Prices one month's rows, each of which is a time, an import and an export."""
    parts = {}

    def add(kind, name, quantity, rate, per=1000):
        cents = (Decimal(str(rate)) * quantity / per).quantize(1, ROUND_HALF_UP)
        if quantity:
            parts[kind, name] = (quantity, int(cents))

    add("standing", None, len({row[0].day for row in rows}), plan["cents_per_day"], per=1)
    for kind, prefix, column, sign in [("energy", "", 1, 1), ("export", "export_", 2, -1)]:
        left = rows
        for band in plan[prefix + "bands"]:
            wh = sum(row[column] for row in left if covers(band["hours"], row[0]))
            left = [row for row in left if not covers(band["hours"], row[0])]
            add(kind, band["name"], wh, sign * band["cents_per_kwh"])
        add(kind, None, sum(row[column] for row in left), sign * plan[prefix + "cents_per_kwh"])

    left_wh = sum(row[1] for row in rows)
    for tier in reversed(plan["tiers"]):
        wh = max(left_wh - tier["above_kwh"] * 1000, 0)
        left_wh -= wh
        add("tier", tier["name"], wh, tier["extra_cents_per_kwh"])

    for charge in plan["peak_charges"]:
        wh = max((row[1] for row in rows if covers(charge["hours"], row[0])), default=0)
        add("peak", charge["name"], wh * 2, charge["cents_per_kw"])
    return parts


def random_rate():
    return random.randint(-50_000, 600_000) / 10_000


def random_hours():
    start, end = (f"{n // 2:02}:{n % 2 * 30:02}" for n in random.sample(range(48), 2))
    days, months = random.sample(DAYS, 5), random.sample(range(1, 13), 9)
    return {"from": start, "to": end, "days": days, "months": months}


def random_charges(rate_field, rate):
    count = random.randint(0, 3)
    return [{"name": str(n), "hours": random_hours(), rate_field: rate()} for n in range(count)]


def random_plan(name):
    thresholds = sorted(random.sample(range(1500), random.randint(0, 3)))
    return {
        "name": name,
        "cents_per_day": random_rate(),
        "cents_per_kwh": random_rate(),
        "bands": random_charges("cents_per_kwh", random_rate),
        "tiers": [
            {"name": str(kwh), "above_kwh": kwh, "extra_cents_per_kwh": random_rate()}
            for kwh in thresholds
        ],
        "peak_charges": random_charges("cents_per_kw", lambda: random.randint(0, 2000)),
        "export_cents_per_kwh": random_rate(),
        "export_bands": random_charges("cents_per_kwh", random_rate),
    }


def upload_random_year(client):
    """Uploads batches with nulls in them, skips some altogether, and returns the rows sent."""
    rows, at = [], 0
    while at < len(TIMES):
        times = TIMES[at : at + random.randint(1, 900)]
        at += len(times)
        if random.random() < 0.1:
            continue
        imports = [None if random.random() < 0.02 else random.randint(0, 2000) for _ in times]
        exports = [random.randint(0, 1500) if 9 <= time.hour < 16 else 0 for time in times]
        client.upload(times[0].isoformat(), imports, exports)
        rows += [row for row in zip(times, imports, exports) if row[1] is not None]
    return rows


def check_ranking(ranking, bills, rows):
    stated = []
    for gap in ranking["readings"]["missing"]:
        start, end = datetime.fromisoformat(gap["from"]), datetime.fromisoformat(gap["to"])
        assert end - start == HALF_HOUR * gap["half_hours"]
        stated += [start + HALF_HOUR * n for n in range(gap["half_hours"])]
    assert stated == sorted(set(TIMES) - {row[0] for row in rows})

    annual = {}
    for bill in bills:
        assert bill["total_cents"] == sum(part["cents"] for part in bill["parts"])
        annual[bill["plan"]] = annual.get(bill["plan"], 0) + bill["total_cents"]
    ranked = [(entry["plan"], entry["annual_cents"]) for entry in ranking["plans"]]
    assert ranked == sorted(annual.items(), key=lambda item: item[1])
    return annual


def check_year():
    client = Client("2023-07", "Australia/Adelaide")
    plans = [random_plan(f"plan {n}") for n in range(10)]
    client.send(1, "compare", plans=plans)
    rows = upload_random_year(client)
    client.send(0, "finish")

    replies = client.until("ranking")
    months = [reply for reply in replies if reply["reply"] == "month"]
    assert [month["month"] for month in months] == sorted({f"{time:%Y-%m}" for time in TIMES})
    for month in months:
        month_rows = [row for row in rows if row[0].month == int(month["month"][5:])]
        for plan, bill in zip(plans, month["bills"], strict=True):
            parts = {(p["kind"], p.get("name")): (p["quantity"], p["cents"]) for p in bill["parts"]}
            assert parts == expected_parts(plan, month_rows), (plan, bill)
    annual = check_ranking(replies[-1], [bill for month in months for bill in month["bills"]], rows)

    loads = [
        {"name": at, "profile_wh": [700, 0, 333], "usual_start": at, "allowed": [random_hours()]}
        for at in ["02:00", "12:00", "23:30"]
    ]
    client.send(2, "shift", plans=plans, loads=loads)
    _, *outcomes, ranking = [reply for reply in client.until("ranking") if reply["id"] == 2]
    assert len(outcomes) == len(plans) and any(outcome["saving_cents"] for outcome in outcomes)
    for outcome in outcomes:
        parts = [part for bill in outcome["bills"] for part in bill["parts"]]
        net_wh = sum(p["quantity"] * {"energy": 1, "export": -1}.get(p["kind"], 0) for p in parts)
        assert net_wh == sum(row[1] - row[2] for row in rows)
        assert outcome["annual_cents"] <= outcome["unshifted_cents"] == annual[outcome["plan"]]
    check_ranking(ranking, [bill for outcome in outcomes for bill in outcome["bills"]], rows)


with server():
    for seed in range(5):
        random.seed(seed)
        check_year()
