#!/usr/bin/env python3
"""Checks the server's bills for random years and plans against a plain model of README.md."""
import random
from datetime import datetime

from client import Client, server
from model import HALF_HOUR, MONTHS, TIMES, check_bill, rows_in
from samples import random_hours, random_plan, upload_random_year

MONTH_TIMES = {month: [time for time in TIMES if f"{time:%Y-%m}" == month] for month in MONTHS}


def check_coverage(coverage, rows, times):
    stated = []
    for gap in coverage["missing"]:
        start, end = datetime.fromisoformat(gap["from"]), datetime.fromisoformat(gap["to"])
        assert end - start == HALF_HOUR * gap["half_hours"]
        stated += [start + HALF_HOUR * n for n in range(gap["half_hours"])]
    assert stated == sorted(set(times) - {row[0] for row in rows})
    assert coverage["missing_half_hours"] == len(stated)
    assert coverage["import_wh"] == sum(row[1] for row in rows)
    assert coverage["export_wh"] == sum(row[2] for row in rows)


def check_ranking(ranking, bills, rows):
    check_coverage(ranking["readings"], rows, TIMES)
    annual = {}
    for bill in bills:
        assert bill["total_cents"] == sum(part["cents"] for part in bill["parts"])
        annual[bill["plan"]] = annual.get(bill["plan"], 0) + bill["total_cents"]
    ranked = [(entry["plan"], entry["annual_cents"]) for entry in ranking["plans"]]
    assert ranked == sorted(annual.items(), key=lambda item: item[1])
    for entry in ranking["plans"]:
        own_bills = [bill for bill in bills if bill["plan"] == entry["plan"]]
        assert entry["monthly_cents"] == [bill["total_cents"] for bill in own_bills]
    return annual


def check_year():
    client = Client("2023-07", "Australia/Adelaide")
    plans = [random_plan(f"plan {n}") for n in range(10)]
    client.send(1, "compare", plans=plans)
    rows = upload_random_year(client)
    client.send(0, "finish")

    replies = client.until("ranking")
    months = [reply for reply in replies if reply["reply"] == "month"]
    assert [month["month"] for month in months] == MONTHS
    for month in months:
        month_rows = rows_in(month["month"], rows)
        check_coverage(month["readings"], month_rows, MONTH_TIMES[month["month"]])
        for plan, bill in zip(plans, month["bills"], strict=True):
            check_bill(bill, plan, month["month"], month_rows)
    annual = check_ranking(replies[-1], [bill for month in months for bill in month["bills"]], rows)

    loads = [
        {"name": at, "profile_wh": [700, 0, 333], "usual_start": at, "allowed": [random_hours()]}
        for at in ["02:00", "12:00", "23:30"]
    ]
    client.send(2, "shift", plans=plans, loads=loads)
    _, *outcomes, ranking = [reply for reply in client.until("ranking") if reply["id"] == 2]
    assert len(outcomes) == len(plans) and any(outcome["saving_cents"] for outcome in outcomes)
    for outcome in outcomes:
        parts = [part for bill in outcome["bills"] for part in bill["parts"]]
        net_wh = sum(p["quantity"] * {"energy": 1, "export": -1}.get(p["kind"], 0) for p in parts)
        assert net_wh == sum(row[1] - row[2] for row in rows)
        assert outcome["annual_cents"] <= outcome["unshifted_cents"] == annual[outcome["plan"]]
    check_ranking(ranking, [bill for outcome in outcomes for bill in outcome["bills"]], rows)


with server():
    for seed in range(5):
        random.seed(seed)
        check_year()
