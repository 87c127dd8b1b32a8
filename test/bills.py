#!/usr/bin/env python3
"""Checks the server's bills for random years and plans against a plain model of README.md."""
import random

from checks import check_bill, check_coverage
from client import server
from model_year import IN_MONTH, MONTHS, YEAR
from samples import in_model_year, random_hours, random_plan, upload_random_year


def check_ranking(ranking, bills, readings):
    check_coverage(ranking["readings"], YEAR, readings)
    annual = {}
    for bill in bills:
        assert bill["total_cents"] == sum(part["cents"] for part in bill["parts"])
        annual[bill["plan"]] = annual.get(bill["plan"], 0) + bill["total_cents"]
    ranked = [(entry["plan"], entry["annual_cents"]) for entry in ranking["plans"]]
    assert ranked == sorted(annual.items(), key=lambda item: item[1])
    for entry in ranking["plans"]:
        own_bills = [bill for bill in bills if bill["plan"] == entry["plan"]]
        assert entry["monthly_cents"] == [bill["total_cents"] for bill in own_bills]
    return annual


def check_year():
    client = in_model_year()
    plans = [random_plan(f"plan {n}") for n in range(10)]
    client.send(1, "compare", plans=plans)
    readings = upload_random_year(client)
    client.send(0, "finish")

    replies = client.until("ranking")
    months = [reply for reply in replies if reply["reply"] == "month"]
    assert [month["month"] for month in months] == MONTHS
    for month in months:
        check_coverage(month["readings"], IN_MONTH[month["month"]], readings)
        for plan, bill in zip(plans, month["bills"], strict=True):
            check_bill(bill, plan, month["month"], readings)
    bills = [bill for month in months for bill in month["bills"]]
    annual = check_ranking(replies[-1], bills, readings)

    loads = [
        {"name": at, "profile_wh": [700, 0, 333], "usual_start": at, "allowed": [random_hours()]}
        for at in ["02:00", "12:00", "23:30"]
    ]
    client.send(2, "shift", plans=plans, loads=loads)
    _, *outcomes, ranking = [reply for reply in client.until("ranking") if reply["id"] == 2]
    assert len(outcomes) == len(plans) and any(outcome["saving_cents"] for outcome in outcomes)
    for outcome in outcomes:
        parts = [part for bill in outcome["bills"] for part in bill["parts"]]
        net_wh = sum(p["quantity"] * {"energy": 1, "export": -1}.get(p["kind"], 0) for p in parts)
        assert net_wh == sum(imported - exported for imported, exported in filter(None, readings))
        assert outcome["annual_cents"] <= outcome["unshifted_cents"] == annual[outcome["plan"]]
    check_ranking(ranking, [bill for outcome in outcomes for bill in outcome["bills"]], readings)


with server():
    for seed in range(5):
        random.seed(seed)
        check_year()
