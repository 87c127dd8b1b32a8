"""Plans and readings for the scripts. The random ones are for the model's year."""
import random

from client import Client
from model import DAYS, TIMES


def random_rate():
    return random.randint(-50_000, 600_000) / 10_000


def random_hours():
    start, end = (f"{n // 2:02}:{n % 2 * 30:02}" for n in random.sample(range(48), 2))
    days, months = random.sample(DAYS, 5), random.sample(range(1, 13), 9)
    return {"from": start, "to": end, "days": days, "months": months}


def random_charges(rate_field, rate):
    count = random.randint(0, 3)
    return [{"name": str(n), "hours": random_hours(), rate_field: rate()} for n in range(count)]


def random_plan(name):
    thresholds = sorted(random.sample(range(1500), random.randint(0, 3)))
    return {
        "name": name,
        "cents_per_day": random_rate(),
        "cents_per_kwh": random_rate(),
        "bands": random_charges("cents_per_kwh", random_rate),
        "tiers": [
            {"name": str(kwh), "above_kwh": kwh, "extra_cents_per_kwh": random_rate()}
            for kwh in thresholds
        ],
        "peak_charges": random_charges("cents_per_kw", lambda: random.randint(0, 2000)),
        "export_cents_per_kwh": random_rate(),
        "export_bands": random_charges("cents_per_kwh", random_rate),
    }


def upload_random_year(client):
    """Uploads batches with nulls in them, skips some altogether, and returns the rows sent."""
    rows, at = [], 0
    while at < len(TIMES):
        times = TIMES[at : at + random.randint(1, 900)]
        at += len(times)
        if random.random() < 0.1:
            continue
        imports = [None if random.random() < 0.02 else random.randint(0, 2000) for _ in times]
        exports = [random.randint(0, 1500) if 9 <= time.hour < 16 else 0 for time in times]
        client.upload(times[0].isoformat(), imports, exports)
        rows += [row for row in zip(times, imports, exports) if row[1] is not None]
    return rows


def with_five_months_estimated(calls):
    """Shows January to May, copied from June's second week, and scaled to each call's own totals.

    So a late first week of June changes every copy, but no estimate if its readings are all alike.
    """
    client = Client()
    for id in range(1, calls + 1):
        totals = [{"month": f"2026-{month:02}", "import_wh": 200_000 + id} for month in range(1, 6)]
        estimate = {"within_weeks": 26, "totals": totals}
        client.send(id, "compare", plans=[{"name": "flat", "cents_per_kwh": 25}], estimate=estimate)
    client.upload("2026-06-08T00:00:00Z", [100] * 176 * 48)
    for _ in range(5 * calls):
        client.until("month")
    return client
