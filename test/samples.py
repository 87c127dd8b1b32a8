"""Plans and readings for the scripts. The random ones are for the model's year."""
import random

from client import Client
from model_year import DAYS, FIRST_MONTH, TIME_ZONE, TIMES

FLAT = {"name": "flat", "cents_per_kwh": 25}

# Each of these says that a half hour is missing.
NULLS = [(None, 0), (None, 7), (None, None), (7, None)]


def in_model_year():
    return Client(FIRST_MONTH, TIME_ZONE)


def send_batch(client, start, batch, late=False):
    """Sends gaps as every kind of null, but skips a batch that's all missing, unless it's late."""
    if late or any(batch):
        pairs = [reading or NULLS[at % len(NULLS)] for at, reading in enumerate(batch, start)]
        client.upload(TIMES[start].isoformat(), *zip(*pairs), late=late)


def random_rate():
    return random.randint(-50_000, 600_000) / 10_000


def random_hours():
    start, end = (f"{n // 2:02}:{n % 2 * 30:02}" for n in random.sample(range(48), 2))
    days, months = random.sample(DAYS, 5), random.sample(range(1, 13), 9)
    return {"from": start, "to": end, "days": days, "months": months}


def random_charges(rate_field, rate):
    count = random.randint(0, 3)
    return [{"name": str(n), "hours": random_hours(), rate_field: rate()} for n in range(count)]


def random_plan(name):
    thresholds = sorted(random.sample(range(1500), random.randint(0, 3)))
    return {
        "name": name,
        "cents_per_day": random_rate(),
        "cents_per_kwh": random_rate(),
        "bands": random_charges("cents_per_kwh", random_rate),
        "tiers": [
            {"name": str(kwh), "above_kwh": kwh, "extra_cents_per_kwh": random_rate()}
            for kwh in thresholds
        ],
        "peak_charges": random_charges("cents_per_kw", lambda: random.randint(0, 2000)),
        "export_cents_per_kwh": random_rate(),
        "export_bands": random_charges("cents_per_kwh", random_rate),
    }


def random_batch(times):
    imports = [None if random.random() < 0.02 else random.randint(0, 2000) for _ in times]
    exports = [random.randint(0, 1500) if 9 <= time.hour < 16 else 0 for time in times]
    return [None if None in pair else pair for pair in zip(imports, exports)]


def upload_random_year(client):
    """Uploads batches with gaps in them, of which some are all missing. Returns the readings."""
    readings = []
    while len(readings) < len(TIMES):
        times = TIMES[len(readings) :][: random.randint(1, 900)]
        batch = [None] * len(times) if random.random() < 0.1 else random_batch(times)
        send_batch(client, len(readings), batch)
        readings += batch
    return readings


def with_whole_year(wh=1000):
    """Uploads a leap year, in which every half hour imports and exports this much."""
    client = Client("2024-01")
    readings = [wh] * client.year["half_hours"]
    client.upload(client.year["from"], readings, readings)
    client.until("accepted")
    return client


def with_five_months_estimated(calls):
    """Shows January to May, copied from June's second week, and scaled to each call's own totals.

    So a late first week of June changes every copy, but no estimate if its readings are all alike.
    """
    client = Client()
    for id in range(1, calls + 1):
        totals = [{"month": f"2026-{month:02}", "import_wh": 200_000 + id} for month in range(1, 6)]
        estimate = {"within_weeks": 26, "totals": totals}
        client.send(id, "compare", plans=[FLAT], estimate=estimate)
    client.upload("2026-06-08T00:00:00Z", [100] * 176 * 48)
    for _ in range(5 * calls):
        client.until("month")
    return client
