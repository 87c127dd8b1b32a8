"""A plain model of README.md's bills, for one year in Adelaide. It shares no code with the server."""
from datetime import datetime, timedelta, timezone
from decimal import ROUND_HALF_UP, Decimal

DAYS = ["mon", "tue", "wed", "thu", "fri", "sat", "sun"]
HALF_HOUR = timedelta(minutes=30)


def in_adelaide(moment):
    summer_start = datetime(2023, 9, 30, 16, 30, tzinfo=timezone.utc)
    summer_end = datetime(2024, 4, 6, 16, 30, tzinfo=timezone.utc)
    hours = 10.5 if summer_start <= moment < summer_end else 9.5
    return moment.astimezone(timezone(timedelta(hours=hours)))


START = datetime.fromisoformat("2023-07-01T00:00:00+09:30")
TIMES = [in_adelaide(START + HALF_HOUR * n) for n in range(366 * 48)]
MONTHS = sorted({f"{time:%Y-%m}" for time in TIMES})


def covers(hours, time):
    clock = f"{time.hour:02}:{time.minute:02}"
    start, end = hours["from"], hours["to"]
    in_time = start <= clock < end if start < end else not end <= clock < start
    return in_time and DAYS[time.weekday()] in hours["days"] and time.month in hours["months"]


def allows(hours, time):
    """A load's hours that run through midnight belong to the day on which they begin."""
    clock = f"{time.hour:02}:{time.minute:02}"
    if not clock < hours["to"] < hours["from"]:
        return covers(hours, time)
    day = time.date() - timedelta(days=1)
    return DAYS[day.weekday()] in hours["days"] and day.month in hours["months"]


def expected_parts(plan, rows):
    """Prices one month's rows, each of which is a time, an import and an export."""
    parts = {}

    def add(kind, name, quantity, rate, per=1000, sign=1):
        cents = (Decimal(str(rate)) * sign * quantity / per).quantize(1, ROUND_HALF_UP)
        if quantity:
            parts[kind, name] = (quantity, rate, int(cents))

    add("standing", None, len({row[0].day for row in rows}), plan["cents_per_day"], per=1)
    for kind, prefix, column, sign in [("energy", "", 1, 1), ("export", "export_", 2, -1)]:
        left = rows
        for band in plan[prefix + "bands"]:
            wh = sum(row[column] for row in left if covers(band["hours"], row[0]))
            left = [row for row in left if not covers(band["hours"], row[0])]
            add(kind, band["name"], wh, band["cents_per_kwh"], sign=sign)
        add(kind, None, sum(row[column] for row in left), plan[prefix + "cents_per_kwh"], sign=sign)

    left_wh = sum(row[1] for row in rows)
    for tier in reversed(plan["tiers"]):
        wh = max(left_wh - tier["above_kwh"] * 1000, 0)
        left_wh -= wh
        add("tier", tier["name"], wh, tier["extra_cents_per_kwh"])

    for charge in plan["peak_charges"]:
        wh = max((row[1] for row in rows if covers(charge["hours"], row[0])), default=0)
        add("peak", charge["name"], wh * 2, charge["cents_per_kw"])
    return parts


def rows_in(month, rows):
    return [row for row in rows if row[0].month == int(month[5:])]


def check_bill(bill, plan, month, month_rows):
    parts = {
        (part["kind"], part.get("name")): (part["quantity"], part["rate"], part["cents"])
        for part in bill["parts"]
    }
    assert (bill["plan"], bill["month"]) == (plan["name"], month), bill
    assert len(parts) == len(bill["parts"]), bill
    assert parts == expected_parts(plan, month_rows), (plan, bill)
