"""The one year that the models know, and how recurring hours fall in it.

A half hour is known by its index in the year. Everywhere in these scripts, readings are a list with
an (import, export) pair for each half hour, or None where it's missing.
"""
from datetime import datetime, timedelta, timezone

FIRST_MONTH, TIME_ZONE = "2023-07", "Australia/Adelaide"
DAYS = ["mon", "tue", "wed", "thu", "fri", "sat", "sun"]
HALF_HOUR = timedelta(minutes=30)


def in_adelaide(moment):
    summer_start = datetime(2023, 9, 30, 16, 30, tzinfo=timezone.utc)
    summer_end = datetime(2024, 4, 6, 16, 30, tzinfo=timezone.utc)
    hours = 10.5 if summer_start <= moment < summer_end else 9.5
    return moment.astimezone(timezone(timedelta(hours=hours)))


START = datetime.fromisoformat(f"{FIRST_MONTH}-01T00:00:00+09:30")
YEAR = range(366 * 48)
TIMES = [in_adelaide(START + HALF_HOUR * at) for at in YEAR]
ON_THE_CLOCK = [time.replace(tzinfo=None) for time in TIMES]
MONTHS = sorted({f"{time:%Y-%m}" for time in TIMES})


def covers(hours, time):
    clock = f"{time.hour:02}:{time.minute:02}"
    start, end = hours["from"], hours["to"]
    in_time = start <= clock < end if start < end else not end <= clock < start
    return in_time and DAYS[time.weekday()] in hours["days"] and time.month in hours["months"]


def allows(hours, time):
    """A load's hours that run through midnight belong to the day on which they begin."""
    clock = f"{time.hour:02}:{time.minute:02}"
    if not clock < hours["to"] < hours["from"]:
        return covers(hours, time)
    day = time.date() - timedelta(days=1)
    return DAYS[day.weekday()] in hours["days"] and day.month in hours["months"]
IN_MONTH = {month: [at for at in YEAR if TIMES[at].month == int(month[5:])] for month in MONTHS}
