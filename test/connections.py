#!/usr/bin/env python3
"""Tries what depends on real sockets and real time: the largest inputs, and calls in progress."""
import socket
import time
from datetime import datetime, timedelta

from client import Client, server
from samples import FLAT, with_five_months_estimated, with_whole_year

DISHWASHER = {"name": "dishes", "profile_wh": [600, 400], "usual_start": "19:00", "allowed": [{}]}


def copies(plan, count):
    return [{**plan, "name": str(n).rjust(100, "x")} for n in range(count)]


def an_app_may_write_everything_before_it_reads(_):
    client = Client("2024-01")
    client.send(1, "compare", plans=copies(FLAT, 1000))
    start = datetime.fromisoformat(client.year["from"])
    for hour in range(366 * 24):  # Every other period is missing, which makes the most gaps.
        client.upload((start + timedelta(hours=hour)).isoformat(), [1000, None])
    ranking = client.until("ranking")[-1]
    assert len(ranking["readings"]["missing"]) == 366 * 24
    assert [plan["annual_cents"] for plan in ranking["plans"]] == [366 * 24 * 25] * 1000


def a_thousand_calls_may_be_open(_):
    client = Client()
    for id in range(1, 1001):
        client.send(id, "compare", plans=[{**FLAT, "cents_per_kwh": id}])
    client.upload(client.year["from"], [1000] * 17520)
    rankings = [client.until("ranking")[-1] for _ in range(1000)]
    annual = {ranking["id"]: ranking["plans"][0]["annual_cents"] for ranking in rankings}
    assert annual == {id: id * 17520 for id in range(1, 1001)}


NARROW_HOURS = {"from": "03:00", "to": "03:30"}


def largest_plan():
    top = 100_000
    bands = [{"name": "band", "hours": NARROW_HOURS, "cents_per_kwh": -top}] * 100
    return {
        "cents_per_day": top,
        "cents_per_kwh": top,
        "bands": bands,
        "tiers": [{"name": "tier", "above_kwh": n, "extra_cents_per_kwh": top} for n in range(20)],
        "peak_charges": [{"name": "peak", "cents_per_kw": top}] * 12,
        "export_cents_per_kwh": -top,
        "export_bands": bands,
    }


def the_largest_plans_loads_and_numbers_are_priced(_):
    load = {**DISHWASHER, "profile_wh": [62_500] * 24, "allowed": [NARROW_HOURS] * 15 + [{}]}
    client = with_whole_year(1_000_000)
    for loads in [[load] * 16, [{**load, "profile_wh": [1_000_000] * 48}]]:
        client.send(1, "shift", plans=copies(largest_plan(), 8), loads=loads)
        assert len(client.until("ranking")[-1]["plans"]) == 8


def the_largest_totals_and_estimates_are_priced(_):
    """Only the first week is read. Most months scale its largest readings by ten."""
    client = Client()
    client.upload(client.year["from"], [1_000_000] * 25 + [0] * 311, [1_000_000] * 336)
    client.send(0, "finish")
    totals = [{"month": f"2026-{month:02}", "import_wh": 10**9} for month in range(1, 13)]
    call = {"plans": copies(largest_plan(), 8), "estimate": {"within_weeks": 52, "totals": totals}}
    client.send(1, "compare", **call)
    compared = client.until("ranking")[-1]
    assert compared["estimated"]["scaled_months"] == [total["month"] for total in totals]

    load = {**DISHWASHER, "usual_start": "00:00", "profile_wh": [1_000_000] * 24}
    client.send(1, "shift", loads=[load] * 16, **call)
    _, *outcomes, ranking = client.until("ranking")
    assert ranking["estimated"] == compared["estimated"]
    unshifted = [outcome["unshifted_cents"] for outcome in outcomes]
    assert unshifted == [plan["annual_cents"] for plan in compared["plans"]]


def a_thousand_calls_may_wait_to_estimate_a_year_from_its_last_week(_):
    client = Client()
    for id in range(1, 1001):
        client.send(id, "compare", plans=[FLAT], estimate={"within_weeks": 52})
    start = datetime.fromisoformat(client.year["from"])
    for at in range(365 * 48):
        wh = 1000 if at >= (365 - 7) * 48 else None
        client.upload((start + timedelta(minutes=30 * at)).isoformat(), [wh])
    for _ in range(1000):
        ranking = client.until("ranking")[-1]
        assert ranking["estimated"]["half_hours"] == (365 - 7) * 48
        assert ranking["plans"][0]["annual_cents"] == 17520 * 25


def a_whole_year_may_arrive_late_at_once_or_backward(_):
    for size in [366 * 48, 1]:
        client = Client("2024-01")
        client.send(0, "finish")
        start = datetime.fromisoformat(client.year["from"])
        for at in reversed(range(0, 366 * 48, size)):
            wh = [1_000_000] * size
            client.upload((start + timedelta(minutes=30 * at)).isoformat(), wh, wh, late=True)
        client.send(1, "compare", plans=[FLAT])
        replies = client.until("ranking")
        assert sum(reply.get("filled", 0) for reply in replies) == 366 * 48
        assert replies[-1]["plans"][0]["annual_cents"] == 366 * 48 * 25_000


def a_late_batch_is_checked_against_a_thousand_calls_estimates(_):
    client = with_five_months_estimated(1000)
    for imports, answer in [([200] * 335 + [201], "conflict"), ([200] * 336, "accepted")]:
        client.upload("2026-06-01T00:00:00Z", imports, late=True)
        reply = next(client.replies())
        assert reply.get("code", reply["reply"]) == answer, reply


def a_line_over_the_limit_is_refused(_):
    client = Client()
    client.socket.sendall(b'{"id":1,"call":"finish"}'.ljust(1 << 20) + b"\n")
    client.until("finished")
    client.socket.sendall(b" " * ((1 << 20) + 1) + b"\n")
    assert [reply["code"] for reply in client.replies()] == ["too_long"]


def a_long_trial_can_be_overtaken_and_canceled(_):
    client = with_whole_year()
    load = {**DISHWASHER, "profile_wh": [10] * 24}
    client.send(1, "shift", plans=copies(FLAT, 999), loads=[load] * 16)
    client.until("outcome")
    client.send(2, "compare", plans=[FLAT])
    assert client.until("ranking")[-1]["id"] == 2
    client.send(3, "cancel", target=1)
    assert client.until("error")[-1]["code"] == "canceled"
    assert next(client.replies()) == {"reply": "ok", "id": 3}


def an_app_that_closes_its_sending_side_gets_its_replies(_):
    for periods, months, last in [(17520, 12, "ranking"), (31 * 48, 1, "unfinished_upload")]:
        client = Client()
        client.send(1, "compare", plans=[FLAT])
        client.upload(client.year["from"], [1] * periods)
        client.socket.shutdown(socket.SHUT_WR)
        kinds = [reply.get("code", reply["reply"]) for reply in client.replies()]
        assert kinds == ["opened", "accepted"] + ["month"] * months + [last], kinds


def a_shutdown_lets_a_running_trial_finish(process):
    client = with_whole_year()
    client.send(1, "shift", plans=copies(FLAT, 200), loads=[DISHWASHER])
    client.until("outcome")
    process.terminate()
    client.until("ranking")
    assert [reply["code"] for reply in client.replies()] == ["shutting_down"]
    client.socket.shutdown(socket.SHUT_WR)
    assert process.wait(15) == 0


with server() as process:
    for check in [
        an_app_may_write_everything_before_it_reads,
        a_thousand_calls_may_be_open,
        the_largest_plans_loads_and_numbers_are_priced,
        the_largest_totals_and_estimates_are_priced,
        a_thousand_calls_may_wait_to_estimate_a_year_from_its_last_week,
        a_whole_year_may_arrive_late_at_once_or_backward,
        a_late_batch_is_checked_against_a_thousand_calls_estimates,
        a_line_over_the_limit_is_refused,
        a_long_trial_can_be_overtaken_and_canceled,
        an_app_that_closes_its_sending_side_gets_its_replies,
        a_shutdown_lets_a_running_trial_finish,
    ]:
        began = time.monotonic()
        check(process)
        print(f"{check.__name__}: {time.monotonic() - began:.1f} s", flush=True)
