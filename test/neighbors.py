#!/usr/bin/env python3
"""Checks that one connection's long computation doesn't hold up another's replies."""
import os
from concurrent.futures import ThreadPoolExecutor

from client import Client, server
from samples import FLAT, with_five_months_estimated, with_whole_year


def long_trial(client):
    plan = {**FLAT, "peak_charges": [{"name": "peak", "cents_per_kw": 1}] * 12}
    load = {"name": "load", "profile_wh": [10] * 24, "usual_start": "19:00", "allowed": [{}]}
    client.send(1, "shift", plans=[plan], loads=[load] * 16)


def long_comparison(client):
    band = {"name": "band", "hours": {"to": "00:30"}, "cents_per_kwh": 1}
    plan = {**FLAT, "bands": [band] * 100, "export_bands": [band] * 100}
    client.send(1, "compare", plans=[{**plan, "name": str(n)} for n in range(90)])


def count_answers(neighbor, wait):
    with ThreadPoolExecutor() as threads:
        waiting, answers = threads.submit(wait), 0
        while not waiting.done():
            neighbor.send(1, "finish")
            neighbor.until("finished")
            answers += 1
        waiting.result()
    return answers


def check_neighbor_is_answered(open_long_call):
    busy, neighbor = with_whole_year(), with_whole_year()
    open_long_call(busy)
    busy.until("opened")
    answers = count_answers(neighbor, lambda: busy.until("ranking"))

    # These calls have 13 turns at most, so answering only between turns isn't enough.
    assert answers > 50, f"the neighbor got {answers} answers during {open_long_call.__name__}"


def check_neighbor_is_answered_during_a_late_batch():
    busy, neighbor = with_five_months_estimated(300), with_whole_year()
    busy.upload("2026-06-01T00:00:00Z", [200] * 336, late=True)
    answers = count_answers(neighbor, lambda: busy.until("accepted"))
    assert answers > 50, f"the neighbor got {answers} answers during a late batch"


for cores in ["1", "2", "4"]:
    os.environ["STET_CORES"] = cores
    with server():
        for open_long_call in [long_comparison, long_trial]:
            check_neighbor_is_answered(open_long_call)
        check_neighbor_is_answered_during_a_late_batch()
