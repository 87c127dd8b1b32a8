#!/usr/bin/env python3
"""Checks that an app may close its sending side, and read its replies six minutes later.

The gate doesn't run this. After `stet build`: PROGRAM=tmp/main PORT=9000 slow/late_reader.py
"""
import pathlib
import socket
import sys
import time

sys.path.insert(0, str(pathlib.Path(__file__).parent.parent / "test"))
from client import Client, server

with server():
    clients = {count: Client() for count in [30, 60, 100, 150, 300]}
    for count, client in clients.items():
        client.upload(client.year["from"], [100] * 17520)
        client.until("accepted")
        plans = [{"name": f"p{n}", "cents_per_kwh": 25} for n in range(count)]
        client.send(1, "compare", plans=plans)
        client.socket.shutdown(socket.SHUT_WR)

    time.sleep(6 * 60)
    for count, client in clients.items():
        replies = list(client.replies())
        assert [reply["reply"] for reply in replies] == ["opened"] + ["month"] * 12 + ["ranking"]
        assert [plan["annual_cents"] for plan in replies[-1]["plans"]] == [43_800] * count
