#!/usr/bin/env python3
"""Checks that the server holds a connection that's ending until the app's machine has its replies.

Linux gives up after some minutes on what's left in a socket that no process holds. Its table of
sockets shows at once whether that could happen, where slow/late_reader.py has to wait.
"""
import os
import socket
import sys
import time
from collections import namedtuple
from contextlib import suppress

from client import Client, server

if not os.path.exists("/proc/net/tcp"):
    with open(os.environ["SKIP_FILE"], "w") as reason:
        reason.write("this needs Linux's table of sockets")
    sys.exit()

ServerEnd = namedtuple("ServerEnd", "undelivered_bytes is_held")


def server_end(client):
    ports = [int(os.environ["PORT"]), client.socket.getsockname()[1]]
    with open("/proc/net/tcp") as table:
        for row in map(str.split, table.readlines()[1:]):
            if [int(address.split(":")[1], 16) for address in row[1:3]] == ports:
                return ServerEnd(int(row[4].split(":")[0], 16), is_held=row[9] != "0")
    return ServerEnd(0, is_held=False)


# Each way of ending leaves about `size` times 2 KB unread, and returns the replies that are due.


def close_sending_side(client, size, half_hours=17520):
    client.upload(client.year["from"], [100] * half_hours)
    client.send(1, "compare", plans=[{"name": f"p{n}", "cents_per_kwh": 25} for n in range(size)])
    client.socket.shutdown(socket.SHUT_WR)
    return ["accepted", "opened"] + ["month"] * 12 + ["ranking"]


def close_before_the_year_ends(client, size):
    return close_sending_side(client, size, half_hours=17519)[:-2] + ["unfinished_upload"]


def send_nonsense(client, size, line=b"hello", code="malformed"):
    client.upload(client.year["from"], [100, None] * 25 * size)
    client.send(1, "finish")
    client.socket.sendall(line + b"\n")
    return ["accepted", "finished", code]


def send_long_line(client, size):
    return send_nonsense(client, size, b" " * ((1 << 20) + 1), "too_long")


ENDINGS = [close_sending_side, close_before_the_year_ends, send_nonsense, send_long_line]
SIZES = [1, 30, 60, 100, 150, 300]


def kinds(client):
    return [reply.get("code", reply["reply"]) for reply in client.replies()]


def no_reply_is_left_to_the_system(_):
    apps = [(Client(), end, size) for end in ENDINGS for size in SIZES]
    due = [end(client, size) for client, end, size in apps]
    time.sleep(5)  # The listener may wait for two seconds before it closes a socket.

    ends = {(end.__name__, size): server_end(client) for client, end, size in apps}
    waiting = {case: end for case, end in ends.items() if end.undelivered_bytes}
    assert waiting, "the apps' machine took every reply, so nothing was tried"
    let_go = [case for case, end in waiting.items() if not end.is_held]
    assert not let_go, let_go
    assert [kinds(client) for client, _, _ in apps] == due


def wait_until(condition, what):
    deadline = time.monotonic() + 20
    while not condition():
        assert time.monotonic() < deadline, what
        time.sleep(0.05)


def open_sockets(process):
    count = 0
    for file in os.scandir(f"/proc/{process.pid}/fd"):
        with suppress(FileNotFoundError):  # It has just been closed.
            count += os.readlink(file).startswith("socket:")
    return count


def an_app_that_has_gone_or_has_its_replies_gives_up_its_place(process):
    before = open_sockets(process)
    for stay in [0, 3]:
        apps = [(Client(), end, size) for end in ENDINGS for size in SIZES]
        for client, end, size in apps:
            end(client, size)
        time.sleep(stay)
        for client, _, _ in apps:
            client.lines.close()
            client.socket.close()
        wait_until(lambda: open_sockets(process) == before, "an app left, and kept its place")

    for end in ENDINGS:
        client = Client()
        due = end(client, 150)
        assert kinds(client) == due
        wait_until(lambda: open_sockets(process) == before, "a served app kept its place")


def an_app_may_write_on_after_a_bad_line_before_it_reads(_):
    client = Client()
    due = send_nonsense(client, 150)
    client.socket.sendall(b" " * (64 << 20))
    assert kinds(client) == due


def a_shutdown_does_not_wait_for_a_late_reader_or_reset_it(process):
    client = Client()
    due = close_sending_side(client, 100)
    time.sleep(1)
    process.terminate()
    assert process.wait(5) == 0
    assert kinds(client) == due


for check in [
    no_reply_is_left_to_the_system,
    an_app_that_has_gone_or_has_its_replies_gives_up_its_place,
    an_app_may_write_on_after_a_bad_line_before_it_reads,
    a_shutdown_does_not_wait_for_a_late_reader_or_reset_it,
]:
    with server() as process:
        check(process)
