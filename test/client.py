"""Starts the built server and talks to it, for the scripts beside this file."""
import contextlib
import json
import os
import socket
import subprocess


@contextlib.contextmanager
def server():
    address = "127.0.0.1:" + os.environ["PORT"]
    process = subprocess.Popen([os.environ["PROGRAM"], "--listen", address], stdout=subprocess.PIPE)
    try:
        assert process.stdout.readline().startswith(b"listening")
        yield process
        process.terminate()
        assert process.wait(15) == 0
    finally:
        process.kill()


class Client:
    def __init__(self, first_month="2026-01", time_zone="UTC"):
        self.socket = socket.create_connection(("127.0.0.1", int(os.environ["PORT"])), timeout=120)
        self.lines = self.socket.makefile("rb")
        self.send(0, "begin", first_month=first_month, time_zone=time_zone)
        self.year = self.until("begun")[-1]

    def send(self, id, call, **fields):
        line = json.dumps({"id": id, "call": call, **fields}, separators=(",", ":"))
        self.socket.sendall(line.encode() + b"\n")

    def upload(self, start, import_wh, export_wh=None, **fields):
        fields["from"] = start
        self.send(0, "readings", import_wh=import_wh, export_wh=export_wh, **fields)

    def replies(self):
        return map(json.loads, self.lines)

    def until(self, kind):
        """Returns the replies up to the first of this kind. Any earlier error fails the test."""
        seen = []
        for reply in self.replies():
            seen.append(reply)
            if reply["reply"] == kind:
                return seen
            assert reply["reply"] != "error", reply
        raise AssertionError(f"the connection closed before any {kind}")
