#!/usr/bin/env python3
"""Runs a full quota of tasks beside as many retired ones as are remembered, with the largest
numbers, and with so little room that each retired task decides an answer."""
import time
from bisect import bisect_left
from contextlib import contextmanager
from fractions import Fraction

from harness import Client, start_server

MAX_TASKS = 10_000
REMEMBERED = 1_000

# Task n costs 1 and has a period of n (n + 1), so those from a up to b use exactly 1/a - 1/b. The
# ones before MIDDLE are retired, with the ends 1, 2, 3 and so on.
FIRST = 3_000_000_000
MIDDLE = FIRST + REMEMBERED
LAST = MIDDLE + MAX_TASKS


def room(time, registered_up_to):
    return 1 - Fraction(1, FIRST + time) + Fraction(1, registered_up_to)


BANDWIDTH = room(REMEMBERED, LAST)


def register(n):
    start = bisect_left(range(REMEMBERED), True, key=lambda time: room(time, n + 1) >= BANDWIDTH)
    assert operator.ask(f"TASK {n:064} 1 {n * (n + 1)}") == f"OK {start}"


@contextmanager
def timed(name):
    began = time.monotonic()
    yield
    print(f"{name}: {time.monotonic() - began:.2f} s", flush=True)


server = start_server("--initial-bandwidth", str(BANDWIDTH))
try:
    operator = Client("operator")
    with timed("tasks and retirements"):
        for n in range(FIRST, LAST - REMEMBERED - 1):
            assert operator.ask(f"TASK {n:064} 1 {n * (n + 1)}") == "OK 0"
        for n in range(FIRST, MIDDLE):
            assert operator.ask(f"RETIRE {n:064} {n - FIRST + 1}") == "OK"

    with timed("tasks that wait"):
        for n in range(LAST - REMEMBERED - 1, LAST):
            register(n)

    with timed("raises that are held"):
        assert operator.ask("BANDWIDTH 1/2") == "OK"
        for end in range(1, REMEMBERED + 1, 9):
            assert operator.ask(f"BANDWIDTH {room(end, LAST)}") == f"ERR held {end}"

    with timed("replacements"):
        for end, n in enumerate(range(MIDDLE, MIDDLE + REMEMBERED), start=REMEMBERED + 1):
            assert operator.ask(f"REPLACE {n:064} 2 {n * (n + 1)} {end}") == f"OK {end}"

    schedule = operator.schedule()
    assert len(schedule) == 4 + MAX_TASKS + REMEMBERED
    for stop in ["kill", "terminate"]:
        getattr(server, stop)()
        server.wait(30)
        with timed(f"start after {stop}"):
            server = start_server()
        assert Client("operator").schedule() == schedule
finally:
    server.kill()
    server.wait()
