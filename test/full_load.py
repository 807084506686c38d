#!/usr/bin/env python3
"""Runs a full quota of tasks beside as many retired ones as are remembered, with the largest
numbers, and with so little room that each retired task decides an answer."""
from bisect import bisect_left
from fractions import Fraction

from harness import FIRST, MAX_RETIRED, MAX_TASKS, Client, Server, timed

# The tasks from FIRST up to MIDDLE are retired, with the ends 1, 2, 3 and so on.
MIDDLE = FIRST + MAX_RETIRED
LAST = MIDDLE + MAX_TASKS


def room(time, registered_up_to):
    return 1 - Fraction(1, FIRST + time) + Fraction(1, registered_up_to)


BANDWIDTH = room(MAX_RETIRED, LAST)


def register(n):
    start = bisect_left(range(MAX_RETIRED), True, key=lambda time: room(time, n + 1) >= BANDWIDTH)
    assert operator.ask(f"TASK {n:064} 1 {n * (n + 1)}") == f"OK {start}"


with Server("--initial-bandwidth", str(BANDWIDTH)) as server:
    operator = Client("operator")
    with timed("tasks and retirements"):
        for n in range(FIRST, LAST - MAX_RETIRED - 1):
            assert operator.ask(f"TASK {n:064} 1 {n * (n + 1)}") == "OK 0"
        for n in range(FIRST, MIDDLE):
            assert operator.ask(f"RETIRE {n:064} {n - FIRST + 1}") == "OK"

    with timed("tasks that wait"):
        for n in range(LAST - MAX_RETIRED - 1, LAST):
            register(n)

    with timed("raises that are held"):
        assert operator.ask("BANDWIDTH 1/2") == "OK"
        for end in range(1, MAX_RETIRED + 1, 9):
            assert operator.ask(f"BANDWIDTH {room(end, LAST)}") == f"ERR held {end}"

    with timed("replacements"):
        for end, n in enumerate(range(MIDDLE, MIDDLE + MAX_RETIRED), start=MAX_RETIRED + 1):
            assert operator.ask(f"REPLACE {n:064} 2 {n * (n + 1)} {end}") == f"OK {end}"

    schedule = operator.schedule()
    assert len(schedule) == 4 + MAX_TASKS + MAX_RETIRED
    for restart in [server.restart_from_log, server.restart_from_snapshot]:
        restart()
        assert Client("operator").schedule() == schedule
