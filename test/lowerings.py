#!/usr/bin/env python3
"""Gives each task of a full quota a lowering of its own, which it fits beside exactly."""
from fractions import Fraction

from harness import FIRST, MAX_TASKS, Client, Server


def room_beside(count):
    return 1 - Fraction(1, FIRST) + Fraction(1, FIRST + count)


with Server("--initial-bandwidth", "1/1") as server:
    operator = Client("operator")
    for count in range(1, MAX_TASKS + 1):
        assert operator.ask(f"JOB {count} 0") == f"OK {count}"
        assert operator.ask(f"BANDWIDTH {room_beside(count)}") == "OK"

    # Half of the tasks come after the lowerings were loaded from a snapshot.
    for count, n in enumerate(range(FIRST, FIRST + MAX_TASKS), start=1):
        assert operator.ask(f"TASK t{count} 1 {n * (n + 1)}") == f"OK {count}"
        if count == MAX_TASKS // 2:
            server.restart_from_snapshot()
            operator = Client("operator")
