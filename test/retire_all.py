#!/usr/bin/env python3
"""Retires a full quota of tasks, which is ten times as many as the server remembers."""
import time

from harness import MAX_TASKS, Client, Server, timed

with Server("--initial-bandwidth", "1/4") as server:
    operator = Client("operator")
    for n in range(1, MAX_TASKS + 1):
        assert operator.ask(f"TASK t{n} 1 1000000") == "OK 0"
    assert operator.ask("TASK x 1 1000000") == "ERR full"
    assert operator.ask("REPLACE t10000 2 1000000 1") == "OK 1"

    began = time.monotonic()
    with timed("retirements"):
        for n in range(1, MAX_TASKS + 1):
            assert operator.ask(f"RETIRE t{n} {n}") == "OK"
    assert time.monotonic() - began < 60

    server.restart_from_snapshot()
    operator = Client("operator")
    assert operator.ask("TASK x 1 1000000") == "OK 9000"
    assert operator.ask("BANDWIDTH 1/2") == "ERR held 9000"
    schedule = operator.schedule()
    assert len(schedule) == 1_005 and schedule[5] == "retired t9001 1 1000000 0 9001"
