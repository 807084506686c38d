#!/usr/bin/env python3
"""Moves an end past the starts of a full quota of tasks, as many retired ones as are remembered,
and as many jobs as are kept. All have different times, and the tasks have the largest periods."""
from harness import LARGEST, MAX_JOBS, MAX_RETIRED, MAX_TASKS, Client, Server, timed


def period(n):
    return LARGEST - n


with Server("--initial-bandwidth", "1/4") as server:
    operator = Client("operator")
    assert operator.ask("TASK half 1 2") == "OK 0"
    assert operator.ask("RETIRE half 1") == "OK"

    # A replacement gives each task a start of its own, and then the old one's end is taken back.
    for n in range(1, MAX_TASKS):
        assert operator.ask(f"TASK {n:064} 0 1") == "OK 0"
        assert operator.ask(f"REPLACE {n:064} 1 {period(n)} {10 * n}") == f"OK {10 * n}"
        assert operator.ask(f"END {n:064} {10 * n} 0") == "OK"
    for n in range(1, MAX_RETIRED - 1):
        end = 10 * (n + MAX_RETIRED) + 5
        assert operator.ask(f"REPLACE {n:064} 2 {period(n)} {end}") == f"OK {end}"

    # This one is the first whose share leaves no room for `half`.
    assert operator.ask("TASK last 0 1") == "OK 0"
    assert operator.ask("REPLACE last 1 4 200000") == "OK 200000"
    for n in range(MAX_JOBS):
        assert operator.ask(f"JOB {100 * n + 3} 1") == f"OK {100 * n + 7}"

    for end, reply in [(200_001, "ERR overload"), (200_000, "OK")]:
        with timed(f"a correction that gets {reply}"):
            assert operator.ask(f"END half 1 {end}") == reply

    schedule = operator.schedule()
    assert len(schedule) == 4 + MAX_TASKS + MAX_RETIRED + MAX_JOBS
    server.restart_from_log()
    assert Client("operator").schedule() == schedule
