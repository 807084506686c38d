#!/usr/bin/env python3
"""Corrects ends when one more task has been retired than the server remembers."""
from harness import MAX_RETIRED, Client, Server

with Server("--initial-bandwidth", "1/4") as server:
    operator = Client("operator")
    for n in range(1, MAX_RETIRED + 2):
        assert operator.ask(f"TASK t{n} 1 1000000") == "OK 0"
    for n in range(1, MAX_RETIRED + 2):
        assert operator.ask(f"RETIRE t{n} 500") == "OK"

    assert operator.ask("END t1 500 0") == "ERR missing"
    assert operator.ask("END t1001 500 0") == "OK"
    assert operator.ask("TASK x 1 1000000") == "OK 500"
    schedule = operator.schedule()
    assert len(schedule) == 1_005
    assert schedule[5:7] == ["retired t1001 1 1000000 0 0", "retired t2 1 1000000 0 500"]

    server.restart_from_snapshot()
    operator = Client("operator")
    assert operator.schedule() == schedule
    assert operator.ask("END t1001 0 600") == "OK"
    assert operator.schedule()[-1] == "retired t1001 1 1000000 0 600"
