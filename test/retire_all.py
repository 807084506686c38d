#!/usr/bin/env python3
"""Retires a full quota of tasks, which is ten times as many as the server remembers."""
import time

from harness import Client, start_server

MAX_TASKS = 10_000

server = start_server("--initial-bandwidth", "1/4")
try:
    operator = Client("operator")
    for n in range(1, MAX_TASKS + 1):
        assert operator.ask(f"TASK t{n} 1 1000000") == "OK 0"
    assert operator.ask("TASK x 1 1000000") == "ERR full"
    assert operator.ask("REPLACE t10000 2 1000000 1") == "OK 1"

    began = time.monotonic()
    for n in range(1, MAX_TASKS + 1):
        assert operator.ask(f"RETIRE t{n} {n}") == "OK"
    seconds = time.monotonic() - began
    print(f"retirements: {seconds:.2f} s")
    assert seconds < 60

    server.terminate()
    assert server.wait(30) == 0
    server = start_server()
    operator = Client("operator")
    assert operator.ask("TASK x 1 1000000") == "OK 9000"
    assert operator.ask("BANDWIDTH 1/2") == "ERR held 9000"
    schedule = operator.schedule()
    assert len(schedule) == 1_005 and schedule[5] == "retired t9001 1 1000000 0 9001"
finally:
    server.kill()
    server.wait()
