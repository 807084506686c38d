#!/usr/bin/env python3
"""Fills the built server to its quotas with the largest numbers, from many clients at once."""
from concurrent.futures import ThreadPoolExecutor
from fractions import Fraction
from math import ceil

from harness import FIRST, LARGEST, MAX_JOBS, MAX_TASKS, Client, Server, timed

CLIENTS = 100

# Together, the tasks use exactly 1/FIRST - 1/LAST.
LAST = FIRST + MAX_TASKS
ROOM = 1 - Fraction(1, FIRST) + Fraction(1, LAST)


def on_every_client(role, work):
    def connect_and_work(index):
        return work(index, Client(role, index if role == "node" else 0))

    with ThreadPoolExecutor(CLIENTS) as pool:
        return list(pool.map(connect_and_work, range(CLIENTS)))


def register_tasks(index, client):
    for n in range(FIRST + index, LAST, CLIENTS):
        assert client.ask(f"TASK {n:064} 1 {n * (n + 1)}") == "OK 0"


def check_tasks():
    on_every_client("node", register_tasks)
    operator = Client("operator")
    assert operator.ask("TASK extra 0 1") == "ERR full"

    # The quota is only for new names.
    for n in [FIRST, LAST - 1]:
        node = Client("node", (n - FIRST) % CLIENTS)
        assert node.ask(f"TASK {n:064} 1 {n * (n + 1)}") == "OK 0"
        assert node.ask(f"TASK {n:064} 0 {n * (n + 1)}") == "ERR exists"
        assert operator.ask(f"TASK {n:064} 1 {n * (n + 1)}") == "ERR exists"

    too_much = Fraction(int(ROOM * LARGEST) + 1, LARGEST)
    assert operator.ask(f"BANDWIDTH {too_much}") == "ERR overload"
    assert operator.ask(f"BANDWIDTH {ROOM}") == "OK"


def check_jobs():
    arrival, cost = 2**62, 10**15

    def submit_jobs(_, client):
        return [client.ask(f"JOB {arrival} {cost}") for _ in range(20)]

    replies = sum(on_every_client("node", submit_jobs), [])
    step = ceil(cost / ROOM)
    assert sorted(replies) == [f"OK {arrival + step * (i + 1)}" for i in range(len(replies))]


def check_reports(expected):
    assert all(on_every_client("operator", lambda _, client: client.schedule() == expected))


# The restarts below have the default limit, which would refuse these jobs if they were new.
with Server("--max-advance", str(LARGEST)) as server:
    with timed("tasks"):
        check_tasks()
    with timed("jobs"):
        check_jobs()
    with timed("one report"):
        schedule = Client("operator").schedule()
    assert len(schedule) == 4 + MAX_TASKS + MAX_JOBS
    with timed("many reports"):
        check_reports(schedule)

    server.restart_from_log()
    assert Client("operator").schedule() == schedule

    server.restart_from_snapshot()
    assert Client("operator").schedule() == schedule
