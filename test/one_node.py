#!/usr/bin/env python3
"""Has one node try to fill the built server, and checks that others can still sign in."""
import time

from harness import Client, Server, limit_files

MAX_PER_NODE = 16

with Server(preexec_fn=limit_files):
    pump = [Client("node") for _ in range(MAX_PER_NODE)]
    extras = [Client() for _ in range(50)]
    for extra in extras:
        assert extra.sign_in("node") == "ERR busy"

    time.sleep(1.5)
    others = [Client("node", 1)] + [Client("operator") for _ in range(40)]
    for client in pump:
        assert client.ask("JOB 0 0") == "OK 0"

    pump[0].close()
    assert pump[1].ask("NOPE") == "ERR unknown"
    pump[1].close()
    time.sleep(1.5)
    pump[:2] = [Client("node"), Client("node")]
    assert Client().sign_in("node") == "ERR busy"
