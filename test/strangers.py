#!/usr/bin/env python3
"""Fills the built server with strangers that go on sending after they're refused."""
import threading
import time
from contextlib import suppress

from harness import Client, Server, limit_files

STRANGERS = 200

# The server has room for a few more than this.
NODES = 90


def keep_sending(strangers, stop):
    while not stop.wait(0.02):
        for stranger in list(strangers):
            with suppress(ConnectionError):
                stranger.socket.send(b"x")


def check_flood(first_line, refusal):
    strangers, stop = [], threading.Event()
    sender = threading.Thread(target=keep_sending, args=(strangers, stop))
    sender.start()
    try:
        while len(strangers) < STRANGERS:
            stranger = Client()
            reply = stranger.ask(first_line)
            strangers.append(stranger)
            if reply == "ERR busy" and len(strangers) > NODES:
                break
            assert reply == refusal, reply

        time.sleep(1.5)
        for node in [Client("node", number) for number in range(NODES)]:
            node.close()
    finally:
        stop.set()
        sender.join()
        for stranger in strangers:
            stranger.close()


with Server(preexec_fn=limit_files):
    check_flood("AUTH node nope", "ERR denied")
    check_flood("x" * 2_000, "ERR unknown")
