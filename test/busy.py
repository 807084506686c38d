#!/usr/bin/env python3
"""Fills the built server with clients, and checks what becomes of one more."""
import time

from harness import MAX_FILES, Client, Server, limit_files, token


def fill_server():
    clients = []
    for number in range(MAX_FILES):
        client = Client()
        reply = client.sign_in("node", number)
        if reply != "OK":
            assert reply == "ERR busy", reply
            client.close()
            return clients
        clients.append(client)
    raise AssertionError("no client was turned away")


def sign_in_once_there_is_room():
    for _ in range(100):
        client = Client()
        reply = client.sign_in("node")
        if reply == "OK":
            return client
        assert reply == "ERR busy", reply
        client.close()
        time.sleep(0.1)
    raise AssertionError("a client left, but no room was made")


with Server(preexec_fn=limit_files):
    clients = fill_server()

    # One more is told so, its connection closes, and its job isn't run.
    extra = Client()
    assert extra.ask(f"AUTH node {token('node')}\nJOB 0 1") == "ERR busy"
    assert extra.replies.read() == ""
    extra.close()

    # Those that had signed in keep their places.
    for count, client in enumerate(clients, start=1):
        assert client.ask("JOB 0 1") == f"OK {10 * count}"

    clients[0].close()
    assert sign_in_once_there_is_room().ask("JOB 0 1") == f"OK {10 * (len(clients) + 1)}"
