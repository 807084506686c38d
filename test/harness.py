"""Starts the built server and talks to it, for the scripts in this folder."""
import os
import resource
import socket
import subprocess

PORT = int(os.environ["PORT"])
TOKENS = {"node": "token-of-the-first-node", "operator": "token-of-the-operator"}

# The server takes as many clients as it has file descriptors for.
MAX_FILES = 256


def limit_files():
    resource.setrlimit(resource.RLIMIT_NOFILE, (MAX_FILES, MAX_FILES))


def start_server(*arguments, **popen_options):
    server = subprocess.Popen(
        [os.environ["PROGRAM"], "--listen", f"127.0.0.1:{PORT}", *arguments],
        env={
            **os.environ,
            "NODE_TOKENS": f"pump:{TOKENS['node']}",
            "OPERATOR_TOKENS": f"ann:{TOKENS['operator']}",
        },
        stdout=subprocess.PIPE,
        **popen_options,
    )
    assert server.stdout.readline().startswith(b"listening on"), "the server didn't start"
    return server


class Client:
    """Connects, and signs in if it's given a role."""

    def __init__(self, role=None):
        self.socket = socket.create_connection(("127.0.0.1", PORT), timeout=60)
        self.replies = self.socket.makefile()
        if role:
            assert self.sign_in(role) == "OK"

    def sign_in(self, role):
        return self.ask(f"AUTH {role} {TOKENS[role]}")

    def close(self):
        self.replies.close()
        self.socket.close()

    def ask(self, request):
        self.socket.sendall(f"{request}\n".encode())
        return self.replies.readline().strip()

    def schedule(self):
        count = int(self.ask("SCHEDULE").removeprefix("OK "))
        return [self.replies.readline().strip() for _ in range(count)]
