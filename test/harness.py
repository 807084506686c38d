"""Starts the built server and talks to it, for the scripts in this folder."""
import os
import resource
import socket
import subprocess

PORT = int(os.environ["PORT"])

# The server takes as many clients as it has file descriptors for.
MAX_FILES = 256

# There are enough nodes for each client to be one of its own.
NODES = MAX_FILES


def token(role, number=0):
    return f"token-of-{role}-number-{number}"


def limit_files():
    resource.setrlimit(resource.RLIMIT_NOFILE, (MAX_FILES, MAX_FILES))


def start_server(*arguments, **popen_options):
    server = subprocess.Popen(
        [os.environ["PROGRAM"], "--listen", f"127.0.0.1:{PORT}", *arguments],
        env={
            **os.environ,
            "NODE_TOKENS": ",".join(f"node-{n}:{token('node', n)}" for n in range(NODES)),
            "OPERATOR_TOKENS": f"ann:{token('operator')}",
        },
        stdout=subprocess.PIPE,
        **popen_options,
    )
    assert server.stdout.readline().startswith(b"listening on"), "the server didn't start"
    return server


class Client:
    """Connects, and signs in if it's given a role."""

    def __init__(self, role=None, number=0):
        self.socket = socket.create_connection(("127.0.0.1", PORT), timeout=60)
        self.replies = self.socket.makefile()
        if role:
            assert self.sign_in(role, number) == "OK"

    def sign_in(self, role, number=0):
        return self.ask(f"AUTH {role} {token(role, number)}")

    def close(self):
        self.replies.close()
        self.socket.close()

    def ask(self, request):
        self.socket.sendall(f"{request}\n".encode())
        return self.replies.readline().strip()

    def schedule(self):
        count = int(self.ask("SCHEDULE").removeprefix("OK "))
        return [self.replies.readline().strip() for _ in range(count)]
