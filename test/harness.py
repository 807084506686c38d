"""Starts the built server and talks to it, for the scripts in this folder."""
import os
import resource
import socket
import subprocess
import time
from contextlib import contextmanager

PORT = int(os.environ["PORT"])

# The server's quotas.
MAX_TASKS = 10_000
MAX_RETIRED = 1_000
MAX_JOBS = 1_000

LARGEST = 2**63 - 1

# Task n can cost 1 and have a period of n (n + 1), so that those from a up to b use exactly
# 1/a - 1/b. From this n on, such periods are nearly the largest.
FIRST = 3_000_000_000

# The server takes as many clients as it has file descriptors for.
MAX_FILES = 256

# There are enough nodes for each client to be one of its own.
NODES = MAX_FILES


def token(role, number=0):
    return f"token-of-{role}-number-{number}"


def limit_files():
    resource.setrlimit(resource.RLIMIT_NOFILE, (MAX_FILES, MAX_FILES))


@contextmanager
def timed(name):
    began = time.monotonic()
    yield
    print(f"{name}: {time.monotonic() - began:.2f} s", flush=True)


class Server:
    """Runs for as long as its `with` block does."""

    def __init__(self, *arguments, **popen_options):
        self.start(*arguments, **popen_options)

    def __enter__(self):
        return self

    def __exit__(self, *_):
        self.kill()

    def start(self, *arguments, **popen_options):
        self.process = subprocess.Popen(
            [os.environ["PROGRAM"], "--listen", f"127.0.0.1:{PORT}", *arguments],
            env={
                **os.environ,
                "NODE_TOKENS": ",".join(f"node-{n}:{token('node', n)}" for n in range(NODES)),
                "OPERATOR_TOKENS": f"ann:{token('operator')}",
            },
            stdout=subprocess.PIPE,
            **popen_options,
        )
        assert self.process.stdout.readline().startswith(b"listening on"), "it didn't start"

    def kill(self):
        self.process.kill()
        self.process.wait()

    def restart_from_log(self):
        """Kills the server, and starts it with the default options."""
        self.kill()
        with timed("start from the log"):
            self.start()

    def restart_from_snapshot(self):
        """Shuts the server down, and starts it with the default options."""
        self.process.terminate()
        assert self.process.wait(30) == 0
        with timed("start from a snapshot"):
            self.start()


class Client:
    """Connects, and signs in if it's given a role."""

    def __init__(self, role=None, number=0):
        self.socket = socket.create_connection(("127.0.0.1", PORT), timeout=60)
        self.replies = self.socket.makefile()
        if role:
            assert self.sign_in(role, number) == "OK"

    def sign_in(self, role, number=0):
        return self.ask(f"AUTH {role} {token(role, number)}")

    def close(self):
        self.replies.close()
        self.socket.close()

    def ask(self, request):
        self.socket.sendall(f"{request}\n".encode())
        return self.replies.readline().strip()

    def schedule(self):
        count = int(self.ask("SCHEDULE").removeprefix("OK "))
        return [self.replies.readline().strip() for _ in range(count)]
