"""Starts the built server for the scripts beside this one. The test runner sets PROGRAM and PORT."""
import os
import socket
import subprocess
from contextlib import contextmanager

TOKEN = "ana-0123456789abcdef"


@contextmanager
def running_server():
    """The server is killed at the end, and leaves its data in the current folder."""
    command = [os.environ["PROGRAM"], "--listen", f"127.0.0.1:{os.environ['PORT']}"]
    environment = {**os.environ, "TOKENS": f"ana:{TOKEN}"}
    with subprocess.Popen(command, env=environment, stdout=subprocess.PIPE) as server:
        try:
            assert server.stdout.readline().startswith(b"listening")
            yield
        finally:
            server.kill()


def connect(timeout):
    return socket.create_connection(("127.0.0.1", int(os.environ["PORT"])), timeout=timeout)
