"""What the scripts in test/ and slow/ share: the built server, and a guest who talks to it.

PROGRAM and PORT say what to start and where.
"""
import os
import socket
import subprocess
from contextlib import contextmanager

HOST = "127.0.0.1"
PORT = int(os.environ["PORT"])
NO_COMMAND = b"Refused: That isn't a command. Type help for the list.\n"


@contextmanager
def running_server():
    """Runs the server during the block, and then checks that it shuts down cleanly."""
    server = subprocess.Popen(
        [os.environ["PROGRAM"], "--listen", f"{HOST}:{PORT}"], stdout=subprocess.PIPE
    )
    try:
        assert server.stdout.readline().startswith(b"listening on")
        yield
        server.terminate()
        assert server.wait(10) == 0
    finally:
        server.kill()


class Guest:
    """One connection, which reads only when it's asked to."""

    def __init__(self):
        self.socket = socket.create_connection((HOST, PORT), timeout=30)
        assert self.ask("").endswith("or help.\n")

    def ask(self, lines):
        """Sends the lines, and returns all that comes until the last has been answered."""
        # The refusal of a question mark shows where the answers end.
        self.socket.sendall(f"{lines}\n?\n".encode())
        reply = b""
        while NO_COMMAND not in reply:
            more = self.socket.recv(1 << 16)
            assert more, reply[-200:]
            reply += more
        return reply.replace(NO_COMMAND, b"", 1).decode()

    def join(self, table, name):
        """Returns the line that brings the seat back."""
        reply = self.ask(f"join {table} {name}")
        return reply[reply.index(f"rejoin {table} ") :].splitlines()[0]
