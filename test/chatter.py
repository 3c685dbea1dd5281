#!/usr/bin/env python3
"""Floods a table of the built server with the longest remarks, while one player reads nothing.

PROGRAM and PORT say what to start and where.
"""
import os
import socket
import subprocess

PORT = int(os.environ["PORT"])
REMARK = "é" * 126
FLOOD = f"say {REMARK}\n" * 200
SHOWN = f"Eve says: {REMARK}\n"
NO_COMMAND = "Refused: That isn't a command. Type help for the list.\n"


class Guest:
    def __init__(self):
        self.socket = socket.create_connection(("127.0.0.1", PORT), timeout=30)

    def ask(self, lines):
        """Sends the lines, and returns all that comes until the last has been answered."""
        self.socket.sendall(f"{lines}\n?\n".encode())
        reply = b""
        while not reply.endswith(NO_COMMAND.encode()):
            more = self.socket.recv(1 << 16)
            assert more, reply[-200:]
            reply += more
        return reply.decode().removesuffix(NO_COMMAND)


server = subprocess.Popen(
    [os.environ["PROGRAM"], "--listen", f"127.0.0.1:{PORT}"], stdout=subprocess.PIPE
)
try:
    assert server.stdout.readline().startswith(b"listening on")
    ann, cy, eve = Guest(), Guest(), Guest()
    ann.ask("join castle Ann\nrobot")
    cy.ask("join tower Cy")

    # Each new seat has a new allowance, so this is more than Ann's socket and outbox can hold.
    for _ in range(27):
        assert eve.ask(f"join castle Eve\n{FLOOD}leave").count(SHOWN) == 125
    assert ann.ask("").count("Eve leaves.") == 27

    # Nobody sits down during a game, so there a flood soon ends.
    eve.ask("join castle Eve\nstart")
    ann.ask("")
    said = sum(eve.ask(FLOOD).count(SHOWN) for _ in range(500))
    assert 125 <= said < 135, said
    assert ann.ask("say Enough") == SHOWN * said + "Ann says: Enough\n"

    # News gets through while she's halfway through a line that no connection could hold.
    ann.socket.sendall(b"say " + b"x" * (100 << 20))
    eve.ask("leave")
    assert ann.socket.recv(1 << 16).startswith(b"Eve leaves the game.")
    assert ann.ask(" quit").count("Refused: That line is too long.") == 1
    assert "The secret endings:" in ann.ask("pass\n" * 4)
    assert cy.ask("") == ""

    server.terminate()
    assert server.wait(10) == 0
finally:
    server.kill()
