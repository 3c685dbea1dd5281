#!/usr/bin/env python3
"""Floods a table of the built server with the longest remarks, while one player reads nothing.

Then it checks that news reaches a player who is 100 MB into a line, and that the line is refused
just once.
"""
from harness import Guest, running_server

REMARK = "é" * 126
FLOOD = f"say {REMARK}\n" * 200
SHOWN = f"Eve says: {REMARK}\n"

with running_server():
    ann, cy, eve = Guest(), Guest(), Guest()
    ann.ask("join castle Ann\nrobot")
    cy.ask("join tower Cy")

    # Each new seat has a new allowance, so this is more than Ann's socket and outbox can hold.
    for _ in range(27):
        assert eve.ask(f"join castle Eve\n{FLOOD}leave").count(SHOWN) == 125
    assert ann.ask("").count("Eve leaves.") == 27

    # Nobody sits down during a game, so there a flood soon ends.
    eve.ask("join castle Eve\nstart")
    ann.ask("")
    said = sum(eve.ask(FLOOD).count(SHOWN) for _ in range(500))
    assert 125 <= said < 135, said
    assert ann.ask("say Enough") == SHOWN * said + "Ann says: Enough\n"

    # News gets through while she's halfway through a line that no connection could hold.
    ann.socket.sendall(b"say " + b"x" * (100 << 20))
    eve.ask("leave")
    assert ann.socket.recv(1 << 16).startswith(b"Eve leaves the game.")
    assert ann.ask(" quit").count("Refused: That line is too long.") == 1
    assert "The secret endings:" in ann.ask("pass\n" * 4)
    assert cy.ask("") == ""
