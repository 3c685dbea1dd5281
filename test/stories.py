#!/usr/bin/env python3
"""Finishes one game more than the built server keeps stories for, and then tries every key.

PROGRAM and PORT say what to start and where.
"""
import os
import socket
import subprocess

PORT = int(os.environ["PORT"])
MAX_STORIES = 5000
GAME_OVER = "That game is over. Type join TABLE NAME to play again.\n"
NO_SEAT = "Refused: No seat at that table has that key.\n"
NO_TABLE = "Refused: You aren't at a table. Type join TABLE NAME.\n"


class Guest:
    def __init__(self):
        self.socket = socket.create_connection(("127.0.0.1", PORT), timeout=30)
        self.ask("", "or help.\n")

    def ask(self, lines, *endings):
        """Sends the lines, and reads until all that has come ends in one of these ways."""
        self.socket.sendall(f"{lines}\n".encode())
        reply = ""
        while not reply.endswith(endings):
            more = self.socket.recv(1 << 16).decode()
            assert more, reply
            reply += more
        return reply


def finish_game(table, guests):
    """The first guest finishes a game that the others leave. Returns their rejoin and the story."""
    lines = []
    for number, guest in enumerate(guests):
        reply = guest.ask(f"join {table} p{number}\nhand", "Type start to deal one.\n")
        lines.append(reply[reply.index(f"rejoin {table} ") :].splitlines()[0])

    guests[0].ask("start\nstart", "The game has already started.\n")
    for guest in guests[1:]:
        guest.ask("leave", f"You leave table {table}.\n")

    reply = guests[0].ask("pass\nskip\n" * 12 + "leave\nhand", NO_TABLE)
    return lines[0], reply[reply.index("Hold tight!") : reply.index("Type start to play again.")]


server = subprocess.Popen(
    [os.environ["PROGRAM"], "--listen", f"127.0.0.1:{PORT}"], stdout=subprocess.PIPE
)
try:
    assert server.stdout.readline().startswith(b"listening on")
    guests = [Guest() for _ in range(3)]
    games = [finish_game(f"table{number}", guests) for number in range(MAX_STORIES + 1)]
    for number, (rejoin, story) in enumerate(games):
        expected = story + GAME_OVER if number > 0 else NO_SEAT
        assert guests[0].ask(rejoin, GAME_OVER, NO_SEAT) == expected, number

    server.terminate()
    assert server.wait(10) == 0
finally:
    server.kill()
