#!/usr/bin/env python3
"""Stops reading from the built server, in real time, for about ten minutes.

Talk must not cost Ann her seat, but 64 KB of unsent output must end her connection.
PROGRAM and PORT say what to start and where.
"""
import os
import socket
import subprocess
import time
from concurrent.futures import ThreadPoolExecutor

PORT = int(os.environ["PORT"])
TALK = f"say {'x' * 252}\n" * 125
NO_COMMAND = "Refused: That isn't a command. Type help for the list.\n"


class Guest:
    def __init__(self):
        self.socket = socket.create_connection(("127.0.0.1", PORT), timeout=30)

    def ask(self, lines):
        """Sends the lines, and returns all that comes until the last has been answered."""
        self.socket.sendall(f"{lines}\n?\n".encode())
        reply = b""
        while NO_COMMAND.encode() not in reply:
            more = self.socket.recv(1 << 16)
            assert more, reply[-200:]
            reply += more
        return reply.decode().replace(NO_COMMAND, "")

    def join(self, table, name):
        """Returns the line that brings the seat back."""
        reply = self.ask(f"join {table} {name}")
        return reply[reply.index(f"rejoin {table} ") :].splitlines()[0]


def flood(table, rounds):
    eve = Guest()
    for number in range(rounds):
        if number >= 15:
            time.sleep(6)
        assert f"At table {table}: Ann, Eve." in eve.ask(f"join {table} Eve\n{TALK}leave")


def keeps_her_seat():
    ann = Guest()
    ann.join("castle", "Ann")
    flood("castle", 45)
    news = ann.ask("say Back")
    assert news.count("Eve sits down.") == news.count("Eve leaves.") == 45
    assert news.count("Eve says: ") < 45 * 125, "the flood didn't fill her socket"
    assert news.endswith("Ann says: Back\n")


def is_cut_off_by_other_news():
    ann, bea = Guest(), Guest()
    rejoin = ann.join("tower", "Ann")
    flood("tower", 25)
    bea.join("tower", "Bea")
    others = [Guest() for _ in range(4)]
    lines = [guest.join("tower", f"sixteen-letters{at}") for at, guest in enumerate(others)]
    news = bea.ask("start")

    # Talk has left her 32 KB behind. These four add 4 KB a minute.
    while "Ann is away." not in news:
        assert len(news) < 38 << 10
        for guest in others:
            guest.socket.close()
        time.sleep(6)
        others = [Guest() for _ in lines]
        for guest, line in zip(others, lines):
            guest.ask(line)
        news += bea.ask("")

    assert len(news) > 30 << 10
    assert "Ann is back." in Guest().ask(rejoin)


server = subprocess.Popen(
    [os.environ["PROGRAM"], "--listen", f"127.0.0.1:{PORT}"], stdout=subprocess.PIPE
)
try:
    assert server.stdout.readline().startswith(b"listening on")
    with ThreadPoolExecutor() as pool:
        for run in [pool.submit(keeps_her_seat), pool.submit(is_cut_off_by_other_news)]:
            run.result()

    server.terminate()
    assert server.wait(10) == 0
finally:
    server.kill()
