#!/usr/bin/env python3
"""Plays against the built server over real sockets. PROGRAM and PORT say what to start and where."""
import asyncio
import os
import subprocess

PORT = int(os.environ["PORT"])
TABLES = 50


class Player:
    def __init__(self, name):
        self.name = name

    async def connect(self):
        self.reader, self.writer = await asyncio.open_connection("127.0.0.1", PORT)

    def send(self, line):
        self.writer.write(f"{line}\n".encode())

    async def read_until(self, text):
        return (await self.reader.readuntil(text.encode())).decode()


async def run_table(number):
    players = [Player(f"player{seat}") for seat in range(3 + number % 4)]
    for player in players:
        await player.connect()
        player.send(f"join table{number} {player.name}")
        await player.read_until(f"{player.name} sits down.")

    for player in players:
        player.send("quit")
        await player.read_until("Goodbye!\n")
        player.writer.close()


async def run_tables():
    await asyncio.wait_for(asyncio.gather(*map(run_table, range(TABLES))), 50)


server = subprocess.Popen(
    [os.environ["PROGRAM"], "--listen", f"127.0.0.1:{PORT}"], stdout=subprocess.PIPE
)
try:
    assert server.stdout.readline().startswith(b"listening on")
    asyncio.run(run_tables())
    server.terminate()
    assert server.wait(10) == 0
finally:
    server.kill()
