#!/usr/bin/env python3
"""Stops reading from the built server, in real time, for about ten minutes.

Talk must not cost Ann her seat, but 64 KB of unsent output must end her connection.
After `stet build`, run it as: PROGRAM=tmp/main PORT=9000 slow/stall.py
"""
import sys
import time
from concurrent.futures import ThreadPoolExecutor
from pathlib import Path

sys.path.insert(0, str(Path(__file__).resolve().parent.parent / "test"))
from harness import Guest, running_server

TALK = f"say {'x' * 252}\n" * 125


def flood(table, rounds):
    eve = Guest()
    for number in range(rounds):
        if number >= 15:
            time.sleep(6)
        assert f"At table {table}: Ann, Eve." in eve.ask(f"join {table} Eve\n{TALK}leave")


def keeps_her_seat():
    ann = Guest()
    ann.join("castle", "Ann")
    flood("castle", 45)
    news = ann.ask("say Back")
    assert news.count("Eve sits down.") == news.count("Eve leaves.") == 45
    assert news.count("Eve says: ") < 45 * 125, "the flood didn't fill her socket"
    assert news.endswith("Ann says: Back\n")


def is_cut_off_by_other_news():
    ann, bea = Guest(), Guest()
    rejoin = ann.join("tower", "Ann")
    flood("tower", 25)
    bea.join("tower", "Bea")
    others = [Guest() for _ in range(4)]
    lines = [guest.join("tower", f"sixteen-letters{at}") for at, guest in enumerate(others)]
    news = bea.ask("start")

    # Talk has left her 32 KB behind. These four add 4 KB a minute.
    while "Ann is away." not in news:
        assert len(news) < 38 << 10
        for guest in others:
            guest.socket.close()
        time.sleep(6)
        others = [Guest() for _ in lines]
        for guest, line in zip(others, lines):
            guest.ask(line)
        news += bea.ask("")

    assert len(news) > 30 << 10
    assert "Ann is back." in Guest().ask(rejoin)


with running_server():
    with ThreadPoolExecutor() as pool:
        for run in [pool.submit(keeps_her_seat), pool.submit(is_cut_off_by_other_news)]:
            run.result()
