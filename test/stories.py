#!/usr/bin/env python3
"""Finishes one game more than the built server keeps stories for, and then tries every key."""
from harness import Guest, running_server

MAX_STORIES = 5000
GAME_OVER = "That game is over. Type join TABLE NAME to play again.\n"
WRONG_KEY = "Refused: No seat at that table has that key.\n"


def finish_game(table, guests):
    """The first guest finishes a game that the others leave. Returns their rejoin and the story."""
    lines = [guest.join(table, f"p{number}") for number, guest in enumerate(guests)]
    assert guests[0].ask("start\nstart").endswith("The game has already started.\n")
    goodbye = f"You leave table {table}.\n"
    for guest in guests[1:]:
        assert guest.ask("leave").endswith(goodbye)

    reply = guests[0].ask("pass\nskip\n" * 12 + "leave")
    assert reply.endswith(goodbye)
    return lines[0], reply[reply.index("Hold tight!") : reply.index("Type start to play again.")]


with running_server():
    guests = [Guest() for _ in range(3)]
    games = [finish_game(f"table{number}", guests) for number in range(MAX_STORIES + 1)]
    for number, (rejoin, story) in enumerate(games):
        expected = story + GAME_OVER if number > 0 else WRONG_KEY
        assert guests[0].ask(rejoin) == expected, number
