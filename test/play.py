#!/usr/bin/env python3
"""Plays whole games against the built server over real sockets, many at once.

The players know only what the server prints. They work out for themselves whether each move fits
and whose endings come true, and compare that with what the server says.

TABLES is how many games are played with robots, and how many without.
"""
import asyncio
import os
import random
import re
from dataclasses import dataclass

from harness import HOST, PORT, running_server

TABLES = int(os.environ.get("TABLES", 100))
ROUNDS = {3: 4, 4: 3, 5: 3, 6: 2}
OPENING = dict(
    dragon="asleep", gate="shut", torches="lit", crown="safe", prince="human", moat="full"
)


@dataclass
class Card:
    title: str
    fits_at: list
    needs: list
    out: list
    back: list


def run_ride(cards):
    """Returns the facts at the end and None, or None and the refusal."""
    castle = dict(OPENING)
    passes = [(card, "going out", card.out) for card in cards]
    passes += [(card, "rolling back", card.back) for card in reversed(cards)]
    for card, direction, changes in passes:
        for thing, state in card.needs:
            if castle[thing] != state:
                return None, f"{card.title} would break {direction}: it lacks {thing} {state}."
        castle.update(changes)
    return set(castle.items()), None


def parse_cards(text, last_heading="Fits at"):
    cards = []
    for row in text.split(f"{last_heading}\n")[1].split("\n\n")[0].splitlines():
        if row[1] != " ":
            runs = re.findall(r"(\d+)(?:-(\d+))?", row[70:])
            places = [n for low, high in runs for n in range(int(low), int(high or low) + 1)]
            cards.append(Card(row[4:25].strip(), places, [], [], []))
        for facts, column in (cards[-1].needs, 25), (cards[-1].out, 40), (cards[-1].back, 55):
            if words := row[column : column + 15].split():
                facts.append(tuple(words))
    return cards


class Player:
    def __init__(self, name):
        self.name = name

    async def connect(self):
        self.reader, self.writer = await asyncio.open_connection(HOST, PORT)

    def send(self, line):
        self.writer.write(f"{line}\n".encode())

    async def read_until(self, text):
        return (await self.reader.readuntil(text.encode())).decode()

    def note_ending(self, text):
        self.ending, facts = re.search(r"Your secret ending: (.*) \((.*)\)", text).groups()
        self.wishes = {tuple(fact.split()) for fact in facts.split(" and ")}

    async def take_turn(self, ride, rng):
        """Tries every move that shouldn't fit, and then plays the best one that should."""
        text = await self.read_until("try CARD PLACE or pass.\n")
        text = text[text.rindex("Your hand") :]
        self.note_ending(text)

        moves = []
        for letter, card in zip("abcde", parse_cards(text), strict=True):
            for place in range(1, len(ride) + 2):
                longer = ride[: place - 1] + [card] + ride[place - 1 :]
                castle, refusal = run_ride(longer)
                assert (place in card.fits_at) == (refusal is None), text
                line = f"play {letter} {place}"
                if refusal:
                    self.send(line)
                    assert await self.read_until("\n") == f"Refused: {refusal}\n"
                else:
                    moves.append((len(castle & self.wishes), rng.random(), line, longer))

        _, _, line, longer = max(moves, default=(0, 0, "pass", ride))
        self.send(line)
        return longer


async def run_table(number):
    """Plays one game, and returns how many endings came true."""
    names = ["Ann", "Bob", "Cy", "Di", "Ed", "Flo"][: 3 + number % 4]
    players = {name: Player(name) for name in names}
    for player in players.values():
        await player.connect()
        player.send(f"join table{number} {player.name}")
        await player.read_until(f"{player.name} sits down.")

    players["Ann"].send("start")
    await players["Ann"].read_until("The order of play is ")
    order = (await players["Ann"].read_until("."))[:-1].split(", ")

    ride, rng = [], random.Random(number)
    for name in order * ROUNDS[len(order)]:
        ride = await players[name].take_turn(ride, rng)

    stories = set()
    for player in players.values():
        await player.read_until("Hold tight!")
        stories.add(await player.read_until("Type start to play again.\n"))
        player.send("quit")
        await player.read_until("Goodbye!\n")
        player.writer.close()

    [story] = stories
    titles = [card.title for card in ride]
    assert re.findall(r"^[ \d]\d  (.*)", story, re.M) == titles + titles[::-1], story
    castle, _ = run_ride(ride)
    for player in players.values():
        verdict = "It came true!" if player.wishes <= castle else "It was not to be."
        assert re.search(rf"{player.name} wanted {player.ending} \(.*\n +{verdict}", story), story
    return story.count("It came true!")


def robot_move(ride, hand, wishes):
    """Returns the title and the place that a robot should choose, or two blanks for a pass."""
    moves = []
    for place in range(1, len(ride) + 2):
        for card in hand:
            castle, refusal = run_ride(ride[: place - 1] + [card] + ride[place - 1 :])
            if not refusal:
                moves.append((len(castle & wishes), card.title, str(place)))

    count, *move = max(moves, key=lambda each: each[0], default=[-1])
    return tuple(move) if count >= len(run_ride(ride)[0] & wishes) else ("", "")


async def run_robot_table(number):
    """Ann passes through a game with robots. Bea leaves it, so her stand-in's first hand is known."""
    ann, bea = Player("Ann"), Player("Bea")
    for player in ann, bea:
        await player.connect()
        player.send(f"join robots{number} {player.name}")
        await player.read_until(f"{player.name} sits down.")

    bea.send("robot\n" * (1 + number % 4) + "start\nleave")
    deal = await bea.read_until("You leave table")
    bea.note_ending(deal)
    order = re.search(r"The order of play is (.*)\.", deal)[1].split(", ")

    ann.send("pass\n" * ROUNDS[len(order)])
    text = await ann.read_until("Type start to play again.\n")
    moves = re.findall(r"^(\w+) (?:passes,|inserts (.*) as scene (\d+))", text, re.M)
    assert [name for name, _, _ in moves] == order * ROUNDS[len(order)], text
    assert "Refused" not in text and f"Bea wanted {bea.ending} (" in text, text

    boards = [parse_cards(board, "Rolling back") for board in text.split("\nThe ride  ")[1:]]
    cards = {card.title: card for board in boards for card in board}
    ride = []
    for _, title, place in moves[: order.index("Bea")]:
        if title:
            ride.insert(int(place) - 1, cards[title])

    assert moves[order.index("Bea")][1:] == robot_move(ride, parse_cards(deal), bea.wishes), text
    for player in ann, bea:
        player.writer.close()
    return text.count("It came true!")


async def run_tables():
    games = [run(number) for number in range(TABLES) for run in (run_table, run_robot_table)]
    wins = await asyncio.wait_for(asyncio.gather(*games), 120)
    print(f"{sum(wins)} endings came true in {len(games)} games")
    assert sum(wins) > 0


with running_server():
    asyncio.run(run_tables())
