# There and Back Story

This is the server for a storytelling card game, which people play by typing lines over plain TCP. A game has three to six players, and all but one may be robots. Together you build a roller coaster that passes a row of castle scenes, stalls, and rolls back through them. Every scene has to make sense in both directions, and each of you is steering toward a secret ending.

## A first game

Build the server and start it. It prints `listening on 127.0.0.1:9000`.

    stet build
    tmp/main --listen 127.0.0.1:9000

In another terminal, connect with any line-by-line client:

    nc 127.0.0.1 9000

Type these four lines to sit down at a table called castle, seat two robots and deal:

    join castle Ann
    robot
    robot
    start

The reply to `join` gives you a key, which gets your seat back if you lose your connection. The reply to `start` looks like this:

    Ann deals. The order of play is Ann, Cog, Dynamo.

    The ride has no scenes yet.

                  dragon   gate     torches  crown    prince   moat
    At first      asleep   shut     lit      safe     human    full
    At the stall  asleep   shut     lit      safe     human    full
    At the end    asleep   shut     lit      safe     human    full

    Round 1 of 4: Ann to play.

    Your hand                Needs          Going out      Rolling back   Fits at
     a  The Tiptoeing Thief  dragon asleep  crown stolen   gate open      1
     b  The Sleepwalker      dragon asleep  moat dry       prince frog    1
     c  The Fire Jugglers    moat full      torches lit    dragon asleep  1
     d  The Bagpipe Lesson   prince human   dragon awake   torches out    1
     e  Sausage Night        torches lit    dragon awake   moat dry       1

    Your secret ending: Hoppily Ever After (prince frog and moat full).
    On this ride, it lacks prince frog.

    Your turn, Ann. Type play CARD PLACE, try CARD PLACE or pass.

Type `play a 1` to make your card a the first scene. The robots move at once, and then you're shown the new ride and your hand.

    Ann inserts The Tiptoeing Thief as scene 1.

    Cog inserts The Giant Moth as scene 1.

    Dynamo inserts The Heroic Quest as scene 1.

The order of play, your cards, your ending and the robots' moves all differ with the deal. If a robot comes before you, it has already moved, so the ride may have scenes. If your card a doesn't fit at 1, choose a card and a place from the column "Fits at", or type `pass`.

To play with friends, have everyone type `join castle NAME` with a name of their own, and then anyone types `start`. Any other word in place of `castle` is a separate table. To play across a network, listen on `0.0.0.0:9000`. Nothing is encrypted, and games are kept in memory, so stopping the server ends them.

If the server can't start, it says why on standard error. It exits with 2 for a bad or missing `--listen`, and with 1 if the port is in use.

## The rules

Each player is dealt five scenes and a secret ending. A scene needs certain facts both times that the car passes it. It changes others, in one way going out and another rolling back.

On your turn, insert a scene anywhere, or pass. If a scene would lack something, you're told which, and it's still your turn. The Tiptoeing Thief needs the dragon asleep and the Battering Ram wakes it, so putting the ram after the thief gets:

    Refused: The Tiptoeing Thief would break rolling back: it lacks dragon asleep.

Three players have four rounds, four or five have three, and six have two. Then the server narrates the ride and reveals the endings. You win if both facts of yours are true when the car is back at the station.

Robots have hands and secret endings like yours, and can't see anyone else's. If a friend arrives at a full table between games, a robot makes room.

| Type | To |
|-|-|
| `play b 2` | insert your card b as scene 2, and draw another |
| `try b 2` | see what that would do, at any time and in private |
| `pass` | spend your turn on a new hand |
| `ride` | see the scenes so far, or the story once the game is over |
| `hand` | see your cards, where each one fits, and your ending |
| `skip` | pass for a player who isn't here, or has had two minutes |
| `say TEXT` | talk to the people who are connected at your table, at any time. Talk isn't kept |
| `rejoin TABLE KEY` | get your seat back after losing your connection, by the key that `join` gave you, or the story if you missed the end |
| `leave` | give up your seat for good. During a game, a robot plays on for you |
| `robot`, `dismiss NAME` | seat a computer player or send one away, between games |
| `rules`, `help`, `quit` | read the rules, list the commands, or disconnect |

## Limits

The pile is shuffled after each pass or skip, but a nearly empty pile can still make a guess certain. If it has five cards or fewer, then after your pass they're all cards that you gave up, and if the next player passes too, they take every one. That needs seven plays in a game of six, or twelve in a game of five. With six to nine in the pile, that player is sure to take some of yours, though you can't tell which.

So that a flood of talk can't stop a game, a seat may say 32 KB at once, and after that 1 KB a minute, which is more than 120 words. A player with 32 KB of output waiting unsent misses talk until they catch up. They keep their seat, and get all the other news, unless that takes them past 64 KB. Between games, someone can get a new allowance by leaving and joining again, as often as the table's joins allow.

A long remark can wrap on your screen, so that part of it looks like someone else's.

A player whose network goes silent can count as here for many minutes. Until the server notices, they're dealt into new games and get their two minutes for each turn. Their key works all the while.

Anyone who guesses a table's name can join it and start a game, so choose a name that's hard to guess.

A robot doesn't bluff, so its moves hint at its ending. NOTES.md says how it chooses them.

For 30 minutes after a game ends, your key gets you its story and verdicts, unless you typed `leave` before the end. If your seat has been dealt into a new game, it does so until you play or pass there, or that game ends and its story takes the old one's place. The server keeps the stories of the 5,000 newest games.

It also keeps at most 5,000 deserted games, whose people are all cut off. Games aren't limited by address, since friends share addresses. So a flood of games can push out a deserted one or a kept story, even within its 30 minutes.

## What's proved, and what's only tested

`stet prove` checks the proofs, and `stet test --scripts` runs the tests. The proofs cover every input, but only for commands that finish. They don't rule out a panic, or say how long a reply takes.

These things are proved:
- **The ride always makes sense.** On your turn, a card that you hold is accepted exactly when every scene would still have what it needs, and the other scenes keep their order. Otherwise the game picks out the first scene that would break, and the first fact that it lacks.
- **Turns are fair.** They go round the seats in order, and a game ends only with a whole round. A table takes a play or a pass only from the player whose turn it is, and a refused move changes nothing. You can skip another player on their turn exactly when they're cut off or have had two minutes.
- **Cards and verdicts are right.** No card is lost or doubled. There are no verdicts until the last round is over, and then an ending is judged true exactly when its facts hold at the end of the ride.
- **Robots play fair.** A robot chooses its move from just the ride and its own hand and ending, and moves only on its own turn. No command leaves a game waiting for one.
- **Your seat is yours.** For as long as a game is going on and is kept (see Limits), its table holds your seat, and a robot replaces you only if you give it up for good. A seat can be taken back only with its own key, which is 16 random bytes, and no key opens a robot's. Someone without a seat can always open a table under an unused name.
- **A table keeps secrets.** What it writes to you, refusals included, gives away nothing about the pile, or about another player's hand, ending or key. The exceptions are what players' own moves and talk show, the endings once a game is over, and whether a key that's typed is right. It doesn't stop anyone from counting cards (see Limits).
- **Talk stays at its table.** Only someone with a seat can talk, and only the connections in that table's seats are sent it. It changes neither the game nor the two minutes, and never takes the count of anyone's unsent output past 32 KB.
- **A kept story can be found.** Once a story is kept for some keys, each of them finds it for 30 minutes. Keeping it changes no other key's story, unless that one is 5,000 games old.

The rest is only tested, which includes these things:
- The server reads commands correctly, and its wording and layout are right, including the story and the places where a card fits.
- The order of play, the cards and the endings are well shuffled, and so is the pile after a pass or a skip.
- Each command goes to the right table, and each reply or piece of news goes to the right connection, even when players act at the same moment. That a connection never takes a second seat at a table is also checked on every `join` and `rejoin`.
- Each game's story is kept as it ends, for the right keys, and `rejoin` sends the right one.
- The allowances for joining, rejoining and talking have the right sizes, and the limits on lines, silence and deserted games hold.
- Unsent output is counted correctly, a player who stops reading keeps their seat as Limits says, and news reaches a player who is halfway through a line.

## The code

| In src/ | What it holds |
|-|-|
| castle, ride | the facts, and the rule that a ride has to make sense |
| deck, endings | the 42 scenes and 12 endings |
| game | hands, turns and verdicts |
| robot | how a computer player chooses and makes its moves |
| party, mail | one table's players, and how news and talk reach them |
| party/seating | sitting down, coming back and leaving |
| party/turns | dealing, looking and moving |
| party/rules | a table's rules, as the claims state them |
| party/secrecy | the proofs that a table tells nobody another's secrets |
| allowance | how often players may join, rejoin and talk |
| show, refusals, story | the wording of news and screens, of refusals, and of the narrator |
| park | the guests and tables that all connections share |
| outbox | one connection's unsent output, and the limits on it |
| archive | the stories that are kept for players who missed the end |
| command, connection, main | reading a line, handling a connection, and starting the server |

A module's own tests are in it, or beside it in a .tests file. The other tests are here:

| File | What it does |
|-|-|
| src/scenarios/ | plays against the real main on a simulated network, with a file for each subject |
| src/crowd.tests | compares the park with a model, as guests act at random |
| src/dice.tests, src/park.fakes | gives tests random numbers that repeat, and a way to fill an outbox |
| test/play.py | plays 200 games at once on the built server, and checks them by its own reading of the rules |
| test/chatter.py | floods a table with talk, and sends a line of 100 MB |
| test/stories.py | finishes 5,001 games, and checks that just the first has lost its story |
| slow/stall.py | stops reading for ten real minutes, so it has to be run by hand |
| test/harness.py | starts and stops the server for those four scripts, and connects their guests |
