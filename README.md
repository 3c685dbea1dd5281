# There and Back Story

A storytelling card game for three to six players, of whom all but one may be robots, served over plain TCP. Together you build a roller coaster that passes a row of castle scenes, stalls, and rolls back through them. Every scene has to make sense in both directions, and each of you is steering toward a secret ending.

## Running it

    stet build
    tmp/main --listen 127.0.0.1:9000

Each player connects with a line-by-line client, such as `nc 127.0.0.1 9000`. To play across a network, listen on `0.0.0.0:9000`. Nothing is encrypted, and games are kept in memory, so stopping the server ends them.

## Playing

Everyone types `join castle NAME`, with a name of their own, and then anyone types `start`. Any other word in place of `castle` is a separate table.

To play alone, or to learn the game, seat two computer players:

    join castle Ann
    robot
    robot
    start

Robots have hands and secret endings like yours, can't see anyone else's, and move at once. If a friend arrives at a full table between games, a robot makes room.

Each player is dealt five scenes and a secret ending. A scene needs certain facts both times that the car passes it. It changes others, in one way going out and another rolling back:

    The ride                 Needs          Going out      Rolling back
     1  The Tiptoeing Thief  dragon asleep  crown stolen   gate open

On your turn, insert a scene anywhere, or pass. If a scene would lack something, you're told which, and it's still your turn. The Battering Ram wakes the dragon, so putting it after the thief gets:

    Refused: The Tiptoeing Thief would break rolling back: it lacks dragon asleep.

Three players have four rounds, four or five have three, and six have two. Then the server narrates the ride and reveals the endings. You win if both facts of yours are true when the car is back at the station.

| Type | To |
|-|-|
| `play b 2` | insert your card b as scene 2, and draw another |
| `try b 2` | see what that would do, at any time and in private |
| `pass` | spend your turn on a new hand |
| `ride` | see the scenes so far, or the story once the game is over |
| `hand` | see your cards, where each one fits, and your ending |
| `skip` | pass for a player who isn't here, or has had two minutes |
| `say TEXT` | talk to the people who are connected at your table, at any time. Talk isn't kept |
| `rejoin TABLE KEY` | get your seat back after losing your connection, by the key that `join` gave you, or the story if you missed the end |
| `leave` | give up your seat for good. During a game, a robot plays on for you |
| `robot`, `dismiss NAME` | seat a computer player between games, or send one away |
| `rules`, `help`, `quit` | read the rules, list the commands, or disconnect |

## Limits

The pile is shuffled after each pass or skip, but a nearly empty pile can still make a guess certain. If it has five cards or fewer, then after your pass they're all cards that you gave up, and if the next player passes too, they take every one. That needs seven plays in a game of six, or twelve in a game of five. With six to nine in the pile, that player is sure to take some of yours, though you can't tell which.

So that a flood of talk can't stop a game, a seat may say 32 KB at once, and after that 1 KB a minute, which is more than 120 words. A player with 32 KB of output waiting unsent misses talk until they catch up. They keep their seat, and get all the other news, unless that takes them past 64 KB. Between games, someone can get a new allowance by leaving and joining again, as often as the table's joins allow.

A long remark can wrap on your screen, so that part of it looks like someone else's.

A player whose network goes silent can count as here for many minutes. Until the server notices, they're dealt into new games and get their two minutes for each turn. Their key works all the while.

Anyone who guesses a table's name can join it and start a game, so choose a name that's hard to guess.

A robot doesn't bluff, so its moves hint at its ending. NOTES.md says how it chooses them.

For 30 minutes after a game ends, your key gets you its story and verdicts, unless you typed `leave` before the end. If your seat has been dealt into a new game, it does so until you play or pass there, or that game ends and its story takes the old one's place. The server keeps the stories of the 5,000 newest games.

It also keeps at most 5,000 deserted games, whose people are all cut off. Games aren't limited by address, since friends share addresses. So a flood of games can push out a deserted one or a kept story, even within its 30 minutes.

## What's proved, and what's tested

Proved of the ride and the game, for any deck:
- In every ride, each scene has what it needs in both directions.
- On your turn, a card that you hold is accepted exactly when the ride would still make sense. It goes where you put it, and the other scenes keep their order. Trying a card follows the same rule.
- The refusal of such a card picks out the first scene that a rider would find broken, and the first fact on that scene's card that it lacks there.
- Turns go round the seats in order, from the first, and the game ends only with a whole round.
- A played card leaves your hand, and the top of the pile replaces it. A pass or a skip puts your hand under the pile and draws as many, and the rest of those cards become the pile. No card is lost or doubled.
- An accepted move uses one turn, and changes nobody's ending and nobody else's hand.
- The game gives no verdicts until its last round is over. Then each player's ending is judged true exactly when its facts hold at the end of the ride.

Proved of a robot:
- Its choice is just the one that NOTES.md describes, so it depends only on the ride and the robot's own hand and ending. It never chooses a card that would be refused, or that would set its ending back.
- It moves only on its own turn, and its play or pass has the effect that a person's would.
- No command leaves a game waiting for a robot.

Proved of a table:
- A table takes a new person exactly when it's between games, has fewer than six or has a robot, has nobody of that name in any case, and hasn't been joined too often (see NOTES.md). Only the newest robot makes room, and only at a table of six.
- It takes a robot exactly when it's between games, has fewer than six, and hasn't been joined too often. `dismiss` removes just the robot of that name, and only between games.
- No two players share a name or a connection, and during a game each has one seat.
- A play or a pass is accepted only from the connection of the player whose turn it is, and only robots' moves follow it. Looking, or a command that's refused, changes nothing.
- You can skip another player exactly when it's their turn and they're absent or have had two minutes. Only a deal or a move restarts those two minutes or changes the game, so joining, leaving and rejoining can't, unless a player leaves on their own turn and a robot takes it.
- A key is 16 random bytes, and opens only its own seat, never a robot's. It works unless that seat has been given up or rejoined too often. The new connection takes the old one's place, and the rest of the table is told only that the player is back.
- During a game, a returning player is sent the last story that the server hands the table for their key, exactly when they haven't played or passed since the deal. Finding that story is only tested.
- A deal begins with an empty ride. No deal or move changes a key.
- During a game, every seat is held, and a robot replaces you only if you leave for good. When the game ends, just those who are cut off or have left lose their seats. Between games, leaving or being cut off frees your seat.
- A table accepts talk exactly when the speaker's allowance covers it, whatever the state of the game. It writes that one line to each person who is there, and to nobody else. Nothing changes but that allowance, so the game and the two minutes stay as they were.
- What a table writes to you, refusals included, gives away nothing about the pile, or about another player's hand, ending or key, beyond what you may know. You may know who is there, how often they've come and what they've said, the ride, who has played or passed, the moves that robots have just made, and the turn and its clock. You may also know your own hand, ending and key, whether a key that's typed is right, that key's last story, and all the endings once the game is over.
- A table has no story to be kept until its game is over, and that story depends only on what everyone at the table may know.

Proved of the server that holds the tables:
- Someone without a seat can always open a table under an unused name, whatever goes on at the others.
- For as long as a game is kept (see Limits), its keys work just the same if all of its people are cut off.
- A key without a seat takes none, changes no table and sends nothing to anyone else.
- Someone without a seat can't talk. Talk reaches only the connections that the speaker's table has in its seats.
- A `say` never sets off the limit of 64 KB of unsent output, and never takes the count of anyone's past 32 KB. Keeping that count, and keeping a stalled connection open, are only tested.
- When a story is kept for some keys, each of them finds it, for just 30 minutes. Keeping it changes no other key's story, unless that one is 5,000 games old. Keys are told apart by their SHA-256 hashes.

Nothing else outside a table is proved, and nothing about the connections themselves. The proofs are about commands that finish. They don't rule out a panic, and say nothing of how long a reply takes. Nor do they stop anyone from counting cards (see Limits).

Checked at run time, at each `join` and `rejoin`:
- That the connection doesn't already have a seat at that table.

Only tested:
- Reading commands and the text of a `say`, and all the wording and layout, including the refusals, the places where a card fits, the story, the robots' names and the lines for their moves, and who a returning player is told is missing.
- That `ride`, `hand` and `try` answer when they should, and that `try` shows the card and place that you asked for.
- That the order of play, the cards and the endings are well shuffled, so that a seat gives nothing away.
- That the pile is shuffled after a pass or a skip, so that the old hand can't be followed.
- Taking each command to the right table with the right time, and each reply or piece of news to the right connection. That includes that a connection is in the seats of just the table that it joined.
- That each game's story is kept as it ends, even if a `leave` ends it, for the right keys, and that `rejoin` sends it as the others read it.
- That one player can finish a game alone, and that a table is cleared once no person has a seat there, but not while someone is at it.
- The allowances for joining, rejoining and talking: how large they are, how much each command uses, and how fast they come back.
- That nobody can flood another player off the server just by coming and going, or with robots.
- That talk reaches everyone who isn't far behind, and that a player who stops reading keeps their seat and misses nothing but talk.
- That a `join` which a deserted game refuses is told the true wait.
- That news reaches a player who is halfway through a line, however long it is.
- The limits on lines, deserted games, silence and unsent output, and players who act at the same moment.
- test/play.py plays 100 games at once against the built server, and checks every possible insertion and every verdict against its own reading of the rules. In 100 more, with robots, it checks the order of their moves and the first move of one that stands in.
- test/chatter.py floods a table of the built server with talk, and checks that a player who stops reading for a few seconds keeps their seat and can finish the game, and that one who is 100 MB into a line still gets the news.
- slow/stall.py takes ten minutes, so the gate doesn't run it. On the built server, it checks that a player who reads nothing keeps their seat through three minutes of talk, and is cut off once other news passes 64 KB.
- test/stories.py finishes 5,001 games on the built server, and checks that just the first has lost its story.

## The code

| In src/ | |
|-|-|
| castle, ride | the facts, and the rule that a ride has to make sense |
| deck, endings | the 42 scenes and 12 endings |
| game | hands, turns and verdicts |
| robot | how a computer player chooses and makes its moves |
| show, refusals, story | the wording: news and screens, refusals, and the narrator |
| party, mail | one table's players, and who is told what |
| allowance | how often players may join, rejoin and talk |
| party/seating | sitting down, coming back and leaving |
| party/turns | dealing, looking and moving |
| party/rules | a table's rules, as the claims state them |
| party/secrecy | the proofs that a table tells nobody another's secrets |
| park | the state that all connections share |
| outbox | one connection's unsent output, and the limits on it |
| archive | the stories that are kept for players who missed the end |
| command, connection, main | the protocol and the server |
