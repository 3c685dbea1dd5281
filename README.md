# There and Back Story

A storytelling card game for three to six players, served over plain TCP. Together you build a roller coaster that passes a row of castle scenes, stalls, and rolls back through them. Every scene has to make sense in both directions, and each of you is steering toward a secret ending.

## Running it

    stet build
    tmp/main --listen 127.0.0.1:9000

Each player connects with a line-by-line client, such as `nc 127.0.0.1 9000`. To play across a network, listen on `0.0.0.0:9000`. Nothing is encrypted, and games are kept in memory, so stopping the server ends them.

## Playing

Everyone types `join castle NAME`, with a name of their own, and then anyone types `start`. Any other word in place of `castle` is a separate table.

Each player is dealt five scenes and a secret ending. A scene needs certain facts both times that the car passes it. It changes others, in one way going out and another rolling back:

    The ride                 Needs          Going out      Rolling back
     1  The Tiptoeing Thief  dragon asleep  crown stolen   gate open

On your turn, insert a scene anywhere, or pass. If a scene would lack something, you're told which, and it's still your turn. The Battering Ram wakes the dragon, so putting it after the thief gets:

    Refused: The Tiptoeing Thief would break rolling back: it lacks dragon asleep.

Three players have four rounds, four or five have three, and six have two. Then the server narrates the ride and reveals the endings. You win if both facts of yours are true when the car is back at the station.

| Type | To |
|-|-|
| `play b 2` | insert your card b as scene 2, and draw another |
| `try b 2` | see what that would do, at any time and in private |
| `pass` | spend your turn on a new hand |
| `ride` | see the scenes so far, or the story once the game is over |
| `hand` | see your cards, where each one fits, and your ending |
| `skip` | pass for a player who isn't here, or has had two minutes |
| `rejoin TABLE KEY` | get your seat back after losing your connection, by the key that `join` gave you |
| `leave` | give up your seat for good |
| `rules`, `help`, `quit` | read the rules, list the commands, or disconnect |

## What's proved, and what's tested

Proved, for any deck:
- In every ride, each scene has what it needs in both directions.
- On your turn, a card that you hold is accepted exactly when the ride would still make sense. It goes where you put it, and the other scenes keep their order.
- The refusal of such a card picks out the first scene that a rider would find broken, and a fact that it needs and lacks there.
- A play or a pass is accepted only from the seat whose turn the game says it is. One that's refused changes nothing in the game, and one that's accepted uses one turn, and changes nobody's ending and nobody else's hand.
- The game gives no verdicts until its last round is over. Then each player's ending is judged true exactly when its facts hold at the end of the ride.

Only tested:
- Reading commands, matching a connection to its seat, the order of turns, and all the wording, including the refusals and the story.
- That hands and endings are sent only to their owners, and that no card is lost or doubled.
- Skipping, rejoining, and players who act at the same moment.
- test/play.py plays 100 games at once against the built server, and checks every possible insertion and every verdict against its own reading of the rules.

## The code

| In src/ | |
|-|-|
| castle, ride | the facts, and the rule that a ride has to make sense |
| deck, endings | the 42 scenes and 12 endings |
| game | hands, turns and verdicts |
| show, story | the text of the board, and the narrator |
| party, mail | one table's players, and who is told what |
| park | the state that all connections share |
| command, talk, main | the protocol and the server |
