# Notes

## Rules that must always hold
1. The ride always makes sense: every scene has what it needs, going out and rolling back.
2. A scene that fits is never refused, and a refusal names the first scene that would break and a fact that it really lacks.
3. Scenes that are in the ride stay in it, in the same order.
4. I can play only on my turn, and only a card that I hold. A refused move costs me nothing.
5. Nobody sees another player's hand, or sees their ending before the ride is complete, whether that player is a person or a robot. (Someone who leaves has already seen the ones that their robot takes over.)
6. My ending is said to come true exactly when the ride leaves the castle that way.
7. One player who vanishes, stalls or floods the table can't stop the rest of us from finishing.
8. Passing never loses or doubles a card.
9. If I'm cut off, my key gets me my own game's story, as the others read it, within the limits that README.md gives. It shows nothing of a game that I'm not in, except that anyone seated at a table may read its finished story until the next deal, by `ride` or `rejoin`.
10. A robot doesn't cheat. Its move depends only on the ride and its own hand and ending, and follows every rule that mine does.
11. A game never waits for a robot.
12. What I'm halfway through typing never holds up my news.
13. What I say at my table reaches nobody at another, and nobody without a seat.
14. Talking changes nothing in the game, and wins a slow player no time.
15. Talk alone never costs me my seat, since it can fill only half of my 64 KB of unsent output. Waiting talk isn't thrown away, so if I've stopped reading, other news can still take me past that limit and cut me off.

## Other rules

### The game
- The order of play is drawn at random for each game. No two players have the same ending, and any number of endings may come true, or none.
- The castle always opens with the dragon asleep, the gate shut, the torches lit, the crown safe, the prince human and the moat full.
- The first broken scene is the first that a rider would reach: out from scene 1 to the last, and then back to scene 1. It may be the new scene. If it lacks two facts, the first on its card is named.
- A player may always pass on their turn, so a ride may have fewer scenes than turns, or none. After a pass or a skip, the old hand goes under the pile, the new one comes from the top, and then the whole pile is shuffled.
- Nobody is skipped unless another person asks.

### Seats
- A name is 1 to 16 ASCII letters, digits, `-` or `_`. Case is ignored in commands and table names, and when two players' names are compared, but not in a key.
- Nobody may join a table during a game.
- A table takes 30 `join`s at once, counting each `robot` as one, and a seat 5 `rejoin`s. After that, each takes one every six seconds, and a refusal says how long to wait. Only an accepted one counts.
- `quit` counts as losing the connection. Between games, that frees the seat. During a game, the seat is held, but a person who isn't there when the game ends loses it.
- A table is cleared once no person has a seat there, whatever robots it has.
- If all of a game's people are cut off, it keeps its table for 30 minutes, and after that until someone else wants the name. In those 30 minutes, `join` gets "Refused: That table is holding a game for players who were cut off. Type rejoin TABLE KEY, choose another table, or try again in N minutes." N is what's left, rounded up, and one is "1 minute".
- Past the limit on deserted games, a new one replaces the one that has been deserted longest. Tables with someone at them have no limit but the server's connections.

### Keys
- `rejoin` takes a seat even if its old connection is still open. A connection that already has a seat can't use it, even for a story.
- The table is told only "Ann is back." What follows that line is for Ann alone:
  - Between games, it's what `ride` would show, or nothing if the table has never had a game.
  - During a game, it's the ride and then her hand. Between them, any players who are away are named in the order of play, as in "Not here: Bea, Cy." If it's the turn of one of them, "Bea isn't here. Type skip to move on." follows.
  - Before those, if she hasn't yet played or passed in this game and the story of her key's last one is still kept, come "Your last game ended like this:", the story and verdicts, and "A new game has begun.", with blank lines between. Being skipped or refused isn't playing or passing.
- A key without a seat gets the story and verdicts of the last game that it finished, and then "That game is over. Type join TABLE NAME to play again." That takes no seat, uses no allowance and tells nobody else. It works whatever has happened at the table since, even a `leave` during a later game, and as often as it's asked. Once the story has gone, the key is refused as a wrong one is.
- A kept story doesn't hold its table's name, or count as a deserted game.

### Robots
- `robot` seats the first of Cog, Dynamo, Gizmo, Ratchet, Sprocket and Widget that nobody at the table is called, in any case. It has no key. It's announced as a person is, and refused as `join` is: during a game, at a table of six, or when the joins have run out. When `start` finds too few players, it suggests `robot`.
- Anyone at the table may dismiss any robot. That's announced as a person's leaving is, and neither uses a join nor gives one back. A NAME that isn't a valid name is refused as it is by `join`.
- "(robot)" follows a robot's name when it sits down or leaves, and in the list of who's at the table, but nowhere else.
- When a person joins a table of six that has a robot, the robot that sat down last leaves first. A refused `join` unseats nobody, and a robot's name is taken even if it's the one that would leave.
- Robots are judged like anyone, and stay for the next game.
- Of all its cards and the places where they fit, a robot takes the move that leaves most facts of its ending true at the end of the ride. A tie goes to the lowest place, and then to the earliest card. It passes if nothing fits, or if that move leaves fewer true than the ride as it stands.
- After a deal or a move, the robots' moves come first, with the usual line for each. Then the ride is shown once, when a person's turn comes, or the story if the game has ended. After a deal, each person is then shown their hand once.
- A robot stands in only for a player who types `leave` during a game, and only if another person has a seat there, even one who's cut off. It has the leaver's name, hand and ending, and moves at once if it's their turn, which may end the game. That seat goes when the game ends.

### Talk
- `say TEXT` shows "Ann says: TEXT", and nothing else, to Ann as well as the others. Whoever is cut off or sits down later never sees it.
- TEXT is the rest of the line, without the spaces at its ends. Each tab becomes one space, and all else is kept as typed. Nothing in it is carried out.
- TEXT is refused if it's empty, isn't valid UTF-8, or has any other control character (U+0000 to U+001F, or U+007F to U+009F), a line or paragraph separator (U+2028, U+2029) or a direction control (U+202A to U+202E, or U+2066 to U+2069), even at an end. Joiners, direction marks and other kinds of space are ordinary text.
- Bad TEXT is refused as such even from someone without a seat. Only the speaker sees a refusal.
- A seat's allowance counts each accepted line as it's shown, and `rejoin` gives none back. Past it, `say` gets "Refused: That's too much talk. Try again in N seconds."
- A player who is too far behind to be sent talk isn't told that they missed any.

### Connections
- A line that isn't a command, is over 256 bytes or has a wrong key is refused, and the connection stays open. A long one is refused once, when it ends, and none of it is carried out. A connection that begins as HTTP is closed.
- A connection is closed after ten silent minutes without a seat, or when 64 KB of its output is waiting unsent. In that case it has a minute to read what's left, which ends "You fell too far behind." Below that limit, a player with a seat may read nothing for any length of time.
- While a connection's output is stalled, its commands wait, and it counts as silent.
