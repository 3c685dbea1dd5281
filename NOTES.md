# Notes

## Open questions
- Rule 9 says that my key never gets me a story that I wasn't in. But between games, `rejoin` shows what `ride` would, as an earlier ticket asked. So someone who sat down after a game, and takes their seat over before the next deal, reads that game's story, as they could by `ride`. I've kept that. Should it show them nothing?
- Rule 15 says that talk can't cost me my seat, and a connection is still closed at 64 KB of unsent output. Talk can fill a stalled player's socket and half of that limit. Then 32 KB of other news cuts them off, which is about 20 minutes of one person joining and leaving without pause. Should waiting talk be thrown away to make room? That would double the time, but not remove the limit.

## Rules that must always hold
1. The ride always makes sense: every scene has what it needs, going out and rolling back.
2. A scene that fits is never refused, and a refusal names the first scene that would break and a fact that it really lacks.
3. Scenes that are in the ride stay in it, in the same order.
4. I can play only on my turn, and only a card that I hold. A refused move costs me nothing.
5. Nobody else sees my hand, or sees my ending before its ride is complete. An old key shows nothing of a later game that I'm not in.
6. My ending is said to come true exactly when the ride leaves the castle that way.
7. One player who vanishes, stalls or floods the table can't stop the rest of us from finishing.
8. Passing never loses or doubles a card.
9. If I'm cut off, my key gets me my own game's story, as the others read it, within the limits that README.md gives, and never a story that I wasn't in.
10. A robot doesn't cheat. Its move depends only on the ride and its own hand and ending, and follows every rule that mine does.
11. A game never waits for a robot.
12. Nobody sees a robot's hand, or sees its ending before its ride is complete. (A player who leaves has already seen the ones that their robot takes over.)
13. What I say at my table reaches nobody at another, and nobody without a seat.
14. Talking changes nothing in the game, and wins a slow player no time.
15. Nothing that others say costs me my seat.
16. What I'm halfway through typing never holds up my news.

## Other rules
- A name is 1 to 16 ASCII letters, digits, `-` or `_`. Case is ignored in commands and table names, and when two players' names are compared.
- Anyone who knows a table's name may join it between games. Nobody may join during one.
- The order of play is drawn at random for each game. No two players have the same ending.
- The castle always opens with the dragon asleep, the gate shut, the torches lit, the crown safe, the prince human and the moat full.
- A scene has one list of needs, which is checked on both passes, and two effects.
- The first broken scene is the first that a rider would reach: out from scene 1 to the last, and then back to scene 1. It may be the new scene. If it lacks two facts, the first on its card is named.
- A ride is complete after a fixed number of rounds, so that everyone has had the same number of turns.
- An ending is judged when the car is back at the station. Any number of endings may come true, or none.
- Passing is always allowed, and a skipped player gets a new hand too. So a ride may have fewer scenes than turns, or none.
- After a pass or a skip, the old hand goes under the pile, and the new one comes from the top. Then the whole pile is shuffled.
- Nobody is skipped unless another player asks. A player who is cut off can be skipped at once.
- `quit` during a game counts as losing the connection, so the seat is held. Between games, it frees the seat.
- `rejoin` takes the seat even if its old connection is still open. During a game, it shows the ride and your hand. Between games, it shows what `ride` would, if the table has had a game.
- If you haven't yet played or passed in the game, and the story of your key's last one is still kept, `rejoin` shows that first: "Your last game ended like this:", the story and verdicts, and "A new game has begun.", with blank lines between. Being skipped or refused isn't playing or passing. Nobody else is sent any of it.
- If any player is away, `rejoin` names them between the ride and the hand, in the order of play, as in "Not here: Bea, Cy." If it's the turn of one of them, "Bea isn't here. Type skip to move on." follows. Only the returning player gets these lines.
- A key without a seat gets the story and verdicts of the last game that it finished, and then "That game is over. Type join TABLE NAME to play again." That takes no seat, uses no allowance and tells nobody else. It works whatever has happened at the table since, and as often as it's asked.
- Typing `leave` during a game gives up that game's story, but not an earlier one's.
- A connection that has a seat can't use `rejoin`, even for a story.
- A kept story doesn't hold its table's name, or count as a deserted game. A key whose story has gone is refused as a wrong one is.
- A table takes 30 `join`s at once, counting each `robot` as one, and a seat 5 `rejoin`s. After that, each takes one every six seconds, and a refusal says how long to wait. Only an accepted one counts.
- A person who isn't there when the game ends loses the seat. Anyone at the table can read the story with `ride` until the next deal.
- If all of a game's people are cut off, it keeps its table for 30 minutes, and after that until someone else wants the name. In those 30 minutes, `join` gets "Refused: That table is holding a game for players who were cut off. Type rejoin TABLE KEY, choose another table, or try again in N minutes." N is what's left, rounded up, and one is "1 minute".
- At most 5,000 such games are kept. One more replaces the one that has been deserted longest, even within its 30 minutes. Tables with someone at them have no limit but the server's connections.
- Games aren't limited by address, since friends share addresses.
- A line that isn't a command, is over 256 bytes or has a wrong key is refused, and the connection stays open. A long one is refused once, when it ends, and none of it is carried out. One that begins as HTTP is closed.
- A connection is closed after ten silent minutes without a seat, or when 64 KB of its output is waiting unsent. In that case it has a minute to read what's left, which ends "You fell too far behind." Below that limit, a player with a seat may read nothing for any length of time.
- While a connection's output is stalled, its commands wait, and it counts as silent.

### Robots
- `robot` seats the first of Cog, Dynamo, Gizmo, Ratchet, Sprocket and Widget that nobody at the table is called, in any case. It has no key. It's announced as a person is, and refused as `join` is: during a game, at a table of six, or when the joins have run out.
- `dismiss NAME` is announced as a person's leaving is, and neither uses a join nor gives one back. Anyone at the table may dismiss any robot, but not during a game. A NAME that isn't a valid name is refused as it is by `join`.
- "(robot)" follows a robot's name when it sits down or leaves, and in the list of who's at the table, but nowhere else.
- When a person joins a table of six that has a robot, the robot that sat down last leaves first. A refused `join` unseats nobody, and a robot's name is taken even if it's the one that would leave.
- Robots count toward the three to six players, are dealt in and judged like anyone, and stay for the next game. When `start` finds too few players, it suggests `robot`.
- A table is cleared once no person has a seat there, whatever robots it has.
- A robot moves as soon as its turn comes, and never skips anyone. Of all its cards and the places where they fit, it takes the move that leaves most facts of its ending true at the end of the ride. A tie goes to the lowest place, and then to the earliest card. It passes if nothing fits, or if that move leaves fewer true than the ride as it stands.
- After a deal or a move, the robots' moves come first, with the usual line for each. Then the ride is shown once, when a person's turn comes, or the story if the game has ended. After a deal, each person is then shown their hand once.
- If a player types `leave` during a game, and another person has a seat there, even one who's cut off, a robot plays on with the leaver's name, hand and ending. It moves at once if it's their turn, which may end the game. That seat goes when the game ends.
- A player who is only cut off, types `quit` or is slow is never replaced.

### Talk
- `say TEXT` shows "Ann says: TEXT", and nothing else, to the people who are connected at Ann's table, Ann included. It works before, during and after a game, whoever's turn it is. Robots never talk or listen.
- TEXT is the rest of the line, without the spaces at its ends. Each tab becomes one space, and all else is kept as typed. Nothing in it is carried out.
- TEXT is refused if it's empty, isn't valid UTF-8, or has any other control character (U+0000 to U+001F, or U+007F to U+009F), a line or paragraph separator (U+2028, U+2029) or a direction control (U+202A to U+202E, or U+2066 to U+2069), even at an end. Joiners, direction marks and other kinds of space are ordinary text.
- Bad TEXT is refused as such even from someone without a seat. Only the speaker sees a refusal.
- Talk isn't kept. Whoever is cut off or sits down later misses it, and neither `rejoin`, `ride` nor the story repeats it.
- Talk never takes a connection's unsent output past 32 KB. A player who is that far behind misses it without being told, and is still sent everything else (rules 7 and 15).
- A seat may say 32 KB at once, and after that 1 KB a minute, counting each line as it's shown (rule 7). Past that, `say` gets "Refused: That's too much talk. Try again in N seconds." Only accepted talk counts, and `rejoin` gives none back.
