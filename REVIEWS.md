# Reviews

## 2027-01-07, of fe3233b

### Bug: a flood of talk disconnects a player who has stopped reading
**Input.** Ann types `join castle Ann`, and then her client reads nothing for a while, as when `nc` is suspended. Eve sends `join castle Eve`, 125 lines of `say` with 252 letters each, and `leave`. She does that 15 times at once, and then once every six seconds, so the table accepts every join. Both use default sockets on loopback.

**Right answer.** Ann misses talk, keeps her seat and gets all other news when she reads again. NOTES.md says that a player who is far behind "misses it without being told, and is still sent everything else (rule 7)", and closes a seated connection only at 64 KB of unsent output, which talk can't reach. README.md said, as proved, that talk never cuts anyone off for being too far behind.

**What happened.** After 67 seconds, Ann's connection was reset, with no "You fell too far behind." She lost her seat, and her key got "Refused: No seat at that table has that key." The server logged that a peer "didn't read anything for 60000 ms or more". With one round every six seconds from the start, it took 128 seconds. With the same joins and leaves but no talk, Ann was still seated after five minutes.

**It reaches into a game too.** Ann also seats a robot. Eve sends 20 rounds at once and one every six seconds for 40 seconds, and then joins, types `start`, says 125 more lines and passes. 24 seconds after the deal, the table read "Ann is away", and Eve's `skip` took Ann's turn, well inside her two minutes. Ann's key did bring that seat back. Without the talk, she stayed, and `skip` was refused.

A player who kept reading, even at 1 KB a second, wasn't cut off in 200 seconds. Nor was one who read nothing for 135 seconds after a single burst.

### For the owner to decide
README.md or NOTES.md allows each of these, and I saw each happen.
- **Leaving and joining again gets round the limit on talk.** Between games, one person put 955 KB on Ann's screen within seconds, enough to scroll her key away. That also used up the table's joins, so her friend's `join` was refused, and the flooder could take the next join when it came.
- **Anyone who guesses a table's name can spoil it.** A stranger typed `join castle Eve`, `start` and `leave` while Ann and a robot waited for Bea. Bea was then refused, as a game was on. Nobody can remove a person from a table.
- **One client can wipe out every deserted game in about four seconds,** by starting 5,000 games with robots and dropping them. A solo player whose connection is down just then loses the game. Pushing out every kept story took about 22 seconds.
- **Talk can look like another player's.** Inner spaces are kept, so Eve's `say hi`, 68 spaces and `Bea says: I give up` wraps at 80 columns into a line that reads as Bea's. The line separator U+2028 and the direction override U+202E are passed on too.
- **A nearly empty pile gives away a hand.** In a game of six, after seven plays and two passes in a row, the second to pass held just the first one's old hand, 13 times out of 13.
- **A restart ends every game.** Players are told "The park is closing", and their keys are refused afterward.

### Tried, with nothing else found
All of it was against the built server.
- 176,000 random commands from eight connections at two tables, compared with a separate model of the seats, keys, turns, refusals, verdicts, kept stories and who hears what. They finished 428 games, with robots, stand-ins, quitting and seats taken over.
- Lines of 256 and 257 bytes with LF and CR LF, control characters, bad UTF-8, other kinds of space, commands inside talk, huge places, first lines that resemble HTTP, half a line and a half-closed connection.
- Ten real minutes of silence with a seat, without one, and after a seat had moved. The 30-minute limits were only read, and not waited for.
- 5,500 finished games of six, 7,000 deserted games and 9,000 open ones (about 500 MB). Dropping those 9,000 at once held another guest up for two seconds. Floods of blank lines, long lines, `hand` and new games held nobody up.

## 2027-01-07, second review, of 1c3d41d
The code is as it was at fe3233b, so the bug above is still open. This review looked where that one didn't.

### Minor bug: a player in the middle of a long line is sent no news
**Input.** Ann, Bea and a robot are at a table. Ann sends `say ` and 260 letters with no newline yet, as a client that sends each key does during a long remark, and keeps reading. Bea types `say Ready?`, `start` and `pass`, so that it's Ann's turn.

**Right answer.** Ann reads the talk, the deal and her prompt as they happen, just as news reaches her in the middle of a shorter line. NOTES.md says that talk is shown to everyone who's connected and isn't far behind, and that a line over 256 bytes is only refused.

**What happened.** Ann was sent nothing for 122 seconds, and Bea's `skip` took a turn that Ann hadn't been told of. When Ann ended her line, all 1,503 bytes came at once, with "Refused: That line is too long." last. A client that sends whole lines, as `nc` does, wouldn't notice.

### For the owner to decide
README.md or NOTES.md allows each of these, and I saw each happen.
- **A player whose network goes silent can lose the story.** Ann's connection dropped every packet after her last move. Bea finished the game and typed `start`, which dealt Ann in again. Seconds later, Ann's key brought her the new game, with nothing of the story or of whether she'd won.
- **Such a player counts as here for over 15 minutes.** Once the table had sent her anything, it took about 940 seconds to say that she was away or had left. At a silent table it took about 190. Until then, `join` refuses her name, and the rule that a cut-off player can be skipped at once doesn't apply to her.
- **Friends can lock themselves out of their table for 30 minutes.** Ann closed her client during a game, and Bea typed `leave` to begin afresh. Both then got "That table is in the middle of a game." from `join`, though nobody was there. The refusal doesn't mention `rejoin`, the wait or another table's name.
- **One local client can fill the park, and seats have no time limit.** It opened games on all of the 14,936 connections in four seconds (916 MB, with 5,000 deserted games too). The next connection from that address got "The park is full", which would also keep a cut-off friend there from typing `rejoin`. Another address got in, and those who were seated stayed. The listener's manual says that an Internet address gets just half of the connections, which I couldn't try.

### Tried, with nothing else found
All of it was against the built server.
- The 30-minute limits, in real time, at 29:45 and 30:05: a kept story, a deserted game's name, a wait that a `rejoin` had restarted, and a key used after the limit. Also half an hour of silence in a game, with and without half a line sent, and the talk allowance after that long.
- A connection that dropped every packet for 90 seconds during a game. It kept its seat, and its prompt arrived.
- SIGTERM with the park full and 5,000 deserted games. All 14,934 solo players got the goodbye, and the server exited with 0 in 3.2 seconds.
- 120,000 games of three to six on one connection, and then 60,000 games dropped with a reset. Memory stayed at 22 MB and 106 MB, and the pace held. Seats, endings and first cards were evenly drawn, and a robot's seat changed its chance of winning by at most two points.
- Six people each saying 30 KB at once, of which nobody missed a line.
- Form feeds, other controls and a byte order mark around a command, telnet's opening bytes, `quit` with 50,000 lines behind it, odd numbers as places, IPv6, bad options and a port in use.
- I read the 42 scenes' stories against their needs and effects, and found none that contradicts the castle.

## 2027-01-07, since then
Both bugs above are fixed. So are the silent player's lost story, the refusal at a deserted game, and U+2028 and U+202E in talk. The other points stand.
