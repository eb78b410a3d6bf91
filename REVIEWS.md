# Reviews

## 2027-01-07, at 6474cbb
One small bug, in the turn clock. None was found in the game itself, or in `lift` and `ladders`.

### Bug: a turn outlasts its limit if the server stalls in its first second
- **Input:** Run with `--turn-seconds 5`. Ann and bob join tell, and she starts. A tenth of a second later, stop the server for 10 seconds (SIGSTOP, then SIGCONT), as a paused machine would. Ann sends `room d4 e4` three seconds after it resumes.
- **Right answer:** Her turn runs out as the server resumes, and the room is refused. Rule 14 in NOTES.md says that no turn lasts longer than the time that was set, and NOTES.md adds that a server that's behind "ends a turn as soon as it gets to it".
- **What it did:** It accepted the room, 13 seconds into a turn of 5. If she stays quiet, the turn runs out at 14 seconds. The same stall two seconds into the turn does end it on resuming.
- It's minor: the mover only gains time, and load alone didn't bring it on.

### For the owner to decide
These are gaps that README.md or NOTES.md names. Each was tried, and could hurt a player.
1. **One caller can stop everyone from founding a town.** Sending `join`, `computer` and `start` and then dropping, 1,000 times, took 0.1 s. Founding was then refused for two turns, which is six minutes at the usual time, and it can be repeated. It takes one connection at a time, so a limit on an address's open connections wouldn't stop it.
2. **A town's word can be guessed very quickly.** One connection made about 400,000 guesses a second on loopback, and nobody inside hears of them. At that rate a dictionary word, such as README's `barley`, lasts under a second.
3. **One caller can fill the server.** With 14,936 connections in towns, the next one was turned away. A dropped player needs a new connection to come back.
4. **A household's only ladder to the well can't be moved by itself.** After `room d4 e4`, `lift d4 e4` gets `error: that would leave d4 with no way to the well`, so it takes a spare ladder to move that one. The ticket lists no such refusal, but SPEC.md supports it. It's the first open question in NOTES.md.

### What was tried
All of it was on the built server.
- **The rules:** 442 random games of two to five players, against a separate model written from README.md. Moves, lifts, which moves are refused, maps, `try`, `route`, `ladders`, scores and winners all agreed. So did 1,340 computer moves and hints in 24 more games.
- **Lifts:** nine in a row, a rival's ladder, and a dropped connection or a `rejoin` while a lift waits.
- **Odd input:** lines of 256 and 257 bytes, CRLF, bytes that aren't UTF-8, half a line, a half-closed connection, and bad options.
- **Callers at once:** 40 clients sent 400,000 random commands in 12 towns, with drops, shared keys and stand-ins. There was no panic or unexplained disconnection, and no computer ran out of time.
- **Size:** 3,000 games on one pair of connections, 14,900 towns with computers, 1,000 clients flooding `try`, and shutting down while busy. `map` took 44 ms at most, and the longest 10-second turn took 10.2 s.
- **Not tried:** the hour of silence, and a client that stops reading.

## 2027-01-07, at e4b6604
A second look at the same code, where the review above didn't go. Two small bugs, both of which need unusual conditions.

### Bug 1: a rival's lifts can flood a slow reader off the server
- **Input:** Use the usual turn time. Ann and bob join tell, she starts and plays `room d4 e4`, and he plays `room c4 b4`. In each of his turns from then on, he sends `lift b4 c4` and `ladder b4 c4` 170 times, and then `pass`. Ann reads without a break, at 240 bytes a second, and passes whenever she reads `Your turn.`
- **Right answer:** She stays connected. Rule 10 in NOTES.md says that a player who is reading their news can't be disconnected by a flood of it from someone else, and README.md says that moving ladders can't flood a rival off the server.
- **What it did:** Bob's moves sent her about 1,100 bytes a second. Her turns ran out before she had read as far as `Your turn.`, and after 25 minutes he read `ann has lost the connection.`
- At 480 bytes a second she missed three turns in the first 18 minutes. With a 4 KB receive buffer as well, she was cut off after 22 minutes, with `error: you fell too far behind`. At 960 or 2,000 she finished the game.
- It takes a very slow reader. NOTES.md also says that leaving 64 KB unread closes a connection, so the owner may prefer to give rule 10 a least speed.

### Bug 2: a turn that begins as a stall ends is nearly two seconds short
- **Input:** Run with `--turn-seconds 5`. Ann and bob join tell, and she starts. Stop the server (SIGSTOP) 1.5 seconds after it prints `listening on`, and resume it (SIGCONT) at 2.9 seconds. Ann sends `pass` while it's stopped.
- **Right answer:** Bob has 4 to 5 seconds, since NOTES.md says that a turn "may be up to a second short".
- **What it did:** He ran out of time 3.1 seconds after he read `Your turn.`, in four tries out of four.
- It hardly matters at the usual turn time. It's the opposite of the bug above, where a stall makes a turn too long, so check a cure against both.

### For the owner to decide
1. **A dropped player can be kept out of a server that isn't full, and lose the game.** With 12,000 towns waiting and `--turn-seconds 60`, 2,000 more connections sent `towns` over and over for 25 seconds. Bob dropped two seconds in, and sent his key at once on a new connection. It was answered 161 seconds later, with `error: no game in that town has a seat with that key`, since his turn had run out and ann had finished the game. Those who were connected already waited 1.4 seconds at most. That's against rule 13, but it isn't counted as a bug, since it looks like the server library's way of holding off new callers, and README.md warns that one caller can keep dropped players out. It doesn't happen every time: the 15 others who came back in two such floods waited 16 seconds at most, and with 500 flooders nobody waited over 3.
2. **`towns` may disconnect its sender on a far larger server.** This wasn't seen in the committed program, which held about 15,000 connections at most here. In a scratch copy with 256 KB for a connection in place of 4 MB, `towns` ran out of memory at 4,500 waiting towns, and the connection was reset. That suggests about 70,000 for the real one, on a machine that allows so many connections.

### What was tried
All of it was on the built server, and found nothing but the above.
- **Seats, keys and the clock:** about 93,000 random commands and drops in 938 games, on the real clock, against a separate model written from NOTES.md and the tickets. They agreed on who hears what, refusals, private towns, `rejoin`, stand-ins, whose turn runs out, who counts as having left, and when a town closes.
- **The hour of silence, in real time:** a mute connection, half a line, a waiting town with and without news, and players whose game had ended or who had left it. Each was closed after just an hour. Players in a game weren't, even with half a line sent, or when the game started in their 57th minute.
- **Clients that stop reading:** they're dropped, and their rivals play on. With `STET_MEMORY` at 32M and 128M, 990 deserted games and every free connection held by such a client, a game went on and the server recovered.
- **Long use:** 260,000 towns founded and abandoned, over 60,000 connections, left the server at 5 MB.
- **Floods:** `towns` with 12,000 towns waiting, and refused `join`s with 1,000 games deserted, from up to 2,000 connections. Five-second turns kept their time under the first.
- **A pause or a restart:** a key sent while the server was stopped gave the seat back, though the turn ran out meanwhile. A shutdown tells the players, and an old key doesn't open a new game of the same name.
- **Odd clients:** a browser's request, telnet's opening bytes, a byte order mark, a key press at a time, news during half a line, and IPv6.
