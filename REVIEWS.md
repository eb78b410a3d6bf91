# Reviews

## 2027-01-07, at 6474cbb
One small bug, in the turn clock. None was found in the game itself, or in `lift` and `ladders`.

### Bug: a turn outlasts its limit if the server stalls in its first second
- **Input:** Run with `--turn-seconds 5`. Ann and bob join tell, and she starts. A tenth of a second later, stop the server for 10 seconds (SIGSTOP, then SIGCONT), as a paused machine would. Ann sends `room d4 e4` three seconds after it resumes.
- **Right answer:** Her turn runs out as the server resumes, and the room is refused. Rule 14 in NOTES.md says that no turn lasts longer than the time that was set, and NOTES.md adds that a server that's behind "ends a turn as soon as it gets to it".
- **What it did:** It accepted the room, 13 seconds into a turn of 5. If she stays quiet, the turn runs out at 14 seconds. The same stall two seconds into the turn does end it on resuming.
- It's minor: the mover only gains time, and load alone didn't bring it on.

### For the owner to decide
These are gaps that README.md or NOTES.md names. Each was tried, and could hurt a player.
1. **One caller can stop everyone from founding a town.** Sending `join`, `computer` and `start` and then dropping, 1,000 times, took 0.1 s. Founding was then refused for two turns, which is six minutes at the usual time, and it can be repeated. It takes one connection at a time, so a limit on an address's open connections wouldn't stop it.
2. **A town's word can be guessed very quickly.** One connection made about 400,000 guesses a second on loopback, and nobody inside hears of them. At that rate a dictionary word, such as README's `barley`, lasts under a second.
3. **One caller can fill the server.** With 14,936 connections in towns, the next one was turned away. A dropped player needs a new connection to come back.
4. **A household's only ladder to the well can't be moved by itself.** After `room d4 e4`, `lift d4 e4` gets `error: that would leave d4 with no way to the well`, so it takes a spare ladder to move that one. The ticket lists no such refusal, but SPEC.md supports it. It's the first open question in NOTES.md.

### What was tried
All of it was on the built server.
- **The rules:** 442 random games of two to five players, against a separate model written from README.md. Moves, lifts, which moves are refused, maps, `try`, `route`, `ladders`, scores and winners all agreed. So did 1,340 computer moves and hints in 24 more games.
- **Lifts:** nine in a row, a rival's ladder, and a dropped connection or a `rejoin` while a lift waits.
- **Odd input:** lines of 256 and 257 bytes, CRLF, bytes that aren't UTF-8, half a line, a half-closed connection, and bad options.
- **Callers at once:** 40 clients sent 400,000 random commands in 12 towns, with drops, shared keys and stand-ins. There was no panic or unexplained disconnection, and no computer ran out of time.
- **Size:** 3,000 games on one pair of connections, 14,900 towns with computers, 1,000 clients flooding `try`, and shutting down while busy. `map` took 44 ms at most, and the longest 10-second turn took 10.2 s.
- **Not tried:** the hour of silence, and a client that stops reading.
