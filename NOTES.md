# Notes

## Open questions
SPEC.md is a short brief, so these were decided here. The owner may want them otherwise.
- **What is "cheapest"?** Taken as the effort of the walk plus the favors paid on it, since those are the two things that a journey costs its player.
- **May a household be cut off from the fields?** Yes. The brief only protects the way to the well.
- **Is the way home paid for too?** No. A journey there and back is counted once, by its way out.
- **What if a player has no favors left?** Favors are a balance that may go below zero, so a household never stays at home for want of one.
- **Should games outlast the server?** They don't. A game is one sitting, and is kept in memory.
- **How long do the others wait for a lost connection?** Only until the player's next turn runs out, which may be a moment if it drops late in their own. In a game for two, the other can then play every turn that's left at once. A fixed time to come back would be kinder, but would hold the game up for longer.
- **May a stranger spoil a waiting town?** Yes, since there are no accounts or hosts. Anyone can fill its seats, start it early, or keep its next seat at the limit on arrivals, and nobody can be put out.
- **Should one address be limited?** It isn't. One caller can hold every connection, which also keeps dropped players from coming back, or found 1,000 towns and so close a game whose players have all just lost their connections.

## Rules that must always hold
1. No building move leaves any household without a way to the well.
2. A household always takes a cheapest route, and only stays at home if it has no route at all.
3. Ties between routes are settled the same way each time.
4. A household pays one favor for each rival roof that it crosses, and that favor goes to the roof's owner.
5. Nobody moves out of turn, or takes or raises another player's room, and a refused move changes nothing.
6. No player can hold up a game by going quiet, leaving, coming back or not reading.
7. A seat's key is told only to its own player, and only that key gives the seat back.
8. A move that keeps the building rules is accepted in its player's turn, and builds just what was asked.
9. Each round is scored once, and adds to the points of the rounds before.
10. A player who is reading their news can't be disconnected by a flood of it from someone else.

## Other rules that a player would notice
- A name has 1 to 16 letters or digits, and capitals make no difference anywhere. A player's name only has to be unique in their town.
- Seats go in the order of joining. Any player in a town may start its game, and nobody can join after that.
- `towns` lists the first 50 waiting towns by name, and counts the rest.
- The well's plot and the fields are ground, and can be walked across. A household's own roof, where it starts, doesn't count as crossed. A player's own households do count toward a busy roof.
- A move's own ladder goes up after its room or floor, so it may be one that the move has just sent back.
- `try` works out of turn, and nobody else sees it.
- A player is warned 20 seconds before their time runs out, and then passes. Neither a ladder nor `rejoin` restarts the clock. It counts whole seconds, so a turn may be up to a second short.
- Before the start, a player who leaves or is disconnected gives up their seat. After it, their houses go on walking and scoring, and they can still win.
- After `leave` or `quit`, a player's turns are passed at once. After a lost connection, that begins once a turn of theirs has run out. Either way, `rejoin` brings them back.
- Each seat can be taken, by `join` or `rejoin`, ten times at once and then once a second. Beyond that the command is refused.
- Using a key closes any other connection that has that seat. A connection that is being closed runs no more commands.
- A town closes when its game ends or all of its players' turns are being passed, and its name is then free. Once there are 1,000 towns, founding one also closes a game that nobody is connected to, if there is one.
- A mistyped line doesn't close the connection. A line of over 256 bytes does, and so does leaving 64 KB of news unread beyond what the network holds, reading nothing for a minute once the network is full, or an hour's silence outside a game.
