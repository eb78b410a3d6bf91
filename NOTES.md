# Notes

## Open questions
- Should a pause use up the turn that a dropped player has to come back in (rule 13)? Rule 14 has that turn run out as the server resumes, so it does. If no other person is in the game, it then closes, and a key that was sent during the pause may come too late.
- Should a game count against its founder's address if the founder left before the start? It does, since the limit goes by who founded the town. So a stranger who took over 1,000 open towns that one address had founded and left could desert them in that address's name, despite rule 21.

## Rules that must always hold
1. No building move, including `lift`, leaves any household without a way to the well.
2. A household always takes a cheapest route, and only stays at home if it has no route at all.
3. Ties between routes are settled the same way each time.
4. A household pays one favor for each rival roof that it crosses, and that favor goes to the roof's owner.
5. Nobody moves out of turn, or takes or raises another player's room, and a refused move changes nothing.
6. No player can hold up a game by going quiet, leaving, coming back or not reading.
7. A seat's key is told only to its own player, and only that key gives the seat back.
8. A move that keeps the building rules, including that of three lifts in a turn, is accepted in its player's turn, and builds just what was asked.
9. Each round is scored once, and adds to the points of the rounds before.
10. A player who reads their news as fast as README.md says can't be disconnected by a flood of it from someone else.
11. Nobody without a private town's word or one of its keys gets a seat there, or changes anything for the people in it.
12. The server never shows or logs a town's word.
13. A player who loses their connection has at least one whole turn of their own to come back in, if the game has one left for them, whatever anyone else does.
14. A turn is never more than a second short, and ends as soon as the server is running and its time is up.
15. Founding a town never closes a game.
16. A computer moves only in its own turn, by the same rules as a person, and never for someone who is connected or still being waited for.
17. Every move that a computer makes is the one that its level gives for the town as it then stands.
18. Computers and hints never hold up play in another town.
19. Nobody can take up a rival's ladder.
20. Taking up a ladder returns just that ladder to its owner, and changes no house and no points already scored.
21. One address alone can't, by deserting games or guessing words, keep another from founding or joining a town.
22. Nobody can try a town's words faster than the limit from one address.

## Other rules that a player would notice
- A name has 1 to 16 letters or digits, and capitals make no difference anywhere. A player's name only has to be unique in their town.
- Seats go in the order of joining. Any player in a town may start its game, and nobody can join after that.
- A town that's founded with a word is private until it closes, even if its founder leaves. A word has the form of a name, and one that doesn't is refused as a bad name is.
- Joining a private town without its word is refused before anything is said of its names, seats or game. Nobody inside hears of that, and it doesn't count toward the limit on taking a seat. `rejoin` needs only the key.
- An address with no wrong words left is told so first, even on a connection that's in a town. A `join` that's refused for its form, or for being in a town, tries no word and uses none up. A town that's founded anew starts every address afresh.
- A word is refused for an open town that exists already, whether or not its game has started.
- `towns` lists the first 50 open towns that are waiting, by name, and counts the rest of those.
- A journey there and back is counted once, by its way out.
- Favors are a balance that may go below zero, so a household never stays at home for want of one.
- The well's plot and the fields are ground, and can be walked across. A household's own roof, where it starts, doesn't count as crossed. A player's own households do count toward a busy roof.
- A move's own ladder goes up after its room or floor, so it may be one that the move has just sent back.
- `lift` is checked for plots that share a side, then for the player's own ladder, then for the well, and last for the turn's limit. So to move a ladder that's someone's only way to the well, place another first.
- Refused lifts don't count toward a turn's three, and `try lift` neither counts nor meets that limit. Only a new turn renews the three, and `rejoin` doesn't.
- A ladder that a stand-in placed belongs to the seat, so its player may take it up.
- `try` works out of turn, and nobody else sees it.
- A player is warned 20 seconds before their time runs out, and then passes. No `ladder`, `lift` or `rejoin` restarts the clock. Time in which the server is paused counts toward the turn that's under way, and never toward the next. If that turn's time is up as the server resumes, it runs out before any move that was sent meanwhile is judged.
- Before the start, a player who leaves or is disconnected gives up their seat. After it, their houses go on walking and scoring, and they can still win.
- After `leave` or `quit`, a player's turns are passed at once. After a lost connection, that begins once a turn of theirs runs out that they were disconnected for from start to end. Either way, `rejoin` brings them back, and a later drop is judged afresh.
- Each seat can be taken, by `join`, `computer` or `rejoin`, ten times at once and then once a second. Beyond that the command is refused.
- Using a key closes any other connection that has that seat. A connection that is being closed runs no more commands.
- A town closes when its game ends or every person in it has left, whatever computers and stand-ins it has. Its name is then free.
- A game with no person connected counts against its founder's address, even if the founder left before the start. It stops counting once someone rejoins it, or it closes.
- Any player in a town may seat or dismiss a computer, until the start. It needs no word and has no key. Its level is only shown by news of joining and by `towns`.
- `computer`, `dismiss` and `standin` are checked for their form first, as other commands are. So a bad level, and then a malformed name, is refused as such at any time.
- A computer has the usual clock. One that runs out of time passes, and plays its next turn as usual. So does a stand-in.
- Towns share the processors for thinking, a move at a time and in order of asking, and hints have a line of their own. So on a very busy server a computer's move or a hint takes longer, but other commands don't wait for them.
- `standin` is for a person who counts as having left, and lasts until they rejoin. That takes the seat back at once, along with any ladders that the stand-in has placed in that turn.
- `hint` is for a game that began with just one person. That connection's later commands wait for the answer, and if the turn runs out meanwhile, the hint is for the town as it then stands or is refused as out of turn.
- A mistyped line doesn't close the connection. A line of over 256 bytes does, and so does leaving 64 KB of news unread beyond what the network holds, reading nothing for a minute once the network is full, or an hour's silence outside a game.
