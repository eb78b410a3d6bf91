# Notes

## Rules that must always hold
1. No building move, including `lift`, leaves any household without a way to the well.
2. A household always takes a cheapest route, with ties settled the same way each time, and only stays at home if it has no route at all.
3. A household pays one favor for each rival roof that it crosses, and that favor goes to the roof's owner.
4. Nobody moves out of turn, takes or raises a rival's room, or takes up a rival's ladder. A refused move changes nothing.
5. A move that keeps the building rules, including that of three lifts in a turn, is accepted in its player's turn, and does just what was asked. So a lift returns just that ladder to its owner, and changes no house and no points already scored.
6. Each round is scored once, and adds to the points of the rounds before.
7. A turn is never more than a second short, and ends as soon as the server is running and its time is up. No player can hold up a game by going quiet, leaving, coming back or not reading.
8. A player who loses their connection has at least one whole turn of their own to come back in, if the game has one left for them, whatever anyone else does. A pause of the server counts toward that turn, and may use it up.
9. A player who reads their news as fast as README.md says can't be disconnected by a flood of it from someone else.
10. A computer moves only in its own turn, by the same rules as a person, and never for someone who is connected or still being waited for. Its move is the one that its level gives for the town as it then stands.
11. Computers and hints never hold up play in another town.
12. A seat's key is told only to its own player, and only that key gives the seat back.
13. Nobody without a private town's word or one of its keys gets a seat there, or changes anything for the people in it.
14. The server never shows or logs a town's word, and nobody can try words faster than the limit from one address.
15. Founding a town never closes a game.
16. One address alone can't, by guessing words or by deserting games in towns that it founded, keep another from founding or joining a town. A game that it deserts in a town that another address founded counts against that founder, even one who left before the start.

## Other rules that a player would notice

### Towns and seats
- A name has 1 to 16 letters or digits, and capitals make no difference anywhere. A player's name only has to be unique in their town.
- `towns` lists the first 50 open towns that are waiting, by name, and counts the rest of those.
- Seats go in the order of joining. Any player in a town may start its game, and nobody can join after that.
- Each seat can be taken, by `join`, `computer` or `rejoin`, ten times at once and then once a second. Beyond that the command is refused.
- A town's name is free once the town has closed.

### Private towns
- A town that's founded with a word is private until it closes, even if its founder leaves. A malformed word is refused as a bad name is.
- An address with no wrong words left is told so first, even on a connection that's in a town. A `join` that's refused for its form, or for being in a town, tries no word and uses none up. A town that's founded anew starts every address afresh.

### Building and walking
- A move's own ladder goes up after its room or floor, so it may be one that the move has just sent back.
- `lift` is checked for plots that share a side, then for the player's own ladder, then for the well, and last for the turn's limit. So to move a ladder that's someone's only way to the well, place another first.
- Refused lifts don't count toward a turn's three, and `try lift` neither counts nor meets that limit. Only a new turn renews the three, and `rejoin` doesn't.
- `try` works out of turn, and nobody else sees it.
- A journey there and back is counted once, by its way out.
- Favors are a balance that may go below zero, so a household never stays at home for want of one.
- The well's plot and the fields are ground, and can be walked across. A household's own roof, where it starts, doesn't count as crossed. A player's own households do count toward a busy roof.

### Time and connections
- If a turn's time is up as the server resumes from a pause, it runs out before any move that was sent meanwhile is judged.
- Before the start, a player who leaves or is disconnected gives up their seat. After it, their houses go on walking and scoring, and they can still win.
- Once a player has rejoined, a later drop is judged afresh.
- A game stops counting as deserted once someone rejoins it, or it closes.
- A mistyped line doesn't close the connection. A line of over 256 bytes does, and so does leaving 64 KB of news unread beyond what the network holds, reading nothing for a minute once the network is full, or an hour's silence outside a game.

### Computers and hints
- Any player in a town may seat or dismiss a computer. It needs no word and has no key. Its level is only shown by news of joining and by `towns`.
- `computer`, `dismiss` and `standin` are checked for their form first, as other commands are. So a bad level, and then a malformed name, is refused as such at any time.
- A computer or a stand-in has the usual clock. One that has run out of time plays its next turn as usual.
- `rejoin` takes a seat back from its stand-in at once. A ladder that the stand-in placed, in that turn or before, belongs to the seat, so its player may take it up.
- After `hint`, that connection's later commands wait for the answer. If the turn runs out meanwhile, the hint is for the town as it then stands, or is refused as out of turn.
