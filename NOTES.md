# Notes

## Open questions
SPEC.md is a short brief, so these were decided here. The owner may want them otherwise.
- **What is "cheapest"?** Taken as the effort of the walk plus the favors paid on it, since those are the two things that a journey costs its player.
- **May a household be cut off from the fields?** Yes. The brief only protects the way to the well.
- **Is the way home paid for too?** No. A journey there and back is counted once, by its way out.
- **What if a player has no favors left?** Favors are a balance that may go below zero, so a household never stays at home for want of one.
- **Should games outlast the server?** They don't. A game is one sitting, and is kept in memory.

## Rules that must always hold
1. No building move leaves any household without a way to the well.
2. A household always takes a cheapest route, and only stays at home if it has no route at all.
3. Ties between routes are settled the same way each time.
4. A household pays one favor for each rival roof that it crosses, and that favor goes to the roof's owner.
5. Nobody moves out of turn, or takes or raises another player's room, and a refused move changes nothing.
6. No player can hold up a game by going quiet, leaving or not reading.
