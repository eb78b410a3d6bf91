# The Town Without Streets

A building game for two to five players, served over TCP to any line-by-line client. Houses are entered through the roof, and every new room changes the neighbors' way home.

    stet build
    tmp/main --listen 127.0.0.1:9000

Each player connects, as with `nc 127.0.0.1 9000`. Here ann and bob play a first round:

| ann types | bob types |
|-|-|
| `join tell ann` | `join tell bob` |
| `start` | |
| `room d4 e4` | `room c4 b4` |

```
    a     b     c     d     e     f     g     h     i
...
4  ,,,    .  =[$  ] [@  ]=( W )   .     .     .    ,,,
...
Round 1 ends, and the households walk.
       journeys  busy roofs  favors in  favors out  points  total
@ ann         8           0          1           1       8      8
$ bob         8           0          1           1       8      8
```
Ann has the ladder (`=`) to the well and bob the one toward the fields, so each pays the other a favor.

One server holds many towns, in memory. A turn may take three minutes, unless you set `--turn-seconds`. There are no accounts and no encryption, so anyone who can connect may join a town that hasn't started.

## The game
The grid runs from a1 to i7. The well is at e4, the fields are columns a and i, and the rest is mud. Each floor of a house holds one household. A game has 10 rounds for two or five players, 9 for three and 8 for four, and each round opens one seat further on.

**Building.** On your turn, add a room, raise a floor or pass.
- A room goes on mud, and shares a wall with a house or the well. You can raise your own house to three floors.
- You have three ladders, which you place with your move or before it. A ladder climbs exactly one floor, and anyone may use it. Building on a plot sends the ladders that touch it back to their owners.
- No move may leave any household without a way to the well.

**Walking.** After each round, every household goes to the well, and to the fields if it can.
- People step to a plot that shares a side, and changing level takes a ladder.
- A step takes an effort of 1 onto a roof and 3 onto the ground, and a ladder adds 1.
- Each rival roof that's crossed costs a favor, which goes to its owner.
- A household takes the route with the least effort plus favors. Where tied routes part, north beats west, then east, then south.

**Scoring.** The most points wins, and equal totals share the win.
- A journey scores 10 less its effort, and never less than 0. That's 12 from a house of two floors, and 14 from one of three.
- A roof that six or more journeys cross in a round earns its owner 3.
- A favor is worth a point.

## Commands
| Command | What it does |
|-|-|
| `towns`, `join TOWN NAME`, `start` | Lists the waiting towns, joins or founds one, and starts its game |
| `room PLOT [TO]`, `raise PLOT [TO]` | Builds, with a ladder to TO if that's given, and ends your turn |
| `ladder PLOT TO`, `pass` | Places a ladder without ending your turn, or ends it |
| `try MOVE` | Shows what a move would do to everyone's points, as in `try room e3 e4` |
| `map`, `score`, `route PLOT` | Shows the town, the points, or a house's routes |
| `leave`, `quit`, `rejoin TOWN KEY` | Leaves, or comes back with the key that you got at the start |
| `rules`, `help` | Explains all this |

A refusal is one line that begins with `error: `. The line `Your turn.` says that it's your move, and may be repeated.

## What's proved
- Every household always has a way to the well. That's checked on every move, and the check is proved to refuse just the layouts in which someone has none.
- Each household sets out once a round on each errand. Its route can be walked, no other is cheaper, and any that's as cheap loses the tie-break. It only stays at home if there's no route.
- When a round is scored, each player pays one favor for every rival roof on their households' routes, and receives one for every rival's crossing of their own roofs. No favor is lost or made up.
- A move never changes a rival's house. A move or a pass out of turn is refused, and a refused one leaves the game as it was.

Those proofs take as given which steps can be taken and what they cost, where the well and the fields are, and whose turn it is. These are only tested, the first two against a separate model of the routes. So are the other building rules, the points for journeys and busy roofs, that the route search ends, what players are shown, which seat a connection has, the turn clock, and slow or dropped connections.

## The code
- **The game** uses no ports. In src/, each of grid, layout, routes, town, journeys, scoring and game builds on those before it.
- **What players read** is in drawing, reports, refusal and help.
- **The server** is main, talk (one connection), protocol, state (all the towns), party (one town's players), outboxes and turn_clock.
- src/main.tests plays against the server on a simulated network, and test/run.stet plays fifty full games on the built one.
