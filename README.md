# The Town Without Streets

This is a building game for two to five players, who may be people or computers. Houses are entered through the roof, and every new room changes the neighbors' way home. The program is a TCP server, and you can play with any client that sends and shows lines of text.

## A first game
Build the server and start it:

    stet build
    tmp/main --listen 127.0.0.1:9000

Each player then connects from a terminal of their own, as with `nc 127.0.0.1 9000`. Here ann and bob meet in a town called tell, and play a first round. They type these lines in this order:

| Player | Line | What it does |
|-|-|-|
| ann | `join tell ann` | She founds the town. |
| bob | `join tell bob` | He takes the second seat. |
| ann | `start` | The game starts, and it's her turn. |
| ann | `room d4 e4` | She adds a room at d4, with a ladder down to the well at e4. |
| bob | `room c4 b4` | He adds one next door, with a ladder toward the fields. |

They're both sent the map and the round's points:

```
    a     b     c     d     e     f     g     h     i
...
4  ,,,    .  =[$  ] [@  ]=( W )   .     .     .    ,,,
...
Round 1 ends, and the households walk.
       journeys  busy roofs  favors in  favors out  points  total
@ ann         8           0          1           1       8      8
$ bob         8           0          1           1       8      8
```
Each household crosses the other's roof to reach a ladder (`=`), so each player pays the other a favor.

The line `Your turn.` says that it's your move, and may be repeated. If a command is refused, you get one line that begins with `error: `.

To play by yourself, send `join kish ann`, `computer enki easy` and `start`. In your turn, `hint` suggests a move.

Anyone may join an open town until its game starts. To play with friends alone, found a private town with a word, as in `join ur ann barley`, and tell them the word. `towns` doesn't list such a town. Guesses are only slowed, so choose a word that's hard to guess. It can have up to 16 letters or digits.

## The game
The grid runs from a1 to i7. The well is at e4, the fields are columns a and i, and the rest is mud. Each floor of a house holds one household. A game has 10 rounds for two or five players, 9 for three and 8 for four, and each round opens one seat further on.

**Building.** On your turn, add a room, raise a floor or pass.
- A room goes on mud, and shares a wall with a house or the well. You can raise your own house to three floors.
- You have three ladders, which you place with your move or before it. A ladder climbs exactly one floor, and anyone may use it. Building on a plot sends the ladders that touch it back to their owners.
- In your turn, you may take up a ladder of your own, and place it again at once. Routes may get longer for it, or the fields be out of reach. You may take up three ladders in a turn.
- No move may leave any household without a way to the well.

**Walking.** After each round, every household goes to the well, and to the fields if it can.
- People step to a plot that shares a side, and changing level takes a ladder.
- A step takes an effort of 1 onto a roof and 3 onto the ground, and a ladder adds 1.
- Each rival roof that's crossed costs a favor, which goes to its owner.
- A household takes the route with the least effort plus favors. Where tied routes part, north beats west, then east, then south.

**Scoring.** The most points wins, and equal totals share the win.
- A journey scores 10 less its effort, and never less than 0. That's 12 from a house of two floors, and 14 from one of three.
- A roof that six or more journeys cross in a round earns its owner 3.
- A favor is worth a point.

## Commands
| Command | What it does |
|-|-|
| `towns`, `join TOWN NAME`, `start` | Lists the open towns that are waiting, joins or founds one, and starts its game |
| `join TOWN NAME WORD` | Joins or founds a private town |
| `computer NAME easy`, `computer NAME hard`, `dismiss NAME` | Seats or removes a computer, before the start |
| `room PLOT [TO]`, `raise PLOT [TO]` | Builds, with a ladder to TO if that's given, and ends your turn |
| `ladder PLOT TO`, `pass` | Places a ladder without ending your turn, or ends it |
| `lift PLOT TO` | Takes your ladder between those plots back into your hand, up to three times in a turn, without ending it |
| `try MOVE` | Shows what a move would do to everyone's points, as in `try room e3 e4` |
| `hint` | Says what hard would do next in your turn, if the game began with no other person |
| `standin NAME` | Has a hard computer play for a person who has left |
| `map`, `score`, `route PLOT` | Shows the town, the points, or a house's routes |
| `ladders` | Lists your own standing ladders, in reading order |
| `leave`, `quit`, `rejoin TOWN KEY` | Leaves, or comes back with the key that you got at the start |
| `rules`, `help` | Explains all this |

## Time, leaving and coming back
A turn may take three minutes, unless the server's keeper has set another time, and may run out up to a second early. If yours runs out, you pass. You're warned with 20 seconds left, if turns are longer than that.

After `leave` or `quit`, your turns are passed at once. After a lost connection, that begins once a turn of yours runs out that you were disconnected for from start to end. While your turns are being passed, anyone in the game may have a hard computer stand in for you until you're back.

When the game starts, you're sent a `rejoin` line with your seat's key. That line is all that you need to come back, and it closes any other connection that has your seat. A town closes when its game ends or every person has left, since computers never keep one open.

**On a slow connection, read at least 500 bytes a second for each rival,** so 2,000 in a game of five. Your rivals' news then can't get you disconnected, and you're never much over a minute behind. Read faster if turns are shorter than the usual three minutes.

## Computers
A computer's *lead* is its points for a round, as `try` shows them, less the exact average of all the other seats'. It lists the allowed moves that would increase its lead, biggest increase first. Ties go by the move's plot in reading order, then no ladder before a ladder, then the ladder's other end. A ladder by itself is named from its earlier plot.
- **Easy** lists rooms and raises, with and without ladders. It plays the middle one, or the earlier of two middles.
- **Hard** first places the top ladder by itself, for as long as one is listed. Then it plays the top room or raise.
- With no room or raise listed, either passes. So does one that runs out of time.
- Neither takes up a ladder, so `hint` never suggests that.

## Keeping a server
`--listen HOST:PORT` says where players connect. `--turn-seconds N` says how long a turn may take, which is at least 1 and is usually 180. The server exits with 2 for a bad option, and with 1 for any other failure.

One server holds many towns. It keeps them in memory, so they're lost when it stops. On SIGTERM it tells the players, closes their connections and exits with 0. There are no accounts and no encryption.

If the server is paused, that time counts toward the turn that's under way, and never toward the next. So a pause can use up the turn that a dropped player has to come back in.

### Limits on an address
One address is one IPv4 address or one IPv6 /48. **A club that shares an address, or callers behind one proxy, share its limits,** so one of them can use those up for the rest.

- **Deserted games.** A game with no person connected counts against the address that founded its town, even if the founder left before the start and a stranger deserted it. An address that has 1,000 or more can't found another town. Nobody can while there are 10,000 in all, counting at most 1,000 for each address. Joining a town that exists, `start` and `rejoin` still work then, and no game is closed.
- **Wrong words.** For each private town, an address may send 100 wrong words at once, and then one a second, however many connections it uses. A missing word counts as wrong, and a right one doesn't count. While it has none left, its every `join` to that town is refused, even with the right word, and that uses nothing up. Other addresses, other towns and `rejoin` aren't affected.

An address's open connections aren't limited, since a club may share one. A public server needs such a limit in front of it, or one caller can hold every connection and keep dropped players from coming back. Choose one that keeps callers' addresses, as a firewall does.

### Load
Computers think on other threads, for up to about 20 ms a move. Towns take turns at that, a move at a time and in order of asking, and hints have a line of their own. So on a very busy server computers and hints slow down, but other commands don't. On four cores, with 2,000 towns all waiting for computers, a move took 2.4 s and `map` took 6 ms at most.

A rival's turn sends a player about 9 KB at most, and each rival may have two turns between that player's. A rival's coming and going adds 2 KB at once, and then 200 bytes a second. Four rivals together could send some 80 KB at once. The server keeps 64 KB for each player, and the network's buffers have to hold the rest, as usual ones do.

## What's proved
`stet prove` proves these rules, for any input.

**Building**
- Every household always has a way to the well. That's checked on every move, and the check is proved to refuse a move just when someone would have none.
- A move is accepted if it's the player's turn and it keeps the building rules above, and otherwise it's refused and leaves the game as it was.
- An accepted move builds just what was asked, and a room or a raise sends back just the ladders that touch its plot. No move changes a rival's house. No house covers the well or a field, every ladder fits, no two share a side, and nobody has more than three standing.
- Nobody can take up a rival's ladder. A lift returns just the ladder that was named to its owner, changes no house and no points already scored, and doesn't end the turn.
- A fourth lift in a turn is refused, and each turn starts with three. So a turn has at most nine moves before the one that ends it.

**Walking**
- Each household sets out once a round on each errand. Its route can be walked, no other is cheaper, and any that's as cheap loses the tie-break. It only stays at home if there's no route.
- The steps, their costs and the places of the well and the fields are those in the rules above. The search for a route always ends.

**Scoring**
- A round is scored once, when its last turn ends, on the town as it then stands. That adds to each player's tally just the points for their journeys and for each of their busy roofs.
- Each player then pays one favor for every rival roof on their households' routes, and receives one for every rival's crossing of their own roofs. No favor is lost or made up.
- A game starts with no houses or points. It has the rounds and the order of turns above, and its winners are the players with the most points.

**Turns**
- Only the player whose turn it is can move or pass. A turn is only passed for a player who has run out of time or left.
- Once a game is told that a player has lost their connection, they only count as having left if they miss a whole turn of their own.
- Nothing sets a turn's clock back, be it a ladder, a lift, a lost connection or `rejoin`. Each turn is timed from a reading of the clock that's taken as it begins. Whenever the server checks a turn, that ends if its time is up, and never if a second or more is left.
- A game never waits for a player who has left, unless a computer stands in for them.

**Computers**
- A computer only moves in the turn of its own seat, or of one that it stands in for. It only stands in for a person whose turns are being passed, so it never moves for someone who is connected or still being waited for.
- What it plays is its level's choice for the town as it then stands. That keeps the building rules, builds just what was chosen, and changes no other town.
- Every move that it chooses increases its lead, and it only chooses to pass if no room or raise would. Hard takes a ladder by itself whenever one is listed, and always the top of its list. Easy never places one by itself.
- It never chooses to take up a ladder.
- A town only closes when its game is over, or no person in it is connected or being waited for.
- Asking for a hint changes no town. It's only allowed in the asker's turn, in a game with no other person.

**Keys**
- A seat's stored key is only ever put in a message for that seat's player. No news, refusal or log can quote it.
- Once a game has started, a connection only gets a seat by `rejoin` with that seat's key.
- A connection that is being closed can't change anything by a command.

**Towns**
- A command only changes its sender's own town, or one that it names in `join` or `rejoin`. So founding a town never closes a game in another.
- A town that's founded with a word has that word, and nothing that's done in it changes the word. A command from outside only gets a seat there, or changes the town, if it has the word or one of the town's keys.
- Joining with a wrong word, or with none, is refused before the town's names, seats or game are looked at. It sends nobody else any news, and doesn't count toward the limit on taking a seat. A word for an open town is refused too.
- A word is only tried once the server has found that the sender's address has a guess left for that town, and just the wrong ones are counted.

**Where the proofs stop.** The rules of building, turns and seats are proved for a game, given what the server tells it. The proofs are about work that finishes without a panic (an internal error). The search for a route and the check of a move are also proved not to panic, given stack for a route of 252 steps. Scoring, a computer's choice and the server aren't. A panic in a command would undo it and close its connection.

## What's only tested
`stet test --scripts` checks these on examples and on generated input, and no proof covers them.

- **Commands.** A line is read as the right command, including the names of plots, and is handed to the right town. The server passes on each move, each lost connection and the time as it should.
- **Messages.** Players are shown the right things, including the list from `ladders`, and each message goes to the connection that it's for.
- **Turns.** Every turn is checked on time, even on a busy server or after a pause. The mover is warned, and a move that comes too late isn't played in that turn.
- **Computers.** A computer gets round to moving, and easy takes the middle of its list. A hint names hard's move for the town as it stands, and a stand-in is given when it should be. Computers and hints hold up no other town. The compiler does check that a move is only chosen by way of one function, which hands that work to another thread.
- **Keys.** Using a key closes the seat's old connection. Keys are random, and nothing else gives one away, such as the code that holds keys (src/seat_key.stet) or an echo of the line that held the key. Two games that differ only in their keys send the same bytes. Nothing checks how long a reply takes.
- **Towns.** Players and computers gather as they should, a `join` never replaces a game that has the same town name, and a finished town does close. The limits on founding towns and on coming and going are kept.
- **Words.** The right word lets a friend in, `towns` leaves out private towns, and no word is shown or logged. The count of wrong words allows 100, and then one a second.
- **Connections.** Slow, silent and dropped connections are dealt with, and so is a shutdown. Rivals can only send a player so many bytes, and a slow reader still gets her turns. That's tested with small towns, and the sizes under "Load" for the largest map were worked out by hand.

## The code
NOTES.md has the rules that must always hold, and the small ones that this page leaves out. The modules are in src/.

- **The game** uses no ports. Each of grid, layout, routes, town, journeys, scoring, game and strategy (a computer's choice) builds on those before it.
- **The rules that the claims use** are in building_rules, scoring_rules and strategy_rules, and in the spec functions of grid, layout, routes and game. They repeat the game's numbers on purpose, so change a rule in both places.
- **What players read** is in drawing, reports, refusal and help.
- **One town's players** are in party, whose parts are party_seats, party_moves and party_turns. It uses seat_key, town_word and turn_timer.
- **The server** is main, talk (one connection), protocol, state (all the towns) and outboxes. Beside the connections, turn_clock ends overdue turns, and thinking runs computers and hints.
- **The limits** are in arrivals (how often a seat is taken), desertions and guesses. The last two count by the type in address.

A line goes from talk to protocol, which reads it as a command, and then to `State.run`, which puts the reply and any news in the outboxes. If it's refused, `State.refuse` writes the `error: ` line. If it needs a hint, `State.run` says so, and talk has thinking work that out.

A module's own tests are beside it. Those in src/scenes/ play against the server on a simulated network, with a file for each subject, and src/main.tests starts that server for them. The scripts in test/ run the built server, by way of test/harness.stet. There run.stet plays fifty full games, computers.stet times a game beside twenty against computers, strangers.stet reaches the limits on an address, and lifts.stet floods a rival with lifts.
