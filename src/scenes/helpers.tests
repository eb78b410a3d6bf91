// What the scenes in several files share. The server itself is started by ../main.tests.
import net
import server/listener
import server/scenarios { Checkpoint, checkpoint, wait, write_bytes }
import ../main { with_server }

// ## Talking to the server

// Sends text on the named connection, which stays open, and returns what arrives within a second.
pub fn send(connection: Str, text: Str) -> Text {
  write_bytes(connection, text, 1s).bytes().utf8_lossy()
}

pub fn receive(connection: Str) -> Text { send(connection, "") }

// Sends a line, and returns the news up to the player's next turn or the end of the game.
pub fn play(player: Str, line: Str) -> Text {
  reply = scenarios.write_bytes_until(
    player,
    "{line}\n",
    1s,
    arrived => arrived.bytes().ends_with("Your turn.\n")
      or arrived.bytes().contains("game is over"),
  )

  reply.bytes().utf8_lossy()
}

// A connection from another machine, which closes when it's dropped. Unlike `send`, its methods
// return as soon as the reply is there, so hardly any time passes.
pub data Remote { socket: net.Conn, connection: listener.Connection }

pub fn Remote.new(machine: Str) -> Remote {
  socket = scenarios.host(machine).run_function(() => net.connect("server", 8090))
  var connection = listener.wrap_outgoing(socket.id(), 10m)
  expect connection.read_line(256).starts_with("Welcome")
  Remote { socket, connection }
}

pub fn Remote.next_line(edit self) -> Text { "{@connection.read_line(256).utf8_lossy()}\n" }

// Sends a line, and returns the next one that arrives.
pub fn Remote.ask(edit self, line: Str) -> Text {
  @connection.send("{line}\n")
  @next_line()
}

// ## Reading the news

pub fn rejoin_line(received: Str) -> Text {
  [_, rest] = received.split_text("come back with: ").list() else panic("there isn't just one key")
  "{rest.cut('\n').0}\n"
}

// The lines that tell of moves, without the maps and tables between them.
pub fn moves_in(news: Str) -> List<Text> {
  verbs = [" adds a room ", " raises a floor ", " places a ladder ", " passes."]
  news.lines().filter(line => verbs.any(verb => line.contains(verb))).map(line => Text(line))
}

// The totals in the last table of a round's points, by seat.
pub fn totals_in(news: Str) -> Text {
  table = news.split_text("points  total\n").list().last() else panic("there's no table")
  rows = table.lines().map(line => line.words().list().map(word => Text(word)))
  rows
    .filter(row => row.size == 8 and row[7].to_int() is not none and row[0].size == 1)
    .map(row => row[7])
    .join(" ")
}

// ## Setting up a game

// Connects, and returns the reply to joining. The connection has the player's name.
pub fn join(town: Str, player: Str) -> Text {
  _ = receive(player)
  send(player, "join {town} {player}\n")
}

// Starts a game in the town of tell, and reads what each player has been sent so far.
pub fn start_game(players: [Str]) {
  for player in players { _ = join("tell", player) }
  _ = send(players[0], "start\n")
  for player in players { _ = receive(player) }
}

// Starts a game between ann and bob, and returns the line that each may come back with.
pub fn start_with_keys() -> (Text, Text) {
  for player in ["ann", "bob"] { _ = join("tell", player) }
  send_start()
}

// The same, once they've both joined.
fn send_start() -> (Text, Text) {
  (rejoin_line(send("ann", "start\n")), rejoin_line(receive("bob")))
}

// Ann has founded tell.
pub fn with_ann(scenario: fn()) {
  with_server(() => {
    _ = join("tell", "ann")
    scenario()
  })
}

// Ann founds ur with a word, and bob and eve connect.
pub fn with_private_town(scenario: fn()) {
  with_server(() => {
    for player in ["ann", "bob", "eve"] { _ = receive(player) }
    expect send("ann", "join ur ann Barley\n") == "ann joins ur (ann).\n"
    scenario()
  })
}

// Ann and bob have a room, a ladder and 8 points each, and it's his turn in round 2.
pub fn open_with_two_ladders() {
  _ = send("ann", "room d4 e4\n")
  _ = (send("bob", "room c4 b4\n"), receive("ann"))
}

pub fn with_two_ladders(scenario: fn()) {
  with_server(() => {
    start_game(["ann", "bob"])
    open_with_two_ladders()
    scenario()
  })
}

// Bob takes up his ladder in that game, and puts it back.
pub const lift_and_replace: Text = "lift b4 c4\nladder b4 c4\n"

// ## Keeping time

// `as_ann` and `as_bob` are the lines that those players may come back with.
pub data TimedGame { server_began: Checkpoint, began: Checkpoint, as_ann: Text, as_bob: Text }

// The turns go ann, bob, then bob, ann, then ann, bob. The scenario starts early in the first.
pub fn with_timed_game(turn_seconds: Int, scenario: fn(TimedGame)) {
  with_server(turn_seconds: turn_seconds, () => {
    server_began = checkpoint()
    for player in ["ann", "bob"] { _ = join("tell", player) }
    began = checkpoint()
    (as_ann, as_bob) = send_start()
    scenario(TimedGame { server_began, began, as_ann, as_bob })
  })
}

pub fn wait_until(since: Checkpoint, time: Duration) {
  wait(Duration.from_ms(since.at - checkpoint().at) + time)
}

// Waits for the connection to be told that the mover has run out of time, and returns all its news.
// That may be a little less than `limit` after `began`, since a turn may be a second short.
pub fn receive_timeout(connection: Str, began: Checkpoint, limit: Duration = 10s) -> Text {
  wait_until(began, limit - 1.5s)
  expect not write_bytes(connection, "", 100ms).bytes().contains("runs out of time")
  wait_until(began, limit)
  write_bytes(connection, "", 100ms).bytes().utf8_lossy()
}
