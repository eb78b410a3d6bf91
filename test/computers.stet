// Checks on the built server that computers and hints don't hold up a game in another town.
import exec
import net
import settings
import tasks
import unix
import server/listener { Connection }

const busy_towns = 20

fn main() {
  program = Env.get("PROGRAM") else panic("PROGRAM isn't set")
  port = settings.port("PORT") else panic("PORT isn't set")
  command = exec.any_program(program, ["--listen", "127.0.0.1:{port}"])
  :started(server) = exec.start(command, exec.Start { output: :pipe, error: :inherit })
    else panic("the server didn't start")
  if Exec.stream(server, :output)?.next() is none { panic("the server didn't start") }

  socket = net.connect("127.0.0.1", port)
  var alone = listener.wrap_outgoing(socket.id(), 60s)
  quiet_game = play_computers(edit alone, "quiet", 1s)

  end = Clock.monotonic() + 10s
  _ = tasks.all(
    () => ask_for_maps(port, end),
    () => tasks.each_index(busy_towns, i => keep_playing(port, "town{i}", end, quiet_game)),
  )

  // On Windows, :term is a kill.
  stopped = exec.stop(server, :term, 10s)
  if stopped is not :exited(0) and Process.system() is not :windows {
    panic("the server didn't stop cleanly")
  }
}

fn ask_for_maps(port: net.Port, end: MonotonicTime) {
  (ann_socket, bob_socket) = (net.connect("127.0.0.1", port), net.connect("127.0.0.1", port))
  var ann = listener.wrap_outgoing(ann_socket.id(), 60s)
  var bob = listener.wrap_outgoing(bob_socket.id(), 60s)
  ask(edit ann, "join tell ann", "ann joins")
  ask(edit bob, "join tell bob", "bob joins")
  ask(edit ann, "start", "Your turn.")
  while Clock.monotonic() < end {
    asked_at = Clock.monotonic()
    ask(edit ann, "map", "Round 1 of 10")
    took = Clock.monotonic() - asked_at
    if took > 500ms { panic("a map took {took}") }
  }
}

// Sends a line, and reads up to one that begins with `reply`.
fn ask(edit connection: Connection, line: Str, reply: Str) {
  connection.send("{line}\n")
  while not connection.read_line(256).starts_with(reply) {}
}

fn keep_playing(port: net.Port, town: Str, end: MonotonicTime, quiet_game: Str) {
  socket = net.connect("127.0.0.1", port)
  var connection = listener.wrap_outgoing(socket.id(), 60s)
  while Clock.monotonic() < end {
    game = play_computers(edit connection, town, 60s)
    if game != quiet_game { panic("a game went differently on a busy server") }
  }
}

// Plays four hard computers, asking for a hint and then passing in each turn. Returns every hint,
// move and table. No line may be later than `patience` after the one before.
fn play_computers(edit connection: Connection, town: Str, patience: Duration) -> Text {
  computers = ["a", "b", "c", "d"].map(name => "computer {name} hard\n").join("")
  ask(edit connection, "join {town} cy\n{computers}start", "cy starts the game.")
  var news = ""
  loop {
    heard_at = Clock.monotonic()
    line = connection.read_line(256).utf8_lossy()
    if Clock.monotonic() - heard_at > patience { panic("this came late: {line}") }
    if line.starts_with("error") { panic("{line}") }
    if line == "Your turn." { connection.send("hint\n") }
    if line.starts_with("Hint: ") { connection.send("pass\n") }
    news.add("{line}\n")
    if line.starts_with("The game is over") { return news }
  }
}
