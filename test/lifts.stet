// Checks on the built server that a flood of lifts is refused after three, and holds up nobody.
import exec
import net
import settings
import tasks
import unix
import server/listener { Connection }

fn main() {
  program = Env.get("PROGRAM") else panic("PROGRAM isn't set")
  port = settings.port("PORT") else panic("PORT isn't set")
  command = exec.any_program(program, ["--listen", "127.0.0.1:{port}"])
  :started(server) = exec.start(command, exec.Start { output: :pipe, error: :inherit })
    else panic("the server didn't start")
  if Exec.stream(server, :output)?.next() is none { panic("the server didn't start") }

  flood(port)

  // On Windows, :term is a kill.
  stopped = exec.stop(server, :term, 10s)
  if stopped is not :exited(0) and Process.system() is not :windows {
    panic("the server didn't stop cleanly")
  }
}

fn flood(port: net.Port) {
  (ann_socket, bob_socket) = (net.connect("127.0.0.1", port), net.connect("127.0.0.1", port))
  var ann = listener.wrap_outgoing(ann_socket.id(), 60s)
  var bob = listener.wrap_outgoing(bob_socket.id(), 60s)
  _ = ask(edit ann, "join tell ann", "ann joins")
  _ = ask(edit bob, "join tell bob", "bob joins")
  _ = ask(edit ann, "start\nroom d4 e4", "ann adds")
  _ = ask(edit bob, "room c4 b4", "bob adds")

  // Ann reads nothing meanwhile.
  bob.send("lift b4 c4\nladder b4 c4\n".repeat(2000) + "pass\n")
  var refusals = 0
  loop {
    heard = bob.read_line(256).utf8_lossy()
    if heard == "bob passes." { break }
    if heard == "error: you have taken up three ladders in this turn" { refusals += 1 }
  }

  lifts = ask(edit ann, "ladders", "Your ladders: d4 e4.").count("bob takes up")
  if lifts != 3 or refusals != 1997 { panic("there were {lifts} lifts and {refusals} refusals") }
}

// Sends a line, and returns what comes before one that begins with `reply`.
fn ask(edit connection: Connection, line: Str, reply: Str) -> Text {
  connection.send("{line}\n")
  var news = ""
  loop {
    heard = connection.read_line(256).utf8_lossy()
    if heard.starts_with("error") { panic("{heard}") }
    if heard.starts_with(reply) { return news }
    news.add("{heard}\n")
  }
}
