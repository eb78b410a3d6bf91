// Checks the limits on each address at their full size, on the built server. Address n is
// 127.0.0.n.
import exec
import net
import settings
import sockets { Sockets }
import unix
import server/listener { Connection }

const too_many_towns = "error: the server has too many towns. Try again later"
const too_many_words = "error: too many wrong words. Try again later"

fn main() {
  with_server(desert_from_one_address)
  with_server(desert_from_ten_addresses)
  with_server(guess_a_word)
}

fn with_server<E>(scenario: fn(net.Port) fails E) {
  program = Env.get("PROGRAM") else panic("PROGRAM isn't set")
  port = settings.port("PORT") else panic("PORT isn't set")
  command = exec.any_program(program, ["--listen", "127.0.0.1:{port}"])
  :started(server) = exec.start(command, exec.Start { output: :pipe, error: :inherit })
    else panic("the server didn't start")
  if Exec.stream(server, :output)?.next() is none { panic("the server didn't start") }

  scenario(port)

  // On Windows, :term is a kill.
  stopped = exec.stop(server, :term, 10s)
  if stopped is not :exited(0) and Process.system() is not :windows {
    panic("the server didn't stop cleanly")
  }
}

fn desert_from_one_address(port: net.Port) {
  as_eve = List.filled_by(1000, i => desert_game(port, 2, "t{i}"))
  var eve = Caller(port, 2), ann = Caller(port, 3), returner = Caller(port, 3)
  eve.check("join ur eve", too_many_towns)
  ann.check("join ur ann", "ann joins ur (ann).")
  eve.check("join ur eve", "eve joins ur (ann, eve).")

  _ = returner.ask(as_eve[500], "eve is back.")
  var dan = Caller(port, 2)
  dan.check("join kish dan", "dan joins kish (dan).")
}

fn desert_from_ten_addresses(port: net.Port) {
  as_eve = List.filled_by(10_000, i => desert_game(port, 2 + i / 1000, "t{i}"))
  var ann = Caller(port, 12), returner = Caller(port, 12)
  ann.check("join ur ann", too_many_towns)
  _ = returner.ask(as_eve[0], "eve is back.")
  ann.check("join ur ann", "ann joins ur (ann).")
}

fn guess_a_word(port: net.Port) {
  var ann = Caller(port, 3), eve = Caller(port, 2), tried = 0
  ann.check("join ur ann barley", "ann joins ur (ann).")
  began = Clock.monotonic()
  for _ in 0..200 {
    eve.connection.send("join ur eve wheat\n".repeat(1000))
    for _ in 0..1000 {
      if eve.connection.read_line(256) != too_many_words { tried += 1 }
    }
  }

  took = Clock.monotonic() - began
  if not (100 <= tried <= 100 + took.seconds()) { panic("{tried} words were tried in {took}") }
  var bob = Caller(port, 3)
  bob.check("join ur bob barley", "bob joins ur (ann, bob).")
}

// Starts a game against a computer and drops, and returns the line to come back with.
fn desert_game(port: net.Port, address: Int, town: Str) -> Text {
  var eve = Caller(port, address)
  prefix = "If your connection drops, come back with: "
  as_eve = eve.ask("join {town} eve\ncomputer enki easy\nstart", prefix)
  eve.hang_up()
  as_eve.trim_prefix(prefix)
}

type Caller { socket: net.Conn, connection: Connection }

fn Caller.new(port: net.Port, address: Int) -> Caller {
  :ok(socket) = Sockets.open(:ipv4) else panic("there's no socket")
  if Sockets.bind(socket, net.any_host("127.0.0.{address}"), 0) is not :done
      or Sockets.connect(socket, "127.0.0.1", port) is not :connected {
    panic("127.0.0.{address} couldn't connect")
  }

  var connection = listener.wrap_outgoing(socket.id(), 60s)
  _ = connection.read_line(256)  // This is the welcome.
  Caller { socket, connection }
}

// Sends a line, and checks the next one that arrives.
fn Caller.check(edit self, line: Str, reply: Str) {
  @connection.send("{line}\n")
  heard = @connection.read_line(256).utf8_lossy()
  if heard != reply { panic("'{line}' got '{heard}'") }
}

// Sends a line, and returns the next one that begins with `reply`.
fn Caller.ask(edit self, line: Str, reply: Str) -> Text {
  @connection.send("{line}\n")
  loop {
    heard = @connection.read_line(256).utf8_lossy()
    if heard.starts_with("error") { panic("{heard}") }
    if heard.starts_with(reply) { return heard }
  }
}

// Returns once the server has seen the connection end.
fn Caller.hang_up(edit self) {
  Net.shutdown(@socket)
  loop {
    _ = @connection.read_line(256) catch _ { return }
  }
}
