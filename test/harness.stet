// What the scripts share: running the built server, and calling it. With no main, it isn't a
// script.
import exec
import net
import settings
import sockets { Sockets }
import unix
import server/listener { Connection }

// Runs a scenario against a fresh server, which then has to stop cleanly.
pub fn with_server<E>(scenario: fn(net.Port) fails E) {
  program = Env.get("PROGRAM") else panic("PROGRAM isn't set")
  port = settings.port("PORT") else panic("PORT isn't set")
  command = exec.any_program(program, ["--listen", "127.0.0.1:{port}"])
  :started(server) = exec.start(command, exec.Start { output: :pipe, error: :inherit })
    else panic("the server didn't start")
  if Exec.stream(server, :output)?.next() is none { panic("the server didn't start") }

  scenario(port)

  // On Windows, :term is a kill.
  stopped = exec.stop(server, :term, 10s)
  if stopped is not :exited(0) and Process.system() is not :windows {
    panic("the server didn't stop cleanly")
  }
}

pub type Caller { socket: net.Conn, connection: Connection }

// Address n is 127.0.0.n.
pub fn Caller.new(port: net.Port, address: Int = 1) -> Caller {
  :ok(socket) = Sockets.open(:ipv4) else panic("there's no socket")
  if Sockets.bind(socket, net.any_host("127.0.0.{address}"), 0) is not :done
      or Sockets.connect(socket, "127.0.0.1", port) is not :connected {
    panic("127.0.0.{address} couldn't connect")
  }

  var connection = listener.wrap_outgoing(socket.id(), 60s)
  _ = connection.read_line(256)  // This is the welcome.
  Caller { socket, connection }
}

pub fn Caller.send(edit self, text: Str) { @connection.send(text) }

pub fn Caller.next_line(edit self) -> Text { @connection.read_line(256).utf8_lossy() }

// Sends a line, and checks the next one that arrives.
pub fn Caller.check(edit self, line: Str, reply: Str) {
  @send("{line}\n")
  heard = @next_line()
  if heard != reply { panic("'{line}' got '{heard}'") }
}

// Sends a line, and returns the news up to the end of a line that begins with `reply`. An error
// before that ends the script.
pub fn Caller.ask(edit self, line: Str, reply: Str) -> Text {
  @send("{line}\n")
  var news = ""
  loop {
    heard = @next_line()
    if heard.starts_with("error") { panic("'{line}' got '{heard}'") }
    if heard.starts_with(reply) { return news + heard }
    news.add("{heard}\n")
  }
}

// Returns once the server has seen the connection end.
pub fn Caller.hang_up(edit self) {
  Net.shutdown(@socket)
  loop {
    _ = @connection.read_line(256) catch _ { return }
  }
}
