// Handles one connection: it reads each line as a command, and sends whatever is in its outbox.
import net
import shared_state
import tasks
import server/listener
import ./outboxes { Client }
import ./protocol
import ./refusal { Refusal }
import ./state { Shared }
import ./thinking
import ./turn_clock

const max_line_size = 256

pub const options: listener.Options = listener.Options {
  idle_timeout: 1h,  // A player may wait a long time for friends. Half a line gets the same.
  shutdown_timeout: 4s,
  files_per_connection: 0,
  memory_per_connection: 128 << 10,
  limits: tasks.Limits { cpu: :per_slice(10s), memory: 4 << 20 },
}

// However the connection ends, even in a panic, its Visit is dropped, and that runs the cleanup.
unique type Visit { client: Client } cleanup disconnect(client)

fn disconnect(client: Client) {
  shared_state.change(Shared, (state, tx) => state.disconnect(edit tx, client))
}

pub fn handle_connection(edit connection: listener.Connection) {
  address = connection.source()
  visit = Visit {
    client: shared_state.change(Shared, (state, tx) => state.connect(edit tx, address)),
  }

  var is_playing = false, heard_at = Clock.monotonic(), silence_in_game = 0s
  loop {
    outbox = shared_state.change(Shared, (state, _) => state.outboxes.take_output(visit.client))
    connection.send(outbox.text)
    if outbox.is_last { return }

    // In a game, a player may only be waiting for their turn, and the turn clock deals with the
    // rest. The listener counts from their last input, so afterward we allow for that wait.
    if is_playing { silence_in_game = Clock.monotonic() - heard_at }
    is_playing = shared_state.read(Shared, state => state.is_playing(visit.client))
    connection.idle_timeout = if is_playing {
      forever
    } else {
      options.idle_timeout + silence_in_game
    }

    connection.mark_idle()  // A shutdown doesn't wait for a connection that is between commands.
    line = connection.read_line_or(
      max_line_size,
      visit.client.doorbell(),
      () => shared_state.read(Shared, state => state.outboxes.has_output(visit.client)),
    ) else continue

    heard_at = Clock.monotonic()
    silence_in_game = 0s
    if not line.trim().is_empty() { handle_line(edit connection, visit.client, line) }
  }
}

// People type these lines by hand, so a mistake doesn't end the connection.
fn handle_line(edit connection: listener.Connection, client: Client, line: [u8]) {
  run_line(edit connection, client, line) catch Refusal(why) {
    shared_state.change(Shared, (state, tx) => state.refuse(edit tx, client, why))
  }
}

fn run_line(edit connection: listener.Connection, client: Client, line: [u8]) {
  command = protocol.parse(line)
  turn_clock.tick_town_of(client)
  match shared_state.change(Shared, (state, tx) => state.run(edit tx, client, command)) {
    :done => {}
    :needs_hint => {
      connection.flush()  // Earlier replies shouldn't wait for this one.
      thinking.give_hint(client)
    }
  }
}

// The listener calls this whenever a connection ends, unless handle_connection returned normally.
pub fn send_goodbye(socket: net.Conn, reason: listener.EndReason) {
  match reason {
    :full => _ = Net.write(socket, "error: the server is full\n")
    :draining => _ = Net.write(socket, "error: the server is shutting down\n")
    :idle => _ = Net.write(socket, "error: you were silent for too long\n")
    :too_long => _ = Net.write(socket, "error: that line is too long\n")
    :stopped(_) | :closed | :aborted => {}
  }
}
