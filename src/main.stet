// town --listen HOST:PORT [--turn-seconds N]
//
// Serves The Town Without Streets to clients that send and receive plain lines.

import cli
import net
import rate_limit { BucketLimit }
import tasks
import server/listener
import ./arrivals
import ./outboxes { Outboxes }
import ./party { Party }
import ./seat_key { SeatKey }
import ./state { Shared, State }
import ./strategy
import ./talk
import ./thinking { HintLine }
import ./town_word { TownWord }
import ./turn_clock
import ./turn_timer { Seconds }

// A key is only read to put it in its owner's outbox, and only a connection empties an outbox.
claim never uses SeatKey.expose except [state.tell_key]
claim never uses Outboxes.take_output except [talk.handle_connection]

// Only the command `rejoin` tries a key, or gives a seat back.
claim never uses SeatKey.matches except [Party.seat_with_key]
claim never uses Party.seat_with_key except [State.rejoin]
claim never uses Party.rejoin except [State.rejoin]
claim never uses State.rejoin except [State.run]

// A word is only tried by way of the function that counts wrong ones.
claim never uses TownWord.matches except [Party.join]
claim never uses Party.join except [State.join]

// Only the clock ends a turn that's overdue.
claim never uses Party.tick except [turn_clock.tick]

// A move is never thought about on the thread that serves the towns.
claim never uses strategy.choose except [thinking.decide]

data Options is cli.Cli {
  listen: net.Address,                               // where players connect
  turn_seconds: Seconds = state.usual_turn_seconds,  // how long a turn may take
}

// The exit code is 2 for a bad option, and 1 for any other failure.
fn main() { serve(arrivals.usual_pace) }

fn serve(arrival_pace: BucketLimit) {
  Options { listen: address, turn_seconds } = cli.read<Options>("town")
  with Shared = state.new(arrival_pace, turn_seconds), HintLine = thinking.new_hint_line() {
    has_listened = listener.serve(
      address.host,
      address.port,
      talk.options,
      port => Console.line("listening on {address.line_with_port(port)}"),
      connection => talk.handle_connection(edit connection),
      talk.send_goodbye,
      background: () => {
        _ = tasks.all(turn_clock.run, thinking.run_computers, state.keep_forgetting_old_guesses)
      },
    )
    if not has_listened { tasks.quit(1) }
  }
}
