// A scene runs the real main on a simulated network and clock, so a wait takes no time and a race
// can be repeated. This file starts the server for one, and tests the process itself. The scenes of
// what a client sees are in scenes/, with a file for each subject.
import server/scenarios { checkpoint, send_sigterm, write_bytes }
import ./scenes/helpers { lift_and_replace, send, start_game, with_two_ladders }

// With no `turn_seconds`, the server is left to its usual time. Only a public one can be reached
// from another machine.
pub fn with_server(turn_seconds: Int? = none, is_public: Bool = false, scenario: fn()) {
  address = if is_public { "0.0.0.0:8090" } else { "127.0.0.1:8090" }
  var arguments: List<Text> = ["--listen", address]
  if turn_seconds is some(seconds) { arguments += ["--turn-seconds", "{seconds}"] }
  scenarios.run(main, settings: arguments, scenario)
}

// This lets a seat be taken as often as anyone likes, which is the quick way to fill an outbox.
pub fn with_unpaced_server(scenario: fn()) {
  scenarios.run(unpaced_main, settings: ["--listen", "127.0.0.1:8090"], scenario)
}

fn unpaced_main() -> u8 {
  serve(arrivals.unlimited_pace) catch _ { return 2 }
  0
}

test "a turn time of zero is refused as a bad option" with scenarios {
  scenarios.run(main, autostart: false, () => {
    ended = scenarios.run_command("--listen 127.0.0.1:8090 --turn-seconds 0")
    expect ended.exit_code == 2 and ended.stdout == "" and ended.stderr.contains("--turn-seconds")
  })
}

test "a shutdown tells the players, and closes their connections" with scenarios {
  with_server(() => {
    start_game(["ann", "bob"])
    since = checkpoint()
    send_sigterm()
    expect since.exit_codes() == [0]
    for player in ["ann", "bob"] {
      reply = write_bytes(player, "", 1s)
      expect reply.bytes() == "error: the server is shutting down\n" and reply.is_closed()
    }
  })
}

test "a shutdown doesn't wait for an idle client" with scenarios {
  with_server(() => {
    _ = send("ann", "help\n")
    since = checkpoint()
    send_sigterm()
    expect since.exit_codes() == [0]
    elapsed_ms = checkpoint().at - since.at
    expect elapsed_ms < 1000
  })
}

test "a shutdown is still prompt after a flood of refused lifts" with scenarios {
  with_two_ladders(() => {
    _ = send("bob", lift_and_replace.repeat(100))
    since = checkpoint()
    send_sigterm()
    expect since.exit_codes() == [0]
    elapsed_ms = checkpoint().at - since.at
    expect elapsed_ms < 5000
  })
}
