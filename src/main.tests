// These tests run the real main on a simulated network and clock, so a wait takes no time and a
// race can be repeated.
import tasks
import server/scenarios { checkpoint, close, send_sigterm, write_bytes }

fn with_server(scenario: fn()) {
  scenarios.run(main, settings: ["--listen", "127.0.0.1:8090"], scenario)
}

// Sends text on the named connection, which stays open, and returns what arrives within a second.
fn send(connection: Str, text: Str) -> Text {
  write_bytes(connection, text, 1s).bytes().utf8_lossy()
}

fn receive(connection: Str) -> Text { send(connection, "") }

// Connects, and returns the reply to joining. The connection has the player's name.
fn join(town: Str, player: Str) -> Text {
  _ = receive(player)
  send(player, "join {town} {player}\n")
}

test "a client is greeted, may mistype, and can quit" with scenarios {
  with_server(() => {
    expect receive("ann").starts_with("Welcome to The Town Without Streets.")
    expect send("ann", "hlep\n") == "error: that isn't a command. Try 'help'\n"
    expect send("ann", "\n  HELP \r\n").contains("close the connection")

    reply = write_bytes("ann", "quit\nhelp\n", 1s)
    expect reply.bytes() == "Goodbye.\n"
    expect reply.is_closed()
  })
}

test "a line that's too long ends the connection" with scenarios {
  with_server(() => {
    _ = receive("ann")
    reply = write_bytes("ann", "x".repeat(300) + "\n", 1s)
    expect reply.bytes() == "error: that line is too long\n"
    expect reply.is_closed()
  })
}

test "a shutdown doesn't wait for an idle client" with scenarios {
  with_server(() => {
    _ = send("ann", "help\n")
    since = checkpoint()
    send_sigterm()
    expect since.exit_codes() == [0]
    elapsed_ms = checkpoint().at - since.at
    expect elapsed_ms < 1000
  })
}

test "players gather in a town, which lasts until they've all gone" with scenarios {
  with_server(() => {
    expect join("tell", "ann") == "ann joins tell (ann).\n"
    expect join("tell", "bob") == "bob joins tell (ann, bob).\n"
    expect join("mound", "cy") == "cy joins mound (cy).\n"
    expect receive("ann") == "bob joins tell (ann, bob).\n"
    expect send("cy", "towns\n") == "mound (cy)\ntell (ann, bob)\n"
    expect send("cy", "join tell cy\n") == "error: you're in a town already. Try 'leave' first\n"

    expect send("cy", "leave\n") == "You have left mound.\n"
    expect send("cy", "leave\n") == "error: you aren't in a town. Try 'join TOWN NAME'\n"
    expect send("cy", "join tell ANN\n") == "error: someone in that town has that name\n"

    close("ann")
    expect receive("bob") == "ann leaves.\n"
    expect send("bob", "leave\ntowns\n").contains("No town is waiting")
  })
}

test "of seven who join at once, five get a seat" with scenarios {
  with_server(() => {
    replies = simulate(only: [], () => tasks.map_index(7, i => join("tell", "p{i}")))
    expect replies.count(reply => reply == "error: that town has five players already\n") == 2
  })
}

test "a long list of towns is cut short" with scenarios {
  with_server(() => {
    for i in 0..52 { _ = join("t{i}", "p{i}") }
    lines = send("p0", "towns\n").lines().map(line => Text(line))
    expect lines.size == 51 and lines[50] == "and 2 more"
  })
}
