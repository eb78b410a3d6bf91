// How a connection begins and ends, and the help that's there for anyone.
import server/scenarios { wait, write_bytes }
import ../main { with_server }
import ./errors
import ./helpers { join, receive, send, start_game }

test "a client is greeted, may mistype, and can quit" with scenarios {
  with_server(() => {
    expect receive("ann").starts_with("Welcome to The Town Without Streets.")
    expect send("ann", "hlep\n") == "error: that isn't a command. Try 'help'\n"
    expect send("ann", "\n  HELP \r\n").contains("close the connection")

    reply = write_bytes("ann", "quit\nhelp\n", 1s)
    expect reply.bytes() == "Goodbye.\n"
    expect reply.is_closed()
  })
}

test "a line of over 256 bytes ends the connection" with scenarios {
  with_server(() => {
    _ = receive("ann")
    expect send("ann", "towns".pad_end(256) + "\n").starts_with("No town is waiting")
    too_long = each("towns".pad_end(257), "x".repeat(300))
    reply = write_bytes("ann", "{too_long}\n", 1s)
    expect reply.bytes() == "error: that line is too long\n"
    expect reply.is_closed()
  })
}

// ## Help

test "the first move that the rules suggest is allowed" with scenarios {
  with_server(() => {
    start_game(["ann", "bob"])
    expect send("ann", "rules\n").contains("A good first move is 'room d4 e4'.")
    expect send("ann", "room d4 e4\n").starts_with("ann adds a room at d4")
  })
}

test "help gives the form for a private town" with scenarios {
  with_server(() => {
    expect send("ann", "help\n").contains("\njoin TOWN NAME WORD  ")
  })
}

test "help explains computers, stand-ins and hints" with scenarios {
  with_server(() => {
    form = each("computer NAME LEVEL", "dismiss NAME", "standin NAME", "hint")
    expect send("ann", "help\n").contains("\n{form}  ")
  })
}

test "help and the rules explain taking up a ladder" with scenarios {
  with_server(() => {
    expect send("ann", "help\n").contains("\n{each("lift PLOT TO", "ladders")}  ")
    expect send("ann", "rules\n").contains("'lift' takes up a ladder of your own")
    expect send("ann", "rules\n").contains("You may take up three ladders in a turn.")
  })
}

// ## Silence

test "an hour's silence closes a connection, except in a game" with scenarios {
  with_server(turn_seconds: 4000, () => {
    start_game(["ann", "bob"])
    _ = join("mound", "cy")
    wait(59m)
    expect receive("cy") == ""
    wait(2m)
    expect receive("cy") == errors.silent_too_long
    expect send("ann", "pass\n").starts_with("ann passes.")
    expect receive("bob").ends_with("Your turn.\n")
  })
}

// Plays a slow game up to its last turn, which is ann's.
fn with_last_turn(scenario: fn()) {
  with_server(turn_seconds: 4000, () => {
    start_game(["ann", "bob"])
    for turn in 0..19 { _ = send(["ann", "bob", "bob", "ann"][turn % 4], "pass\n") }
    for player in ["ann", "bob"] { _ = receive(player) }
    scenario()
  })
}

test "a player who waited over an hour for the last move isn't dropped by it" with scenarios {
  with_last_turn(() => {
    wait(61m)
    _ = send("ann", "pass\n")
    expect receive("bob").ends_with("share the win.\n")
  })
}

test "half a line can wait over an hour in a game" with scenarios {
  with_last_turn(() => {
    _ = send("ann", "pa")
    wait(61m)
    expect send("ann", "ss\n").starts_with("ann passes.")
  })
}

type Ending = by_a_move | by_leaving | by_the_clock

test "however a game ends, it then takes just an hour's silence to be dropped" with scenarios {
  with_last_turn(() => {
    _ = send("bob", each("", "ma"))
    silence = each(0s, 30m, 61m)
    wait(silence, jumps: 8000)  // With fewer jumps, the turn clock would miss ticks.
    match each(Ending.all) {
      :by_a_move => _ = send("ann", "pass\n")
      :by_leaving => _ = send("ann", "leave\n")
      :by_the_clock => wait(4000s - silence, jumps: 8000)
    }

    expect receive("bob").ends_with("share the win.\n")
    if each(false, true) {
      wait(30m)
      expect send("bob", "p\n").starts_with("error: ")
    }

    wait(59m)
    expect receive("bob") == ""
    wait(2m)
    expect receive("bob") == errors.silent_too_long
  })
}
