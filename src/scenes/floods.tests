// Nobody can be buried in news, and a client that doesn't read hurts nobody else.
import tasks
import server/scenarios { wait, write_bytes }
import ../main { with_server, with_unpaced_server }
import ./errors
import ./helpers {
  Remote, join, lift_and_replace, receive, send, start_with_keys, with_ann, with_two_ladders,
}

test "a client that doesn't read holds up nobody, and is dropped" with scenarios {
  with_unpaced_server(() => {
    (town, guest) = ("t".repeat(16), "g".repeat(16))
    _ = join(town, "ann")
    _ = receive(guest)
    replies = send(guest, "join {town} {guest}\nleave\n".repeat(1500))
    expect replies.lines().size == 3000

    reply = write_bytes("ann", "", 1s)
    expect reply.bytes().ends_with("error: you fell too far behind\n") and reply.is_closed()
  })
}

// ## Coming and going

// Ann is only a few seconds behind with her reading.
test "a rival can't flood a player off the server" with scenarios {
  with_server(() => {
    (_, as_bob) = start_with_keys()
    for _ in 0..20 { _ = send("bob", "leave\n{as_bob}".repeat(100)) }
    _ = receive("ann")
    expect send("ann", "room e3 e4\n").starts_with("ann adds a room")
  })
}

test "a stranger can't flood a player out of a waiting town" with scenarios {
  with_server(() => {
    (town, guest) = ("t".repeat(16), "g".repeat(16))
    _ = join(town, "ann")
    _ = send(guest, "join {town} {guest}\nleave\n".repeat(1500))
    _ = receive("ann")
    expect send("ann", "towns\n") == "{town} (ann)\n"
  })
}

test "a seat can be taken ten times at once, and then once a second" with scenarios {
  with_server(() => {
    (as_ann, as_bob) = start_with_keys()
    wait(1s)
    replies = send("bob", "leave\n{as_bob}".repeat(11))
    expect replies.count("bob is back.") == 10
    expect replies.ends_with(errors.too_hasty)
    expect send("new", as_ann).contains("ann is back.")

    wait(1s)
    expect send("bob", "{as_bob}leave\n".repeat(2)).count("bob is back.") == 1
  })
}

test "a key that's refused for haste leaves the seat with its connection" with scenarios {
  with_server(() => {
    (_, as_bob) = start_with_keys()
    _ = receive("new")
    wait(1s)
    _ = send("bob", "leave\n{as_bob}".repeat(10))
    expect send("new", as_bob) == errors.too_hasty
    _ = (send("ann", "pass\n"), receive("bob"))
    expect send("bob", "pass\n").starts_with("bob passes.")
  })
}

test "computers count toward the limit on taking a seat" with scenarios {
  with_ann(() => {
    _ = receive("bob")
    replies = send("ann", "computer enki easy\ndismiss enki\n".repeat(10) + "computer enki easy\n")
    expect replies.count("enki joins") == 10 and replies.ends_with(errors.too_hasty)
    expect send("bob", "join tell bob\n") == errors.too_hasty
  })
}

// ## Moving ladders

// Ann is only a few seconds behind with her reading.
test "a rival can't flood a player off the server by moving a ladder" with scenarios {
  with_two_ladders(() => {
    for _ in 0..20 { _ = send("bob", lift_and_replace.repeat(100)) }
    _ = receive("ann")
    expect send("ann", "ladders\n").contains("Your ladders: d4 e4.\n")
  })
}

// Bob builds a room. In each turn after that, he moves its ladder 170 times and then passes.
fn bury_rival() {
  _ = tasks.sleep(1s)  // Ann joins first.
  var bob = Remote("b"), lines = "room c4 b4\n", is_moving = false
  _ = bob.ask("join tell bob\nstart")
  loop {
    line = bob.next_line()
    if line.starts_with("The game is over") { return }
    if line.starts_with("bob adds") or line == "bob passes.\n" { is_moving = false }
    if line == "Your turn.\n" and not is_moving {
      bob.connection.send(replace(edit lines, lift_and_replace.repeat(170) + "pass\n"))
      is_moving = true
    }
  }
}

// Ann reads 240 bytes a second. She builds a room, and then passes whenever it's her turn.
fn read_slowly() {
  var ann = Remote("a"), move = "room d4 e4\n"
  _ = ann.ask("join tell ann")
  loop {
    line = ann.next_line()
    _ = tasks.sleep(1s * line.size / 240)
    expect not line.contains("runs out of time") and not line.starts_with("error")
    if line.starts_with("The game is over") { return }
    if line == "Your turn.\n" {
      ann.connection.send(replace(edit move, "pass\n"))
      ann.connection.flush()
    }
  }
}

test "a slow reader gets all her turns, however often a rival tries to move a ladder"
    with scenarios {
  with_server(is_public: true, () => { _ = tasks.all(bury_rival, read_slowly) })
}
