// How long a turn lasts.
import random
import sim
import tasks
import server/scenarios { checkpoint, close, wait, write_bytes }
import ../main { with_server, with_unpaced_server }
import ./errors
import ./helpers {
  Remote, join, lift_and_replace, moves_in, receive, receive_timeout, send, start_game,
  start_with_keys, wait_until, with_timed_game,
}

// ## Running out of time

test "a quiet player is warned and then passes, and a ladder buys no time" with scenarios {
  with_server(() => {
    start_game(["ann", "bob"])
    wait(100s)
    _ = send("ann", "room e3 e4\n")
    wait(150s)
    expect send("bob", "ladder e3 e2\n").ends_with("2 ladders in hand.\nYour turn.\n")
    wait(20s)
    expect receive("bob") == "bob has 20 seconds left.\nYour turn.\n"
    wait(11s)
    expect receive("bob").starts_with("bob runs out of time, and passes.\nRound 1 ends")
  })
}

test "there's only a warning if a turn is longer than 20 seconds" with scenarios {
  (seconds, next_line) =
    each((20, "ann runs out of time, and passes.\n"), (21, "ann has 20 seconds left.\n"))
  with_timed_game(turn_seconds: seconds, _ => {
    wait(22s)
    expect receive("bob").starts_with(next_line)
  })
}

test "every town has a clock of its own" with scenarios {
  with_server(() => {
    start_game(["ann", "bob"])
    wait(60s)
    for player in ["cy", "dee"] { _ = join("mound", player) }
    _ = send("cy", "start\n")

    wait(120s)
    expect receive("bob").contains("ann runs out of time")
    expect not receive("dee").contains("runs out of time")
    wait(60s)
    expect receive("dee").contains("cy runs out of time")
  })
}

test "a game ends by itself if nobody moves" with scenarios {
  with_server(turn_seconds: 5, () => {
    start_game(["ann", "bob"])
    wait(100s)
    expect receive("bob").ends_with("The game is over: ann and bob share the win.\n")
  })
}

// ## Playing for time

type Stall = takes_over | reconnects | rival_returns | asks | is_refused

test "nothing that a player does short of moving buys time" with scenarios {
  with_server(() => {
    (as_ann, as_bob) = start_with_keys()
    wait(170s)
    _ = match each(Stall.all) {
      :takes_over => send("new", as_ann)
      :reconnects => {
        close("ann")
        send("ann", as_ann)
      }
      :rival_returns => send("bob", "leave\n{as_bob}")
      :asks => send("ann", "try room e3 e4\nmap\nscore\nroute e3\nhelp\nrules\ntowns\n")
      :is_refused => send("ann", "room e3\nstart\njoin tell ann\n{as_ann}hlep\n")
    }

    expect not receive("bob").contains("runs out of time")
    wait(10s)
    expect receive("bob").starts_with("ann runs out of time, and passes.\n")
  })
}

test "moving a ladder buys no time, and a turn that runs out renews the lifts" with scenarios {
  with_timed_game(turn_seconds: 10, _ => {
    _ = send("ann", "room d4 e4\n")
    began = checkpoint()
    _ = send("bob", "room c4 b4\n")
    wait(5s)
    _ = send("bob", lift_and_replace.repeat(30))
    expect receive_timeout("ann", began).contains("bob runs out of time")
    expect send("bob", "lift b4 c4\n").ends_with(errors.out_of_turn)
    expect send("ann", "lift d4 e4\n").starts_with("ann takes up")
  })
}

test "a mover who doesn't read runs out of time like any other" with scenarios {
  with_unpaced_server(() => {
    (_, as_bob) = start_with_keys()
    for _ in 0..20 { _ = send("bob", "leave\n{as_bob}".repeat(100)) }
    wait(180s)
    expect receive("bob").contains("ann runs out of time")
    expect send("bob", "room e3 e4\n").contains("bob adds a room")
    expect write_bytes("ann", "", 1s).is_closed()
  })
}

// ## A busy server

// On a busy server, the clock's task is always resumed a little late.
test "a turn lasts no longer when the server is busy" with scenarios {
  with_server(() => {
    start_game(["ann", "bob"])
    simulate(only: [], () => {
      sim.set_max_delay(50ms)
      wait(180s)
    })

    expect write_bytes("bob", "", 100ms).bytes().contains("ann runs out of time")
  })
}

test "whenever a turn begins and however late the clock has run, it ends on time" with scenarios {
  with_server(turn_seconds: 60, () => {
    start_game(["ann", "bob"])
    wait(each(0ms, 350ms, 700ms))
    began = checkpoint()
    _ = send("ann", "pass\n")
    wait(1s)
    lateness = each(5ms, 300ms, 4s)
    simulate(only: [], () => {
      sim.set_max_delay(lateness)
      wait(45s)
    })

    expect receive("ann").count("seconds left") == 1
    expect receive_timeout("ann", began, 60s).starts_with("bob runs out of time")
  })
}

// ## A paused server

// Returns what has arrived already, or does within 10 ms. That takes a tenth of a second more.
fn glance(connection: Str) -> Text { write_bytes(connection, "", 10ms).bytes().utf8_lossy() }

test "a turn whose time passes in a pause runs out as the server resumes" with scenarios {
  with_timed_game(turn_seconds: 5, _ => {
    scenarios.main_host().pause(10s)
    if each(false, true) { _ = write_bytes("ann", "room d4 e4\n", 10ms) }

    // Her line and the clock are both ready as it resumes, and either may be served first.
    simulate(only: [], () => wait(10s))
    for player in ["ann", "bob"] {
      expect moves_in(glance(player)) == ["ann runs out of time, and passes."]
    }

    wait(3s)
    expect send("ann", "room d4 e4\n") == errors.out_of_turn
  })
}

test "a pause early in a turn doesn't make it longer" with scenarios {
  with_timed_game(turn_seconds: 5, game => {
    scenarios.main_host().pause(3s)
    wait_until(game.began, 4s)
    expect not glance("bob").contains("runs out of time")
    wait_until(game.began, 5s)
    expect glance("bob").starts_with("ann runs out of time, and passes.\n")
  })
}

test "a turn that begins as the server resumes isn't charged for the pause" with scenarios {
  with_timed_game(turn_seconds: 5, game => {
    wait_until(game.server_began, 1.4s)
    scenarios.main_host().pause(1.4s)
    _ = write_bytes("ann", "pass\n", 10ms)
    simulate(only: [], () => wait_until(game.server_began, 2.85s))
    began = checkpoint()
    expect glance("bob").ends_with("Your turn.\n")

    wait_until(began, 4s)
    expect glance("bob") == ""
    wait_until(began, 5s)
    expect glance("bob").starts_with("bob runs out of time, and passes.\n")
  })
}

// Starts a game as bob, and returns when each of its first four turns began, and with what news.
fn watch_turns(starts_at: MonotonicTime) -> List<(MonotonicTime, Text)> {
  var bob = Remote("b"), turns = List<(MonotonicTime, Text)>()
  _ = bob.ask("join tell bob")
  _ = tasks.sleep(starts_at - Clock.monotonic())
  bob.connection.send("start\n")
  while turns.size < 4 {
    line = bob.next_line()
    if line.ends_with(" starts the game.\n") or line.ends_with(" passes.\n") {
      turns.push((Clock.monotonic(), line))
    }
  }

  turns
}

// This allows 50 ms for the simulation, which delays each step a little.
test "wherever a pause falls, a turn has four seconds at least, and isn't played past its five" (
  seed: u64,
) with scenarios {
  var rng = random.new(seed)
  with_server(turn_seconds: 5, is_public: true, () => {
    _ = join("tell", "ann")
    starts_at = Clock.monotonic() + 100ms + 1ms * rng.below(1000)
    paused_at = starts_at + 100ms + 1ms * rng.below(6000)
    resumes_at = paused_at + 200ms + 1ms * rng.below([2000, 12_000][rng.below(2)])
    line = ["", "pass\n"][rng.below(2)]
    (turns, _) = simulate(
      only: [],
      () => tasks.all(
        () => watch_turns(starts_at),
        () => {
          _ = tasks.sleep(paused_at - Clock.monotonic())
          scenarios.main_host().pause(resumes_at - Clock.monotonic())
          _ = write_bytes("ann", line, 10ms)
        },
      ),
    )

    for i in 1..turns.size {
      (began, (ended, news)) = (turns[i - 1].0, turns[i])
      limit = began + 5s
      if news.contains("runs out of time") {
        expect ended >= began + 4s
        expect ended <= if paused_at <= limit { max(limit, resumes_at + 50ms) } else { limit }
      } else {
        expect ended <= limit
      }
    }
  })
}
