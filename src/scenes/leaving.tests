// What becomes of a game when a player leaves it, or loses their connection.
import server/scenarios { Checkpoint, checkpoint, close, wait }
import ../main { with_server }
import ./errors
import ./helpers {
  join, receive, receive_timeout, rejoin_line, send, start_game, start_with_keys, wait_until,
  with_timed_game,
}

test "a player who leaves is passed over, and their houses go on earning" with scenarios {
  with_server(() => {
    start_game(["ann", "bob", "cy"])
    _ = send("ann", "room e3 e4\nleave\n")
    _ = send("bob", "room e2\n")
    expect send("cy", "leave\n").ends_with("You have left tell.\n")

    news = send("bob", "pass\n")
    expect news.contains("cy has left, and passes.\nann has left, and passes.\nRound 2 ends")
    expect news.contains("@ ann         6           0          2           0       8     16")
    expect news.ends_with("Round 3 of 9: $ bob to move, with 3 ladders in hand.\nYour turn.\n")

    _ = send("bob", "leave\n")
    expect join("tell", "dee") == "dee joins tell (dee).\n"
  })
}

test "the others wait one turn for a lost connection, and not at all after a quit" with scenarios {
  with_server(() => {
    (as_ann, _) = start_with_keys()
    _ = send("ann", "pass\n")
    close("ann")
    _ = send("bob", "pass\npass\n")
    wait(181s)
    news = receive("bob")
    expect news.starts_with("ann has 20 seconds left.\nann runs out of time")
    expect news.contains("ann has left, and passes.\nRound 3 of 10")

    _ = send("ann", as_ann)
    expect send("bob", "pass\n")
      .ends_with("Round 4 of 10: $ bob to move, with 3 ladders in hand.\nYour turn.\n")
    _ = send("bob", "quit\n")
    expect receive("ann")
      .ends_with("Round 4 of 10: @ ann to move, with 3 ladders in hand.\nYour turn.\n")
  })
}

test "a game outlasts everyone's connection for a while, and then frees its name" with scenarios {
  with_server(() => {
    _ = start_with_keys()
    for player in ["ann", "bob"] { close(player) }
    wait(530s)
    expect join("tell", "cy") == errors.has_started
    wait(15s)
    expect join("tell", "cy") == "cy joins tell (cy).\n"
  })
}

// ## Missing a whole turn

// Ann drops late in her first turn, and bob plays on as far as he can. Returns when her second
// began.
fn drop_late_in_turn() -> Checkpoint {
  began = checkpoint()
  wait(8s)
  close("ann")
  expect receive_timeout("bob", began).starts_with("ann runs out of time, and passes.\n")

  _ = send("bob", "pass\n")
  second_began = checkpoint()
  expect send("bob", "pass\npass\n")
    .ends_with("Round 2 of 10: @ ann to move, with 3 ladders in hand.\n{errors.out_of_turn}")
  second_began
}

test "a player who drops late in their turn can come back for the next one" with scenarios {
  with_timed_game(turn_seconds: 10, game => {
    _ = drop_late_in_turn()
    wait(5s)
    expect send("ann", game.as_ann).ends_with("Your turn.\n")
    expect send("ann", "room d4 e4\n").starts_with("ann adds a room at d4")
  })
}

test "a player who drops in their turn has left once they miss all of the next" with scenarios {
  with_timed_game(turn_seconds: 10, _ => {
    news = receive_timeout("bob", drop_late_in_turn())
    expect news.starts_with("ann runs out of time, and passes.\nRound 2 ends")
    expect news.ends_with(
      "ann has left, and passes.\nRound 3 of 10: $ bob to move, with 3 ladders in hand.\nYour turn.\n"
    )
  })
}

// Bob drops in ann's first turn, and she passes. Returns when his turn began.
fn drop_out_of_turn() -> Checkpoint {
  close("bob")
  _ = receive("ann")
  began = checkpoint()
  _ = send("ann", "pass\n")
  began
}

test "a player who drops in a rival's turn has left once they miss all of theirs" with scenarios {
  with_timed_game(turn_seconds: 10, _ => {
    news = receive_timeout("ann", drop_out_of_turn())
    expect news.starts_with("bob runs out of time, and passes.\nRound 1 ends")
    expect news.ends_with(
      "bob has left, and passes.\nRound 2 of 10: @ ann to move, with 3 ladders in hand.\nYour turn.\n"
    )
  })
}

test "a second drop is judged afresh, and buys that turn no time" with scenarios {
  with_timed_game(turn_seconds: 10, game => {
    began = drop_out_of_turn()
    wait(3s)
    expect send("bob", game.as_bob).ends_with("Your turn.\n")
    close("bob")

    news = receive_timeout("ann", began)
    expect news.starts_with("bob runs out of time, and passes.\nRound 1 ends")
    expect news.ends_with("Round 2 of 10: $ bob to move, with 3 ladders in hand.\n")
    expect receive_timeout("ann", checkpoint()).starts_with("bob runs out of time, and passes.\n")
  })
}

test "a dropped person is waited for among computers, until they miss a whole turn" with scenarios {
  with_server(turn_seconds: 5, () => {
    _ = send("ann", "join tell ann\ncomputer enki hard\n")
    began = checkpoint()
    as_ann = rejoin_line(send("ann", "start\n"))
    close("ann")
    _ = receive("ann")
    seconds = each(7s, 13s)
    wait_until(began, seconds)

    reply = send("ann", as_ann)
    if seconds == 7s {
      expect reply.count("[$  ]") == 2
      expect reply.ends_with("Round 2 of 10: @ ann to move, with 3 ladders in hand.\nYour turn.\n")
    } else {
      expect reply == errors.wrong_key
    }
  })
}
