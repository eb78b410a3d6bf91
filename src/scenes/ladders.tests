// Listing ladders, and taking them up.
import tasks
import server/scenarios { close }
import ../main { with_server }
import ./errors
import ./helpers {
  lift_and_replace, open_with_two_ladders, receive, send, start_game, start_with_keys, totals_in,
  with_two_ladders,
}

test "a player is told their own ladders, in or out of turn, and nobody else hears" with scenarios {
  with_two_ladders(() => {
    expect send("ann", "ladders\n") == "Your ladders: d4 e4.\n"
    expect send("bob", "ladders\n") == "Your ladders: b4 c4.\n"
    expect receive("ann") == ""
  })
}

// ## Taking one up

// Bob and then ann pass. Returns what she reads of the round's end.
fn finish_round_two() -> Text {
  _ = send("bob", "pass\n")
  send("ann", "pass\n")
}

test "a ladder goes back to its owner's hand, and households walk the town without it"
    with scenarios {
  with_two_ladders(() => {
    to_bob = send("bob", "lift b4 c4\n")
    news = receive("ann")
    expect to_bob == "{news}Your turn.\n"
    expect news.starts_with("bob takes up the ladder from b4 to c4.\n")
    expect news.contains("[$  ] [@  ]=( W )") and news.count("=") + news.count("H") == 1
    expect news.ends_with("\nRound 2 of 10: $ bob to move, with 3 ladders in hand.\n")
    expect send("bob", "ladders\n") == "You have no ladder standing.\n"
    expect send("ann", "ladders\n") == "Your ladders: d4 e4.\n"
    expect totals_in(finish_round_two()) == "{8 + 8} {8 + 3}"
  })
}

test "a ladder can be taken up by its other end, and placed again at once" with scenarios {
  with_two_ladders(() => {
    for news in [send("bob", "lift c4 b4\n"), receive("ann")] {
      expect news.starts_with("bob takes up the ladder from c4 to b4.\n")
    }

    expect send("bob", "ladder c4 c3\n").ends_with("with 2 ladders in hand.\nYour turn.\n")
    expect totals_in(finish_round_two()) == "{8 + 6} {8 + 5}"
  })
}

test "a refused lift says why, changes nothing, and isn't heard of" with scenarios {
  with_two_ladders(() => {
    map = send("bob", "map\n")
    expect send("bob", "lift d4 e4\nlift c4 c3\n") == errors.not_your_ladder.repeat(2)
    expect send("bob", "lift c4 e4\n") == errors.not_neighbors
    plots = each("", "c4", "c4 j9", "c4 b4 a4")
    expect send("bob", "lift {plots}\n") == send("bob", "ladder {plots}\n")
    expect receive("ann") == "" and send("bob", "map\n") == map
  })
}

test "out of turn, a lift can only be tried" with scenarios {
  with_two_ladders(() => {
    _ = (send("bob", "pass\n"), receive("ann"))
    expect send("bob", "lift b4 c4\n") == errors.out_of_turn
    expect send("bob", "try lift b4 c4\n").contains("""
             journeys  busy roofs  favors in  favors out  points  change
      @ ann         6           0          2           0       8       0
      $ bob         5           0          0           2       3      -5
      """)
    expect receive("ann") == ""
    expect send("bob", "ladders\n") == "Your ladders: b4 c4.\n"
  })
}

test "a player with no ladder left can take one up for a new room" with scenarios {
  with_two_ladders(() => {
    _ = send("bob", "ladder c5 c4\nladder c4 c3\n")
    expect send("bob", "ladders\n") == "Your ladders: c3 c4, b4 c4, c4 c5.\n"
    expect send("bob", "room d3 e3\n") == errors.no_ladder_left
    _ = send("bob", "lift c3 c4\n")
    expect send("bob", "room d3 e3\n").starts_with("bob adds a room at d3, with a ladder to e3.\n")
    expect totals_in(send("ann", "pass\n")) == "{8 + 10} {8 + 12}"
  })
}

test "a lift may put the fields out of reach" with scenarios {
  with_server(() => {
    start_game(["ann", "bob"])
    _ = (send("ann", "room d4 e4\n"), send("bob", "room f4 e4\nroom e3 e4\n"))
    expect totals_in(send("ann", "room e5 e4\nladder d4 c4\n")) == "18 18"
    expect send("ann", "lift d4 c4\npass\n").starts_with("ann takes up the ladder from d4 to c4.\n")
    news = send("bob", "pass\n")
    expect totals_in(news) == "{18 + 12} {18 + 12}"
    expect news.contains("No way to the fields: e3 d4 f4 e5.\n")
  })
}

test "the last ladder to the well can only be taken up once there's another way" with scenarios {
  with_two_ladders(() => {
    _ = (send("bob", "lift b4 c4\npass\n"), receive("ann"))
    expect send("ann", "try lift d4 e4\nlift d4 e4\n") == errors.cuts_off("c4").repeat(2)
    expect send("ann", "ladder d4 d3\nlift d4 e4\nladders\n").ends_with("Your ladders: d3 d4.\n")
  })
}

test "of two who take up one ladder at once, only its owner gets it" with scenarios {
  with_two_ladders(() => {
    players = ["ann", "bob"]
    replies = simulate(only: [], () => tasks.map(players, player => send(player, "lift b4 c4\n")))
    expect replies.map(reply => reply.contains("error: ")) == [true, false]
    expect send("bob", "map\n").ends_with("$ bob to move, with 3 ladders in hand.\n")
  })
}

// ## Three lifts in a turn

test "a player may take up three ladders in a turn, and only a new turn renews them"
    with scenarios {
  with_server(() => {
    (_, as_bob) = start_with_keys()
    open_with_two_ladders()
    _ = send("bob", "try lift b4 c4\nlift d4 e4\n".repeat(10))
    replies = send("bob", lift_and_replace.repeat(3))
    expect replies.count("bob takes up") == 3 and not replies.contains("error")

    _ = receive("ann")
    expect send("bob", "lift b4 c4\n") == errors.out_of_lifts
    expect send("bob", "lift d4 e4\n") == errors.not_your_ladder
    expect send("bob", "try lift b4 c4\n")
      .contains("$ bob         5           0          0           2       3      -5\n")
    expect receive("ann") == ""

    close("bob")
    _ = (receive("bob"), send("bob", as_bob))
    expect send("bob", "lift b4 c4\n") == errors.out_of_lifts
    _ = (send("bob", "pass\n"), send("ann", "pass\npass\n"), receive("bob"))
    expect send("bob", "lift b4 c4\n").starts_with("bob takes up the ladder from b4 to c4.\n")
  })
}

test "a fourth lift is refused at once, and a new connection gets no more of them" with scenarios {
  with_server(() => {
    (_, as_bob) = start_with_keys()
    open_with_two_ladders()
    expect send("bob", lift_and_replace.repeat(3) + "lift b4 c4\n").ends_with(errors.out_of_lifts)
    expect send("new", as_bob + "lift b4 c4\n").ends_with(errors.out_of_lifts)

    // Her two turns in a row have three lifts each.
    _ = (send("new", "pass\n"), receive("ann"))
    turn = "lift d4 e4\nladder d4 e4\n".repeat(4) + "pass\n"
    replies = send("ann", turn.repeat(2))
    expect replies.count("ann takes up") == 6 and replies.count(errors.out_of_lifts) == 2
  })
}

test "a lift is checked for the well before the turn's limit" with scenarios {
  with_server(() => {
    start_game(["ann", "bob"])
    _ = (send("ann", "room d4 e4\n"), send("bob", "pass\npass\n"))
    replies = send("ann", "ladder d4 c4\nlift d4 c4\n".repeat(3))
    expect replies.count("ann takes up") == 3 and not replies.contains("error")
    expect send("ann", "lift d4 e4\n") == errors.cuts_off("d4")
    _ = send("ann", "ladder d4 c4\n")
    expect send("ann", "lift d4 e4\n") == errors.out_of_lifts
  })
}
