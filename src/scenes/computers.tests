// Computers as rivals, as stand-ins and as givers of hints.
import tasks
import server/scenarios { close, wait }
import ../main { with_server }
import ./errors
import ./helpers {
  join, moves_in, play, receive, send, start_game, start_with_keys, totals_in, with_ann,
  with_private_town,
}

// ## Seats for computers

test "a computer takes a seat as a person would, and can be dismissed" with scenarios {
  with_ann(() => {
    expect send("ann", "computer enki hard\n") == "enki joins tell (ann, enki [hard]).\n"
    expect send("ann", "towns\n") == "tell (ann, enki [hard])\n"
    expect send("ann", "computer enki easy\ncomputer ann easy\n") == errors.name_taken.repeat(2)
    _ = receive("bob")
    expect send("bob", "join tell enki\n") == errors.name_taken
    expect send("ann", "computer utu clever\n") == "error: a computer is easy or hard\n"
    expect send("ann", "dismiss ann\ndismiss utu\n")
      == "error: no computer here has that name\n".repeat(2)

    expect send("ann", "dismiss enki\n") == "enki leaves.\n"
    expect send("ann", "start\n") == errors.too_few_players
    for i in 0..4 {
      expect send("ann", "computer c{i} easy\n").starts_with("c{i} joins")
    }

    expect send("ann", "computer c4 easy\n") == errors.town_is_full

    _ = send("ann", "leave\n")
    expect send("ann", "towns\n").starts_with("No town is waiting")
  })
}

test "anyone in a town may seat or dismiss a computer, without its word, until the start"
    with scenarios {
  with_private_town(() => {
    expect send("eve", "computer enki easy\ndismiss enki\n") == errors.not_in_a_town.repeat(2)
    _ = send("ann", "computer enki easy\ncomputer utu hard\n")
    expect send("bob", "join ur bob barley\n")
      == "bob joins ur (ann, enki [easy], utu [hard], bob).\n"
    expect send("bob", "dismiss enki\ncomputer anu easy\n")
      == "enki leaves.\nanu joins ur (ann, utu [hard], bob, anu [easy]).\n"

    expect send("bob", "start\n").count("rejoin ur") == 1
    expect send("bob", "computer enki easy\ndismiss utu\ndismiss ann\n")
      == errors.has_started.repeat(3)
  })
}

test "of people and computers who come at once, five get a seat" with scenarios {
  with_ann(() => {
    _ = join("tell", "bob")
    _ = simulate(only: [], () => tasks.map(["ann", "bob", "cy", "dee"], name => {
      line = if name is "ann" | "bob" { "computer {name}2 easy" } else { "join tell {name}" }
      send(name, "{line}\n")
    }))

    _ = receive("eve")
    expect send("eve", "towns\n").count(",") == 4
  })
}

test "a game closes once its last person leaves, whatever computers it has" with scenarios {
  with_ann(() => {
    _ = send("ann", "computer enki easy\nstart\n")
    _ = send("ann", each("leave\n", "pass\nleave\n", "quit\n"))
    expect join("tell", "bob") == "bob joins tell (bob).\n"
  })
}

// ## Playing against computers

// Returns the news that follows the last pass.
fn pass_to_the_end(player: Str) -> Text {
  loop {
    news = play(player, "pass")
    if not news.ends_with("Your turn.\n") { return news }
  }
}

test "a hard computer plays its turns, and they're announced as a person's are" with scenarios {
  with_ann(() => {
    _ = send("ann", "computer enki hard\nstart\n")
    news = play("ann", "room d4 e4")
    expect moves_in(news) == [
      "ann adds a room at d4, with a ladder to e4.",
      "enki adds a room at e3, with a ladder to e4.",
      "enki adds a room at d3, with a ladder to d2.",
    ]
    expect news.contains("[$  ]") and news.count("Your turn.") == 1
    expect totals_in(news) == "6 6"

    ending = pass_to_the_end("ann")
    expect totals_in(ending) == "58 524" and ending.ends_with("The game is over: enki wins.\n")
  })
}

test "an easy computer plays the middle of its list" with scenarios {
  with_ann(() => {
    _ = send("ann", "computer enki easy\nstart\n")
    expect moves_in(play("ann", "room d4 e4"))[1..] == [
      "enki adds a room at c4, with a ladder to c5.",
      "enki adds a room at d3, with a ladder to c3.",
    ]
    expect totals_in(pass_to_the_end("ann")) == "119 209"
  })
}

test "four computers play a whole game, each at its own level" with scenarios {
  with_ann(() => {
    _ = send("ann", "computer a easy\ncomputer b hard\ncomputer c easy\ncomputer d hard\nstart\n")
    expect moves_in(play("ann", "pass"))[1..5] == [
      "a adds a room at d4, with a ladder to e4.",
      "b adds a room at c4, with a ladder to b4.",
      "c adds a room at c3, with a ladder to c2.",
      "d adds a room at b4, with a ladder to a4.",
    ]
    expect totals_in(pass_to_the_end("ann")) == "0 443 703 256 481"
  })
}

test "a computer in the first seat opens the game" with scenarios {
  with_ann(() => {
    _ = send("ann", "computer enki hard\n")
    _ = join("tell", "bob")
    _ = send("ann", "leave\n")
    expect moves_in(play("bob", "start")) == ["enki adds a room at e3, with a ladder to e4."]
  })
}

// ## Standing in

test "a computer stands in for a player who has left, until they come back" with scenarios {
  with_server(() => {
    (_, as_bob) = start_with_keys()
    _ = send("ann", "room d4 e4\n")
    expect send("ann", "standin bob\n") == errors.not_passed_over
    _ = send("bob", "leave\n")
    expect receive("ann").contains("bob has left, and passes.")
    expect send("ann", "standin bob\n") == "A computer stands in for bob.\nYour turn.\n"
    expect send("ann", "standin bob\n") == errors.not_passed_over
    expect send("ann", "hint\n") == errors.no_hints

    expect moves_in(play("ann", "pass") + play("ann", "pass")) == [
      "ann passes.",
      "ann passes.",
      "bob adds a room at e3, with a ladder to e4.",
      "bob adds a room at d3, with a ladder to d2.",
    ]

    _ = (send("bob", as_bob), send("ann", "pass\npass\n"))
    wait(10s)
    news = receive("bob")
    expect moves_in(news) == ["ann passes.", "ann passes."] and news.ends_with("Your turn.\n")

    _ = (send("bob", "leave\n"), receive("ann"))
    expect moves_in(play("ann", "pass") + play("ann", "pass"))[2] == "bob has left, and passes."
  })
}

test "a ladder that a stand-in placed belongs to the player who comes back" with scenarios {
  with_server(() => {
    (_, as_bob) = start_with_keys()
    _ = (send("ann", "room d4 e4\n"), send("bob", "leave\n"))
    _ = send("ann", "standin bob\npass\npass\n")
    _ = send("bob", as_bob)
    expect send("bob", "ladders\n") == "Your ladders: d2 d3, e3 e4.\n"
    _ = (send("ann", "pass\npass\n"), receive("bob"))
    expect send("bob", "lift d2 d3\n").starts_with("bob takes up the ladder from d2 to d3.\n")
  })
}

test "nobody stands in before the start, or for a computer, a stranger or a dropped player"
    with scenarios {
  with_ann(() => {
    _ = (join("tell", "bob"), send("ann", "computer enki easy\n"))
    expect send("ann", "standin bob\n") == errors.not_started
    _ = send("ann", "start\n")
    close("bob")
    _ = receive("ann")
    expect send("ann", "standin {each("ann", "bob", "enki", "cy")}\n") == errors.not_passed_over
  })
}

test "of two who ask for a stand-in at once, one gets it, and it keeps no town open"
    with scenarios {
  with_server(() => {
    start_game(["ann", "bob", "cy"])
    _ = send("cy", "leave\n")
    replies =
      simulate(only: [], () => tasks.map(["ann", "bob"], player => send(player, "standin cy\n")))
    expect replies.all(reply => reply.count("A computer stands in for cy.") == 1)
    expect replies.count(reply => reply.contains(errors.not_passed_over)) == 1

    for player in ["ann", "bob"] { _ = send(player, "leave\n") }
    expect join("tell", "dee") == "dee joins tell (dee).\n"
  })
}

// ## Hints

fn hint(player: Str) -> Text {
  reply = send(player, "hint\n")
  (reply.strip_prefix("Hint: ") else panic("{reply}")).trim()
}

test "a player can follow hints through a whole game" with scenarios {
  with_ann(() => {
    _ = send("ann", "computer enki hard\nstart\n")
    var hints = List<Text>(), news = ""
    while not news.contains("The game is over") {
      hints.push(hint("ann"))
      news += play("ann", hints[hints.size - 1])
    }

    expect hints[..3] == ["room e3 e4", "ladder e2 e3", "room b4 b3"]
    expect moves_in(news).filter(line => line.starts_with("enki"))[..4] == [
      "enki adds a room at d4, with a ladder to e4.",
      "enki adds a room at c4, with a ladder to b4.",
      "enki places a ladder from a4 to b4.",
      "enki adds a room at c3.",
    ]
    expect totals_in(news) == "331 521"
  })
}

test "a hint is hard's whatever the rivals are, changes nothing, and keeps its place in the replies"
    with scenarios {
  with_ann(() => {
    _ = send("ann", "computer enki easy\nstart\n")
    map = send("ann", "map\n")
    expect send("ann", "map\nhint\nhint\nmap\n") == map + "Hint: room e3 e4\n".repeat(2) + map
    expect send("ann", "hint\npass\n").starts_with("Hint: room e3 e4\nann passes.\n")
  })
}

test "a hint follows a lift, and neither a hint nor a computer takes up a ladder" with scenarios {
  with_ann(() => {
    _ = send("ann", "computer enki hard\nstart\n")
    var news = play("ann", "room d4 e4") + play("ann", "ladder d4 c4") + play("ann", "pass")
    expect hint("ann") == "room c4 b4"
    news += play("ann", "lift d4 c4")
    expect hint("ann") == "ladder c4 d4"

    while not news.contains("The game is over") { news += play("ann", "pass") }
    expect news.count("takes up") == 1 and totals_in(news) == "61 521"
  })
}

test "there are no hints in a game that began with another person, in anyone's turn"
    with scenarios {
  with_ann(() => {
    _ = (join("tell", "bob"), send("ann", "computer enki hard\nstart\n"), receive("bob"))
    expect send(each("ann", "bob"), "hint\n") == errors.no_hints
    _ = (send("bob", "leave\n"), receive("ann"))
    expect send("ann", "hint\n") == errors.no_hints
    expect send("bob", "hint\n") == errors.not_in_a_town
  })
}

test "people who ask for hints and play computers at once each get their own game" with scenarios {
  with_server(() => {
    levels = ["easy", "hard", "easy", "hard", "easy", "hard"]
    for i, level in levels {
      _ = send("p{i}", "join t{i} p{i}\ncomputer enki {level}\nstart\n")
    }

    replies = simulate(only: [], () => tasks.map_index(6, i => play("p{i}", "hint\nroom d4 e4")))
    for i, reply in replies {
      expect reply.starts_with("Hint: room e3 e4\n") and moves_in(reply).size == 3
      expect moves_in(reply)[1].starts_with("enki adds a room at {["c4", "e3"][i % 2]}")
    }
  })
}
