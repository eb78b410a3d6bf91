// Gathering in an open town, up to the start of its game.
import tasks
import server/scenarios { close }
import ../main { with_server }
import ./errors
import ./helpers { join, receive, send }

test "players gather in a town, which lasts until they've all gone" with scenarios {
  with_server(() => {
    expect join("tell", "ann") == "ann joins tell (ann).\n"
    expect join("tell", "bob") == "bob joins tell (ann, bob).\n"
    expect join("mound", "cy") == "cy joins mound (cy).\n"
    expect receive("ann") == "bob joins tell (ann, bob).\n"
    expect send("cy", "towns\n") == "mound (cy)\ntell (ann, bob)\n"
    expect send("cy", "join tell cy\n") == errors.in_a_town

    expect send("cy", "leave\n") == "You have left mound.\n"
    expect send("cy", "leave\n") == errors.not_in_a_town
    expect send("cy", "join tell ANN\n") == errors.name_taken

    close("ann")
    expect receive("bob") == "ann leaves.\n"
    expect send("bob", "leave\ntowns\n").contains("No town is waiting")
  })
}

test "those who stay in a town keep their order" with scenarios {
  with_server(() => {
    for player in ["ann", "bob", "cy"] { _ = join("tell", player) }
    close("ann")
    expect join("tell", "dee") == "dee joins tell (bob, cy, dee).\n"
  })
}

test "of seven who join at once, five get a seat" with scenarios {
  with_server(() => {
    replies = simulate(only: [], () => tasks.map_index(7, i => join("tell", "p{i}")))
    expect replies.count(reply => reply == errors.town_is_full) == 2
  })
}

test "a long list of towns is cut short" with scenarios {
  with_server(() => {
    for i in 0..52 { _ = join("t{i}", "p{i}") }
    lines = send("p0", "towns\n").lines().map(line => Text(line))
    expect lines.size == 51 and lines[50] == "and 2 more"
  })
}

test "a game starts once, with at least two players, and takes no latecomer" with scenarios {
  with_server(() => {
    _ = join("tell", "ann")
    expect send("ann", "start\n") == errors.too_few_players
    command =
      each("room e3 e4", "lift d4 e4", "pass", "map", "score", "ladders", "hint", "standin ann")
    expect send("ann", "{command}\n") == errors.not_started

    _ = join("tell", "bob")
    expect send("bob", "start\n")
      .ends_with("Round 1 of 10: @ ann to move, with 3 ladders in hand.\n")
    expect receive("ann").ends_with("in hand.\nYour turn.\n")
    expect send("ann", "start\n") == errors.has_started
    expect join("tell", "cy") == errors.has_started
    expect send("cy", "towns\n").starts_with("No town is waiting")
  })
}
