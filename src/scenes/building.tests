// Adding rooms and floors, and how that changes routes and points.
import tasks
import server/scenarios
import ../main { with_server }
import ./errors
import ./helpers { join, receive, send, start_game }

test "README's first round goes as it's shown" with scenarios {
  with_server(() => {
    start_game(["ann", "bob"])
    _ = send("ann", "room d4 e4\n")
    for news in [send("bob", "room c4 b4\n"), receive("ann")] {
      expect news.contains("\n    a     b     c     d     e     f     g     h     i\n")
      expect news.contains("\n4  ,,,    .  =[$  ] [@  ]=( W )   .     .     .    ,,,\n")
      expect news.contains("""
        Round 1 ends, and the households walk.
               journeys  busy roofs  favors in  favors out  points  total
        @ ann         8           0          1           1       8      8
        $ bob         8           0          1           1       8      8
        """)
    }
  })
}

test "two players build, walk and play to the end" with scenarios {
  with_server(() => {
    start_game(["ann", "bob"])
    expect send("bob", "room e3 e4\npass\n") == errors.out_of_turn.repeat(2)
    expect send("ann", "room e3\n") == errors.cuts_off("e3")
    expect send("ann", "room e3 e4\n").starts_with("ann adds a room at e3, with a ladder to e4.\n")
    expect receive("bob").contains("[@  ]")

    expect send("bob", "room e2\n").ends_with("""
      Round 1 ends, and the households walk.
             journeys  busy roofs  favors in  favors out  points  total
      @ ann         6           0          2           0       8      8
      $ bob         5           0          0           2       3      3
      No roof is busy.
      Round 2 of 10: $ bob to move, with 3 ladders in hand.
      Your turn.

      """)

    for i in 0..17 { _ = send(["bob", "ann", "ann", "bob"][i % 4], "pass\n") }
    expect send("ann", "score\n").ends_with("""
      @ ann        54           0         18           0      72        2
      $ bob        45           0          0          18      27        3

      """)
    expect send("ann", "pass\n").ends_with("30\nNo roof is busy.\nThe game is over: ann wins.\n")
    expect join("tell", "bob") == "bob joins tell (bob).\n"
  })
}

test "a refused move says which rule it breaks" with scenarios {
  with_server(() => {
    start_game(["ann", "bob"])
    _ = send("ann", "room e3 e4\n")
    _ = send("bob", "room e2\nraise e2 e3\n")
    _ = send("ann", "ladder e3 d3\nladder e3 f3\n")
    refusals: List<(Text, Text)> = [
      ("room e4", "error: a room needs open ground, and not the well, a field or a house\n"),
      ("room b7", "error: a room has to share a wall with a house or the well\n"),
      ("raise e2", errors.not_your_house),
      ("ladder e3 e5", errors.not_neighbors),
      ("ladder e2 e1", "error: a ladder's ends have to be exactly one floor apart\n"),
      ("ladder e4 e3", "error: there's a ladder there already\n"),
      ("room e5 e4", errors.no_ladder_left),
      ("raise e3", errors.cuts_off("e2")),
    ]

    for (move, refusal) in refusals { expect send("ann", "{move}\n") == refusal }
  })
}

test "a house can be raised to three floors, and its journeys then score from 14" with scenarios {
  with_server(() => {
    start_game(["ann", "bob"])
    moves = ["room e3 e4", "room e2", "room e1", "raise e1 e2", "raise e2 e3", "raise e1 e2"]
    for i, move in moves {
      expect not send("ann", "{move}\n").contains("error")
      if i % 2 == 0 { _ = send("bob", "pass\npass\n") }
    }

    expect send("ann", "raise e1\n") == "error: a house can't have more than three floors\n"
    expect send("ann", "route e1\n")
      .starts_with("To the well: e1 e2 e3 e4, effort 8 for 6 points, paying no favors.\n")
  })
}

test "of players who build on one plot at once, only the mover gets it" with scenarios {
  with_server(() => {
    players = ["ann", "bob", "cy"]
    start_game(players)
    replies = simulate(only: [], () => tasks.map(players, player => send(player, "room e3 e4\n")))
    expect replies.map(reply => reply.contains("error: ")) == [false, true, true]
    expect send("cy", "map\n").contains("$ bob to move")
  })
}

test "a new room changes a neighbor's route" with scenarios {
  with_server(() => {
    start_game(["ann", "bob"])
    _ = send("ann", "room d4 c4\n")
    expect send("ann", "route d4\nroute c4\n") == """
      To the well: d4 c4 c3 d3 e3 e4, effort 16 for 0 points, paying no favors.
      To the fields: d4 c4 b4 a4, effort 10 for 0 points, paying no favors.
      error: there's no house there

      """

    _ = send("bob", "room c4 b4\n")
    expect send("bob", "route d4\n")
      .ends_with("fields: d4 c4 b4 a4, effort 8 for 2 points, paying 1 favor to bob.\n")
  })
}

// ## Trying a move

test "a player can try a move out of turn, which nobody else sees and changes nothing"
    with scenarios {
  with_server(() => {
    start_game(["ann", "bob"])
    _ = send("ann", "room e3 e4\n")
    _ = send("bob", "room e2\n")
    _ = receive("ann")
    before = send("ann", "map\n")

    expect send("ann", "try raise e3 e2\n") == errors.cuts_off("e2")
    expect send("ann", "try room e1 d1\n").ends_with("""
      After that move, a round would score:
             journeys  busy roofs  favors in  favors out  points  change
      @ ann        10           0          2           2      10      +2
      $ bob         5           0          2           2       5      +2
      No roof is busy.

      """)
    expect receive("bob") == ""
    expect send("ann", "map\n") == before
  })
}

test "a move is tried as the player who asks" with scenarios {
  with_server(() => {
    start_game(["ann", "bob"])
    _ = send("ann", "room e3 e4\n")
    _ = receive("bob")
    expect send("bob", "try raise e3\n") == errors.not_your_house
    expect send("bob", "try room e2\n").contains("[$  ]")
  })
}
