import ./sketch { at, sketch }

test "busy roofs are named, and so are the houses that can't reach the fields" {
  layout = sketch("e3:0:1 d4:0:1 f4:0:1 e5:0:1 e2:1:2 e1:1:2 d2:1:2 e3=e4 d4=e4 f4=e4 e5=e4 e2=e3")
  expect talk_of_the_town(layout) == "Busy roofs: e3. No way to the fields: e1 d2 e2 e3 d4 f4 e5."
  expect routes_from(layout, ["ann", "bob"], at("e1")) == """
    To the well: e1 e2 e3 e4, effort 7 for 5 points, paying 1 favor to ann.
    To the fields: no way.
    """
}

test "a route's favors are added up for each rival" {
  layout = sketch("e3:0:1 e2:2:1 e1:0:1 d1:1:1 e3=e4")
  expect routes_from(layout, ["ann", "bob", "cy"], at("d1")).lines()[0]
    == "To the well: d1 e1 e2 e3 e4, effort 7 for 3 points, paying 2 favors to ann and 1 favor to cy."
}

test "a move's news says what was built, and where" {
  expect move_news("ann", :room(at("e3"), none)) == "ann adds a room at e3."
  expect move_news("ann", :raise(at("e3"), at("e2")))
    == "ann raises a floor at e3, with a ladder to e2."
  expect move_news("ann", :ladder(at("e3"), at("d3"))) == "ann places a ladder from e3 to d3."
}

test "a player's ladders are listed in reading order, however they were placed" {
  layout = sketch("c4:0:1 d3:0:1 c4=b4 d3=e3 d3=d2")
  expect own_ladders(layout, 0) == "Your ladders: d2 d3, d3 e3, b4 c4."
  expect own_ladders(layout, 1) == "You have no ladder standing."
  expect own_ladders(sketch("c4:0:1 c5=c4 c4=d4"), 0) == "Your ladders: c4 d4, c4 c5."
}

// Bob has the only ladder, and cy builds behind him.
fn first_round() -> Game {
  var game = Game(3)
  game.end_turn(0)
  game.play(1, :room(at("e3"), at("e4")))
  game.play(2, :room(at("e2"), none))
  game
}

test "each kind of points has its own column, and the winner is named" {
  names: List<Text> = ["ann", "bob", "cy"]
  var game = first_round()
  game.play(1, :room(at("d3"), none))
  game.end_turn(2)
  game.play(0, :room(at("f3"), none))
  expect standings(game, names) == """
           journeys  busy roofs  favors in  favors out  points  ladders
    @ ann         5           0          0           2       3        3
    $ bob        17           3          6           0      26        2
    % cy         10           0          0           4       6        3
    """

  while game.mover() is some(mover) { game.end_turn(mover) }
  expect status(game, names) == "The game is over: bob wins."
}

test "a preview shows losses as well as gains" {
  shown = preview(first_round(), ["ann", "bob", "cy"], 2, :ladder(at("e2"), at("d2")))
  expect shown.ends_with("""
           journeys  busy roofs  favors in  favors out  points  change
    @ ann         0           0          0           0       0       0
    $ bob         6           0          1           1       6      -2
    % cy          5           0          1           1       5      +2
    No roof is busy.
    """)
}
