import ./sketch { at }

fn pass_to_the_end(edit game: Game) -> List<Seat> {
  var movers = List<Seat>()
  while game.mover() is some(mover) {
    movers.push(mover)
    game.end_turn(mover)
  }

  movers
}

test "each round opens one seat further on" {
  var game = Game(3)
  expect pass_to_the_end(edit game)[..12] == [0, 1, 2, 1, 2, 0, 2, 0, 1, 0, 1, 2]
}

test "everyone moves once a round, and opens as many rounds as the others" {
  players = PlayerCount(each(2..=5))
  var game = Game(players)
  movers = pass_to_the_end(edit game)
  expect movers.size == players * [10, 9, 8, 10][players - 2]
  for seat in 0..players {
    expect movers.chunks(players).all(round => round.has(seat))
    expect movers.chunks(players).filter(round => round[0] == seat).size == game.rounds() / players
  }

  expect game.end_turn(Seat(each(0..5))) fails OutOfTurn {}
}

test "a ladder or a refused move doesn't end the turn" {
  var game = Game(2)
  expect game.play(1, :room(at("e3"), at("e4"))) fails OutOfTurn {}
  expect game.play(0, :room(at("e3"), none)) fails town.Forbidden.cuts_off(_)
  game.play(0, :room(at("e3"), at("e4")))
  game.play(1, :ladder(at("e3"), at("e2")))
  expect game.mover() == 1 and game.turns_taken == 1
}

test "households walk after every round, and the highest total wins" {
  var game = Game(2)
  game.play(0, :room(at("e3"), at("e4")))
  expect game.tallies == scoring.blank
  game.play(1, :room(at("e2"), none))
  expect game.tallies[..2].map(tally => tally.total()) == [6 + 2, 5 - 2]

  _ = pass_to_the_end(edit game)
  expect game.tallies[..2].map(tally => tally.total()) == [80, 30]
  expect game.leaders() == [0]
}

test "equal totals share the win" {
  var game = Game(3)
  _ = pass_to_the_end(edit game)
  expect game.leaders() == [0, 1, 2]
}
