import random
import ./game { Game }
import ./sketch { at }

fn position_in(game: Game, level: Level) -> Position {
  seat = game.mover() else panic("the game is over")
  Position { town: game.town, players: game.players, seat, level }
}

test "after the usual opening, hard plays the best of fifteen moves and easy the eighth" {
  var game = Game(2)
  game.play(0, :room(at("d4"), at("e4")))
  expect position_in(game, :easy).listed(builds(game.town.layout)).size == 15
  expect choose(position_in(game, :easy)) == :room(at("c4"), at("c5"))
  expect choose(position_in(game, :hard)) == :room(at("e3"), at("e4"))
}

test "easy plays the earlier of two middles" {
  moves: List<Move> = List.filled_by(4, plot => Move.room(Plot(plot), none))
  expect [0, 1, 2, 3, 4].map(size => middle(moves[..size]))
    == [none, moves[0], moves[0], moves[1], moves[1]]
}

test "with nowhere to build, and no ladder that would help, either level passes" {
  var full = Town().after(0, :room(at("e3"), at("e4")))
  for _ in 0..10 {
    for plot in 0..plot_count {
      full = full.after(0, :room(plot, none)) catch _ { continue }
    }
  }

  expect full.layout.houses.count(house => house is not none) == 48
  expect choose(Position { town: full, players: 2, seat: 1, level: each(Level.all) }) is none
}

// ## A plain model, from what README.md says of computers

// An average of one to four numbers is a whole number of twelfths.
fn lead_in_twelfths(position: Position, town: Town) -> Int {
  points = scoring.forecast(town.layout).map(tally => 12 * tally.total())
  others = points[..position.players].sum() - points[position.seat]
  points[position.seat] - others / (position.players - 1)
}

// Tries every move that a person could type, apart from `lift`, which computers don't use.
fn plain_list(position: Position, wants_lone_ladders: Bool) -> List<Move> {
  before = lead_in_twelfths(position, position.town)
  var rows = List<((Int, Int, Int), Move)>()
  for plot in reverse 0..plot_count {
    for end in reverse -1..plot_count {
      var moves = List<Move>()
      if not wants_lone_ladders {
        moves = [:room(plot, Plot.of(end)), :raise(plot, Plot.of(end))]
      } else if plot < end {
        moves = [:ladder(plot, Plot(end))]
      }

      for move in moves {
        after = position.town.after(position.seat, move) catch _ { continue }
        increase = lead_in_twelfths(position, after) - before
        if increase > 0 { rows.push(((-increase, plot, end), move)) }
      }
    }
  }

  rows.sorted_by(row => row.0).map(row => row.1)
}

fn plain_choice(position: Position) -> Move? {
  if position.level is :hard and plain_list(position, true) is [top, ..] { return top }
  var moves = plain_list(position, false)
  while position.level is :easy and moves.size > 2 { moves = copy moves[1..moves.size - 1] }
  moves.first()
}

fn random_town(edit rng: random.Rng, players: PlayerCount) -> Town {
  var built = Town()
  for _ in 0..rng.below(600) {
    plot = Plot(rng.below(plot_count))
    next = rng.choice(grid.neighbors(plot)) else panic("every plot has neighbors")
    moves: List<Move> = [
      :room(plot, none),
      :room(plot, next),
      :raise(plot, none),
      :raise(plot, next),
    ]
    built = built.after(Seat(rng.below(players)), moves[rng.below(4)]) catch _ { continue }
  }

  built
}

test "in any town, each level chooses as a plain model does" {
  var rng = random.new(u64(each(0..12)))
  players = PlayerCount(each(2..=5))
  built = random_town(edit rng, players)
  seat = Seat(rng.below(players))
  for level in Level.all {
    position = Position { town: built, players, seat, level }
    expect choose(position) == plain_choice(position)
  }
}
