// What players are told about a game. `names` has the players' names, by seat.
import unicode
import ./drawing
import ./game { Game }
import ./grid { Plot }
import ./layout { Layout, Seat }
import ./scoring { Tallies }
import ./town { Move }

pub fn move_news(name: Str, move: Move) -> Text {
  match move {
    :room(plot, ladder_to) => "{name} adds a room at {grid.name(plot)}{with_ladder(ladder_to)}."
    :raise(plot, ladder_to) => "{name} raises a floor at {grid.name(plot)}{with_ladder(ladder_to)}."
    :ladder(from, to) => "{name} places a ladder from {grid.name(from)} to {grid.name(to)}."
  }
}

fn with_ladder(ladder_to: Plot?) -> Text {
  ", with a ladder to {grid.name(ladder_to else return "")}"
}

pub fn map_with_key(layout: Layout, names: [Text]) -> Text {
  owners = List.filled_by(names.size, seat => label(names, seat)).join("   ")
  [drawing.map(layout), owners, drawing.legend].join("\n")
}

// Says whose turn it is, or who has won.
pub fn status(game: Game, names: [Text]) -> Text {
  mover = game.mover() else return outcome(game, names)
  ladders = town.ladders_left(game.town.layout, mover).with_noun("ladder", "ladders")
  "Round {game.rounds_played() + 1} of {game.rounds()}: {label(names, mover)} to move, with {ladders} in hand."
}

fn outcome(game: Game, names: [Text]) -> Text {
  winners = game.leaders().map(seat => names[seat])
  verb = if winners.size == 1 { "wins" } else { "share the win" }
  "The game is over: {winners.join(" and ")} {verb}."
}

// What the households have just earned, at the end of a round.
pub fn round_news(game: Game, names: [Text]) -> Text {
  round = scoring.forecast(game.town.layout)
  [
    "Round {game.rounds_played()} ends, and the households walk.",
    tally_table(names, round, "total", seat => "{game.tallies[seat].total()}"),
  ].join("\n")
}

pub fn standings(game: Game, names: [Text]) -> Text {
  tally_table(names, game.tallies, "ladders", seat => "{town.ladders_left(game.town.layout, seat)}")
}

fn tally_table(
  names: [Text],
  tallies: Tallies,
  last_title: Str,
  last_cell: fn(Seat) -> Text,
) -> Text {
  var rows = List<List<Text>>()
  rows.push(["", "journeys", "busy roofs", "favors in", "favors out", "points", last_title])
  for seat in 0..names.size {
    tally = tallies[seat]
    numbers = [
      tally.journey_points,
      tally.roof_points,
      tally.favors_received,
      tally.favors_paid,
      tally.total(),
    ]
    rows.push([label(names, seat)] + numbers.map(number => "{number}") + [last_cell(seat)])
  }

  unicode.format_table(rows, [:left, :right, :right, :right, :right, :right, :right]).trim_end()
}

fn label(names: [Text], seat: Seat) -> Text { "{drawing.mark(seat)} {names[seat]}" }
