// What players are told about a game. `names` has the players' names, by seat.
import unicode
import ./drawing
import ./game { Game }
import ./grid { Plot }
import ./journeys { Journey }
import ./layout { Layout, Seat }
import ./refusal { Refusal }
import ./routes { Errand }
import ./scoring { Tallies }
import ./town { Move }

pub fn move_news(name: Str, move: Move) -> Text {
  match move {
    :room(plot, ladder_to) => "{name} adds a room at {grid.name(plot)}{with_ladder(ladder_to)}."
    :raise(plot, ladder_to) => "{name} raises a floor at {grid.name(plot)}{with_ladder(ladder_to)}."
    :ladder(from, to) => "{name} places a ladder from {grid.name(from)} to {grid.name(to)}."
    :lift(from, to) => "{name} takes up the ladder from {grid.name(from)} to {grid.name(to)}."
  }
}

fn with_ladder(ladder_to: Plot?) -> Text {
  ", with a ladder to {grid.name(ladder_to else return "")}"
}

pub fn overview(game: Game, names: [Text]) -> Text {
  "{map_with_legend(game.town.layout, names)}\n{status(game, names)}"
}

pub fn map_with_legend(layout: Layout, names: [Text]) -> Text {
  owners = List.filled_by(names.size, seat => label(names, seat)).join("   ")
  [drawing.map(layout), owners, drawing.legend].join("\n")
}

// Says whose turn it is, or who has won.
pub fn status(game: Game, names: [Text]) -> Text {
  mover = game.mover() else return outcome(game, names)
  ladders = town.ladders_left(game.town.layout, mover).with_noun("ladder", "ladders")
  "Round {game.rounds_played() + 1} of {game.rounds()}: {label(names, mover)} to move, with {ladders} in hand."
}

fn outcome(game: Game, names: [Text]) -> Text {
  winners = game.leaders().map(seat => names[seat])
  verb = if winners.size == 1 { "wins" } else { "share the win" }
  "The game is over: {winners.join(" and ")} {verb}."
}

// What the households have just earned, at the end of a round.
pub fn round_news(game: Game, names: [Text]) -> Text {
  round = scoring.forecast(game.town.layout)
  [
    "Round {game.rounds_played()} ends, and the households walk.",
    tally_table(names, round, "total", seat => "{game.tallies[seat].total()}"),
    talk_of_the_town(game.town.layout),
  ].join("\n")
}

// Names the busy roofs, and any houses that have no way to the fields.
fn talk_of_the_town(layout: Layout) -> Text {
  walked = journeys.plan(layout)
  busy = scoring.busy_roofs(layout, walked)
  line = if busy.is_empty() { "No roof is busy." } else { "Busy roofs: {plot_names(busy)}." }

  var cut_off =
    walked.filter(journey => journey.route is none).map(journey => journey.home).sorted()
  cut_off.dedup()
  if cut_off.is_empty() { line } else { "{line} No way to the fields: {plot_names(cut_off)}." }
}

// Shows what a move would do to everyone's points for a round, without making it.
pub fn preview(game: Game, names: [Text], player: Seat, move: Move) -> Text {
  layout = refusal.from_game(() => game.town.after(player, move)).layout
  (before, after) = (scoring.forecast(game.town.layout), scoring.forecast(layout))
  [
    drawing.map(layout),
    "After that move, a round would score:",
    tally_table(names, after, "change", seat => signed(after[seat].total() - before[seat].total())),
    talk_of_the_town(layout),
  ].join("\n")
}

fn signed(number: Int) -> Text {
  if number > 0 { "+{number}" } else { "{number}" }
}

// Shows the routes that a house's households would take now.
pub fn routes_from(layout: Layout, names: [Text], home: Plot) -> Text {
  walked = journeys.plan(layout)
  lines = Errand.all.map(errand => {
    journey = walked.first_where(each => each.home == home and each.errand == errand)
      else fail Refusal.no_house
    "To the {errand.name}: {describe_journey(layout, names, journey)}."
  })

  lines.join("\n")
}

fn describe_journey(layout: Layout, names: [Text], journey: Journey) -> Text {
  route = journey.route else return "no way"
  var owed = Map<Text, Int>()
  for plot in route {
    if layout.rival_at(plot, journey.walker) is some(owner) { owed.increment(names[owner]) }
  }

  payments = owed.map((name, count) => "{count.with_noun("favor", "favors")} to {name}")
  favors = if owed.is_empty() { "no favors" } else { payments.join(" and ") }
  points = scoring.journey_points(layout, journey).with_noun("point", "points")
  "{plot_names([journey.home] + route)}, effort {journey.effort(layout)} for {points}, paying {favors}"
}

fn plot_names(plots: [Plot]) -> Text { plots.map(plot => grid.name(plot)).join(" ") }

// Lists a player's standing ladders in reading order, each from its earlier plot.
pub fn own_ladders(layout: Layout, player: Seat) -> Text {
  own = layout.ladders.filter(ladder => ladder.owner == player)
  if own.is_empty() { return "You have no ladder standing." }
  sides = own.map(ladder => [ladder.ends.0, ladder.ends.1].sorted()).sorted()
  "Your ladders: {sides.map(ends => plot_names(ends)).join(", ")}."
}

pub fn standings(game: Game, names: [Text]) -> Text {
  tally_table(names, game.tallies, "ladders", seat => "{town.ladders_left(game.town.layout, seat)}")
}

fn tally_table(
  names: [Text],
  tallies: Tallies,
  last_title: Str,
  last_cell: fn(Seat) -> Text,
) -> Text {
  var rows = List<List<Text>>()
  rows.push(["", "journeys", "busy roofs", "favors in", "favors out", "points", last_title])
  for seat in 0..names.size {
    tally = tallies[seat]
    numbers = [
      tally.journey_points,
      tally.roof_points,
      tally.favors_received,
      tally.favors_paid,
      tally.total(),
    ]
    rows.push([label(names, seat)] + numbers.map(number => "{number}") + [last_cell(seat)])
  }

  unicode.format_table(rows, [:left, :right, :right, :right, :right, :right, :right]).trim_end()
}

fn label(names: [Text], seat: Seat) -> Text { "{drawing.mark(seat)} {names[seat]}" }
