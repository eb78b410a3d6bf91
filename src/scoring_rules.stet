// README.md's rules of scoring, for the claims in scoring and game. None of this runs, and it
// shares no constant with the code that it judges.
import ./grid { Plot }
import ./journeys { Journey }
import ./layout { Layout, Seat }
import ./routes { effort_of }
import ./scoring { Tallies, Tally }

// A player's tally has grown by just what the round's journeys earn and cost them. Every rival roof
// that's crossed takes one favor from the walker, and gives it to the owner.
pub spec fn is_scored(
  player: Seat,
  layout: Layout,
  round: [Journey],
  before: Tally,
  after: Tally,
) -> Bool {
  after.favors_paid == before.favors_paid + round.sum(journey => owed_by(player, layout, journey))
    and after.favors_received
      == before.favors_received + round.sum(journey => owed_to(player, layout, journey))
    and after.journey_points
      == before.journey_points + round.sum(journey => earned_by(player, layout, journey))
    and after.roof_points == before.roof_points + 3 * busy_roofs_of(player, layout, round, 63)
}

// How many rival roofs the journey crosses, if it's this player's.
pub spec fn owed_by(player: Seat, layout: Layout, journey: Journey) -> Int {
  if journey.walker != player { return 0 }
  journey.steps().count(plot => layout.houses[plot] is some(house) and house.owner != player)
}

// How many of this player's roofs the journey crosses, if it's a rival's.
pub spec fn owed_to(player: Seat, layout: Layout, journey: Journey) -> Int {
  if journey.walker == player { return 0 }
  journey.steps().count(plot => layout.houses[plot] is some(house) and house.owner == player)
}

pub spec fn is_balanced(tallies: Tallies) -> Bool {
  tallies.sum(tally => tally.favors_received - tally.favors_paid) == 0
}

// If it's this player's, a journey scores 10, 12 or 14 less its effort, and never less than 0.
pub spec fn earned_by(player: Seat, layout: Layout, journey: Journey) -> Int {
  route = journey.route else return 0
  if journey.walker != player { return 0 }
  max(8 + 2 * layout.floors_at(journey.home) - effort_of(layout, journey.home, route), 0)
}

pub spec fn is_busy(layout: Layout, round: [Journey], plot: Plot) -> Bool {
  layout.floors_at(plot) > 0 and round.count(journey => journey.steps().has(plot)) >= 6
}

// How many of the first `plots` plots have a busy roof of this player's.
pub spec fn busy_roofs_of(player: Seat, layout: Layout, round: [Journey], plots: Int) -> Int {
  range_list(0, plots).count(
    number => Plot.of(number) is some(plot)
      and layout.houses[plot]?.owner == player
      and is_busy(layout, round, plot)
  )
}

pub spec fn points(tally: Tally) -> Int {
  tally.journey_points + tally.roof_points + tally.favors_received - tally.favors_paid
}
