// Scores a round's journeys: points for short ones, points for busy roofs, and the favors paid.
import ./grid { Plot, plot_count }
import ./journeys { Journey }
import ./layout { Floors, Layout, Seat, max_players }

const busy_crossings = 6  // A roof is busy if this many journeys cross it in a round.
const busy_roof_points = 3

// A journey scores what its effort leaves of this. Without more for a taller house, the extra
// climbing would make it a mistake to raise one.
table allowance(floors: Floors) -> Int {
  1 => 10
  2 => 12
  3 => 14
}

pub data Tally {
  journey_points: Int = 0,
  roof_points: Int = 0,
  favors_received: Int = 0,
  favors_paid: Int = 0,
}

// There's one for each seat, whether or not it's taken.
pub type Tallies = [Tally; max_players]

pub const blank: Tallies = [Tally {}; max_players]

pub fn Tally.total(self) -> Int {
  @journey_points + @roof_points + @favors_received - @favors_paid
}

pub fn journey_points(layout: Layout, journey: Journey) -> Int {
  if journey.route is none { return 0 }
  house = layout.houses[journey.home] else panic("a journey starts at a house")
  max(allowance(house.floors) - journey.effort(layout), 0)
}

pub fn busy_roofs(layout: Layout, journeys: [Journey]) -> List<Plot> {
  var busy = List<Plot>()
  for plot in 0..plot_count {
    if layout.houses[plot] is none { continue }
    if journeys.count(journey => journey.steps().has(plot)) >= busy_crossings { busy.push(plot) }
  }

  busy
}

// How many rival roofs the journey crosses, if it's this player's.
pub spec fn owed_by(player: Seat, layout: Layout, journey: Journey) -> Int {
  if journey.walker != player { return 0 }
  journey.steps().count(plot => layout.houses[plot] is some(house) and house.owner != player)
}

// How many of this player's roofs the journey crosses, if it's a rival's.
pub spec fn owed_to(player: Seat, layout: Layout, journey: Journey) -> Int {
  if journey.walker == player { return 0 }
  journey.steps().count(plot => layout.houses[plot] is some(house) and house.owner == player)
}

pub spec fn is_balanced(tallies: Tallies) -> Bool {
  tallies.sum(tally => tally.favors_received - tally.favors_paid) == 0
}

// Adds a round to the tallies.
pub fn score(edit tallies: Tallies, layout: Layout, journeys: [Journey]) {
  // Every rival roof that's crossed takes one favor from the walker, and gives it to the owner.
  claim every player: Seat {
    tallies[player].favors_paid
      == (old tallies)[player].favors_paid
        + journeys.sum(journey => owed_by(player, layout, journey))
  }

  claim every player: Seat {
    tallies[player].favors_received
      == (old tallies)[player].favors_received
        + journeys.sum(journey => owed_to(player, layout, journey))
  }

  // No favor is lost, or comes from nowhere.
  claim if is_balanced(old tallies) { is_balanced(tallies) }

  for at, journey in journeys {
    invariant every player: Seat {
      tallies[player].favors_paid
        == (old tallies)[player].favors_paid
          + journeys[..at].sum(done => owed_by(player, layout, done))
    }

    invariant every player: Seat {
      tallies[player].favors_received
        == (old tallies)[player].favors_received
          + journeys[..at].sum(done => owed_to(player, layout, done))
    }

    pay_favors(edit tallies, layout, journey)
    tallies[journey.walker].journey_points += journey_points(layout, journey)
  }

  for plot in busy_roofs(layout, journeys) {
    house = layout.houses[plot] else panic("a busy roof is on a house")
    tallies[house.owner].roof_points += busy_roof_points
  }
}

// What one round would score in this layout.
pub fn forecast(layout: Layout) -> Tallies {
  var tallies = blank
  score(edit tallies, layout, journeys.plan(layout))
  tallies
}

fn pay_favors(edit tallies: Tallies, layout: Layout, journey: Journey) {
  claim every player: Seat {
    tallies[player].favors_paid
      == (old tallies)[player].favors_paid + owed_by(player, layout, journey)
  }

  claim every player: Seat {
    tallies[player].favors_received
      == (old tallies)[player].favors_received + owed_to(player, layout, journey)
  }

  claim if is_balanced(old tallies) { is_balanced(tallies) }

  for plot in journey.steps() {
    owner = layout.rival_at(plot, journey.walker) else continue
    tallies[journey.walker].favors_paid += 1
    tallies[owner].favors_received += 1
  }
}
