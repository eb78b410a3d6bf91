// Scores a round's journeys: points for short ones, points for busy roofs, and the favors paid.
import ./grid { Plot, plot_count }
import ./journeys { Journey }
import ./layout { Floors, Layout, Seat, max_players }
import ./scoring_rules {
  busy_roofs_of, earned_by, is_balanced, is_busy, is_scored, owed_by, owed_to,
}

const busy_crossings = 6  // A roof is busy if this many journeys cross it in a round.
const busy_roof_points = 3

// A journey scores what its effort leaves of this. Without more for a taller house, the extra
// climbing would make it a mistake to raise one.
table allowance(floors: Floors) -> Int {
  1 => 10
  2 => 12
  3 => 14
}

pub data Tally {
  journey_points: Int = 0,
  roof_points: Int = 0,
  favors_received: Int = 0,
  favors_paid: Int = 0,
}

// There's one for each seat, whether or not it's taken.
pub type Tallies = [Tally; max_players]

pub const blank: Tallies = [Tally {}; max_players]

pub fn Tally.total(self) -> Int {
  claim result == scoring_rules.points(self)

  @journey_points + @roof_points + @favors_received - @favors_paid
}

pub fn journey_points(layout: Layout, journey: Journey) -> Int {
  claim result == earned_by(journey.walker, layout, journey)

  if journey.route is none { return 0 }
  house = layout.houses[journey.home] else panic("a journey starts at a house")
  max(allowance(house.floors) - journey.effort(layout), 0)
}

pub fn busy_roofs(layout: Layout, journeys: [Journey]) -> List<Plot> {
  claim every plot: Plot { result.has(plot) == is_busy(layout, journeys, plot) }
  claim every player: Seat {
    result.count(plot => layout.houses[plot]?.owner == player)
      == busy_roofs_of(player, layout, journeys, plot_count)
  }

  var busy = List<Plot>()
  for plot in 0..plot_count {
    invariant every done: Plot {
      busy.has(done) == (done < plot and is_busy(layout, journeys, done))
    }

    invariant every player: Seat {
      busy.count(done => layout.houses[done]?.owner == player)
        == busy_roofs_of(player, layout, journeys, plot)
    }

    if layout.houses[plot] is none { continue }
    if journeys.count(journey => journey.steps().has(plot)) >= busy_crossings { busy.push(plot) }
  }

  busy
}

// Adds a round to the tallies.
pub fn score(edit tallies: Tallies, layout: Layout, journeys: [Journey]) {
  claim every player: Seat {
    is_scored(player, layout, journeys, (old tallies)[player], tallies[player])
  }

  // No favor is lost, or comes from nowhere.
  claim if is_balanced(old tallies) { is_balanced(tallies) }

  for at, journey in journeys {
    invariant every player: Seat {
      tallies[player].favors_paid
        == (old tallies)[player].favors_paid
          + journeys[..at].sum(done => owed_by(player, layout, done))
    }

    invariant every player: Seat {
      tallies[player].favors_received
        == (old tallies)[player].favors_received
          + journeys[..at].sum(done => owed_to(player, layout, done))
    }

    invariant every player: Seat {
      tallies[player].journey_points
        == (old tallies)[player].journey_points
          + journeys[..at].sum(done => earned_by(player, layout, done))
    }

    pay_favors(edit tallies, layout, journey)
    tallies[journey.walker].journey_points += journey_points(layout, journey)
  }

  busy = busy_roofs(layout, journeys)
  for at, plot in busy {
    invariant every player: Seat {
      tallies[player].roof_points
        == (old tallies)[player].roof_points
          + 3 * busy[..at].count(done => layout.houses[done]?.owner == player)
    }

    house = layout.houses[plot] else panic("a busy roof is on a house")
    tallies[house.owner].roof_points += busy_roof_points
  }
}

// What one round would score in this layout.
pub fn forecast(layout: Layout) -> Tallies {
  claim every player: Seat {
    is_scored(player, layout, journeys.plan(layout), Tally {}, result[player])
  }

  var tallies = blank
  score(edit tallies, layout, journeys.plan(layout))
  tallies
}

fn pay_favors(edit tallies: Tallies, layout: Layout, journey: Journey) {
  claim every player: Seat {
    tallies[player].favors_paid
      == (old tallies)[player].favors_paid + owed_by(player, layout, journey)
  }

  claim every player: Seat {
    tallies[player].favors_received
      == (old tallies)[player].favors_received + owed_to(player, layout, journey)
  }

  claim if is_balanced(old tallies) { is_balanced(tallies) }

  for plot in journey.steps() {
    owner = layout.rival_at(plot, journey.walker) else continue
    tallies[journey.walker].favors_paid += 1
    tallies[owner].favors_received += 1
  }
}
