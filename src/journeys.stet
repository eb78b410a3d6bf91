// Sends every household to the well and the fields.
import ./grid { Plot, plot_count }
import ./layout { Layout, Seat, max_players }
import ./routes { Chart, Errand, effort_of, is_preferred, is_way }

// One household's walk on one errand. It has no route if there's no way to go.
pub data Journey { walker: Seat, errand: Errand, home: Plot, route: List<Plot>? }

// The journey starts at one of the walker's houses and follows a way, and no other is preferred.
pub spec fn is_best(layout: Layout, journey: Journey) -> Bool {
  Journey { walker, errand, home, route } = journey
  layout.houses[home]?.owner == walker
    and (if route is some(taken) { is_way(layout, errand, home, taken) })
    and every other: List<Plot> {
      if is_way(layout, errand, home, other) {
        route is some(taken) and is_preferred(layout, walker, home, taken, other)
      }
    }
}

pub spec fn departures(journeys: [Journey], home: Plot, errand: Errand) -> Int {
  journeys.count(journey => journey.home == home and journey.errand == errand)
}

// Returns a round's journeys.
pub fn plan(layout: Layout) -> List<Journey> {
  claim every journey in result { is_best(layout, journey) }

  // Each floor's household sets out once on each errand.
  claim every home: Plot {
    every errand: Errand { departures(result, home, errand) == layout.floors_at(home) }
  }

  claim terminates

  var journeys = List<Journey>()
  for walker in 0..max_players {
    invariant every journey in journeys { is_best(layout, journey) }
    invariant every home: Plot {
      every errand: Errand {
        departures(journeys, home, errand)
          == if layout.houses[home] is some(house) and house.owner < walker {
            house.floors
          } else {
            0
          }
      }
    }

    send_out(edit journeys, Chart(layout, walker, :well))
    send_out(edit journeys, Chart(layout, walker, :fields))
  }

  journeys
}

// Adds a journey for each household of the chart's walker.
fn send_out(edit journeys: List<Journey>, chart: Chart) {
  proved require every journey in journeys { is_best(chart.layout, journey) }
  claim every journey in journeys { is_best(chart.layout, journey) }
  claim every home: Plot {
    every errand: Errand {
      departures(journeys, home, errand)
        == departures(old journeys, home, errand) + sent(chart, home, errand)
    }
  }

  for home in 0..plot_count {
    invariant every journey in journeys { is_best(chart.layout, journey) }
    invariant every plot: Plot {
      every errand: Errand {
        departures(journeys, plot, errand)
          == departures(old journeys, plot, errand)
            + if plot < home { sent(chart, plot, errand) } else { 0 }
      }
    }

    house = chart.layout.houses[home] else continue
    if house.owner != chart.walker { continue }
    journey = Journey { walker: chart.walker, errand: chart.errand, home, route: chart.route(home) }
    prove is_best(chart.layout, journey)
    journeys.grow_by(house.floors, journey)
  }
}

spec fn sent(chart: Chart, home: Plot, errand: Errand) -> Int {
  is_on_chart = errand == chart.errand and chart.layout.houses[home]?.owner == chart.walker
  if is_on_chart { chart.layout.floors_at(home) } else { 0 }
}

// The plots that are stepped on. A household's own roof, where it starts, isn't one of them.
pub fn Journey.steps(self) -> [Plot] {
  claim if @route is some(route) { result == route } else { result.is_empty() }

  if @route is some(route) { route } else { [] }
}

pub fn Journey.effort(self, layout: Layout) -> Int {
  claim result == effort_of(layout, @home, @steps())

  var effort = 0, from = @home
  for at, to in @steps() {
    invariant effort + effort_of(layout, from, @steps()[at..]) == effort_of(layout, @home, @steps())

    effort += layout.step_effort(from, to)
    from = to
  }

  effort
}
