// Finds the cheapest routes to the well and the fields. A route is the list of plots that are
// stepped on, so it doesn't include the one that it starts from.
import ./grid { Plot, plot_count }
import ./layout { Layout, Seat }

pub type Errand = well | fields

pub fn Errand.ends_at(self, plot: Plot) -> Bool {
  claim result == match self {
    :well => grid.has_well(plot)
    :fields => grid.has_field(plot)
  }

  match self {
    :well => plot == grid.well
    :fields => grid.is_field(plot)
  }
}

// Every step of the route can be taken, and it ends where the errand does.
pub spec fn is_way(layout: Layout, errand: Errand, from: Plot, route: [Plot]) -> Bool {
  if route.size == 0 { return errand.ends_at(from) }
  layout.can_step(from, route[0]) and is_way(layout, errand, route[0], route[1..])
}

pub spec fn cost_of(layout: Layout, walker: Seat, from: Plot, route: [Plot]) -> Int {
  claim result >= route.size

  if route.size == 0 { return 0 }
  layout.step_cost(walker, from, route[0]) + cost_of(layout, walker, route[0], route[1..])
}

pub spec fn effort_of(layout: Layout, from: Plot, route: [Plot]) -> Int {
  claim result >= route.size

  if route.size == 0 { return 0 }
  layout.effort_by_rules(from, route[0]) + effort_of(layout, route[0], route[1..])
}

// The tie-break: where two routes first part, this one takes the plot that's earlier in reading
// order. So north beats west, which beats east, which beats south.
pub spec fn wins_tie(route: [Plot], other: [Plot]) -> Bool {
  if route.size == 0 or other.size == 0 { return route.size == 0 }
  route[0] < other[0] or (route[0] == other[0] and wins_tie(route[1..], other[1..]))
}

// For each plot, the cost of the best route that's known from there.
type Costs = [Int?; plot_count]

// What an errand costs one player's households from every plot.
pub type Chart {
  pub readonly layout: Layout,
  pub readonly walker: Seat,
  pub readonly errand: Errand,
  costs: Costs,
}
  claim is_small(@costs)
  claim every plot: Plot { is_achievable(@layout, @walker, @errand, @costs, plot) }
  claim every from: Plot {
    every to: Plot {
      if @layout.can_step(from, to) { is_no_shortcut(@layout, @walker, @costs, from, to) }
    }
  }

// A cost is 0 at the errand's end. Anywhere else, it's enough for some step and the rest of the
// way.
spec fn is_achievable(
  layout: Layout,
  walker: Seat,
  errand: Errand,
  costs: Costs,
  from: Plot,
) -> Bool {
  if errand.ends_at(from) { return costs[from] == 0 }
  cost = costs[from] else return true
  cost > 0 and any to: Plot {
    layout.can_step(from, to)
      and costs[to] is some(rest)
      and layout.step_cost(walker, from, to) + rest <= cost
  }
}

spec fn is_no_shortcut(layout: Layout, walker: Seat, costs: Costs, from: Plot, to: Plot) -> Bool {
  rest = costs[to] else return true
  costs[from] is some(cost) and cost <= layout.step_cost(walker, from, to) + rest
}

spec fn unreached(costs: Costs) -> Int { costs.count(cost => cost is none) }

spec fn total(costs: Costs) -> Int { costs.sum(cost => cost else 0) }

spec fn is_progress(before: Costs, after: Costs) -> Bool {
  unreached(after) < unreached(before)
    or (unreached(after) == unreached(before) and total(after) < total(before))
}

// Each plot that's reached adds one step at most to the dearest route, so no cost overflows.
spec fn is_small(costs: Costs) -> Bool {
  every cost in costs { 0 <= (cost else 0) <= 4 * (plot_count - unreached(costs)) }
}

// This is the Bellman-Ford algorithm: it takes shortcuts until there are none left.
pub fn Chart.new(layout: Layout, walker: Seat, errand: Errand) -> Chart {
  claim result.layout == layout and result.walker == walker and result.errand == errand
  claim terminates
  claim never panics

  var costs: Costs = [none; plot_count]
  for plot in 0..plot_count {
    if errand.ends_at(plot) { costs[plot] = 0 }
  }

  loop {
    // A cost is never lower than some real route's, so one that can't be lowered is exact.
    invariant every plot: Plot { is_achievable(layout, walker, errand, costs, plot) }
    invariant is_small(costs)

    // Each pass reaches a new plot, or else lowers a cost.
    decreases (unreached(costs), total(costs))

    spec before = costs
    var has_improved = false
    for from in 0..plot_count {
      invariant if has_improved { is_progress(before, costs) } else { costs == before }
      invariant has_improved or every done in 0..from {
        every to: Plot {
          if layout.can_step(done, to) { is_no_shortcut(layout, walker, costs, done, to) }
        }
      }

      step = best_step(layout, walker, costs, from) else continue
      if costs[from] is some(known) and known <= step.cost { continue }
      costs[from] = step.cost
      has_improved = true
    }

    if not has_improved { return Chart { layout, walker, errand, costs } }
  }
}

// A first step, with the cost of the whole route that it begins.
data Step { to: Plot, cost: Int }

// Of the steps that are equally good, this returns the first in reading order.
fn best_step(layout: Layout, walker: Seat, costs: Costs, from: Plot) -> Step? {
  claim if result is some(best) {
    layout.can_step(from, best.to)
      and costs[best.to] is some(rest)
      and best.cost == layout.step_cost(walker, from, best.to) + rest
  }

  claim every to: Plot {
    if layout.can_step(from, to) { is_no_better(layout, walker, costs, from, to, result) }
  }

  var best: Step? = none
  steps = layout.steps_from(from)
  for at, to in steps {
    invariant if best is some(step) {
      steps[..at].has(step.to)
        and costs[step.to] is some(rest)
        and step.cost == layout.step_cost(walker, from, step.to) + rest
    }

    invariant every i in 0..at { is_no_better(layout, walker, costs, from, steps[i], best) }

    cost = layout.step_cost(walker, from, to) + (costs[to] else continue)
    if best is some(step) and step.cost <= cost { continue }
    best = Step { to, cost }
  }

  best
}

spec fn is_no_better(
  layout: Layout,
  walker: Seat,
  costs: Costs,
  from: Plot,
  to: Plot,
  best: Step?,
) -> Bool {
  rest = costs[to] else return true
  cost = layout.step_cost(walker, from, to) + rest
  best is some(step) and (step.cost < cost or (step.cost == cost and step.to <= to))
}

// Returns the route that a household takes from a plot, or none if there's no way.
pub fn Chart.route(self, from: Plot) -> List<Plot>? {
  claim if result is some(route) { is_way(@layout, @errand, from, route) }
  claim (result is none) == (@costs[from] is none)
  claim if result is some(route) { @costs[from] == cost_of(@layout, @walker, from, route) }

  // No way is overlooked, none is cheaper, and any that's as cheap loses the tie.
  claim every other: List<Plot> {
    if is_way(@layout, @errand, from, other) {
      result is some(route) and is_preferred(@layout, @walker, from, route, other)
    }
  }

  // It recurses once for each step, and the limit on those is far from filling a stack.
  claim if result is some(route) { route.size <= 4 * plot_count }
  claim terminates
  claim never panics except ["deep recursion"]
  decreases @costs[from] else 0

  prove every other: List<Plot> {
    if is_way(@layout, @errand, from, other) {
      @costs[from] is some(least) and least <= cost_of(@layout, @walker, from, other)
    }
  } by {
    no_way_beats_the_chart(self, from, other)
  }

  if @errand.ends_at(from) { return [] }
  step = try best_step(@layout, @walker, @costs, from)

  // allow(deep-input): each step lowers the cost that's left, so no plot is visited twice.
  rest = @route(step.to) else panic("a plot that has a cost has a route")
  [step.to] + rest
}

pub spec fn is_preferred(
  layout: Layout,
  walker: Seat,
  from: Plot,
  route: [Plot],
  other: [Plot],
) -> Bool {
  cost = cost_of(layout, walker, from, route)
  other_cost = cost_of(layout, walker, from, other)
  cost < other_cost or (cost == other_cost and wins_tie(route, other))
}

proof fn no_way_beats_the_chart(chart: Chart, from: Plot, route: [Plot]) {
  require is_way(chart.layout, chart.errand, from, route)
  claim chart.costs[from] is some(least)
    and least <= cost_of(chart.layout, chart.walker, from, route)

  if route.size > 0 { no_way_beats_the_chart(chart, route[0], route[1..]) }
}
