// The building moves and their rules. A Town is a layout in which everyone can reach the well.
import ./building_rules {
  everyone_has_water, is_allowed, is_built, is_sound, may_build, may_place_ladder,
}
import ./grid { Plot, plot_count }
import ./layout { House, Ladder, Layout, Seat, max_floors }
import ./routes { Chart }

pub const ladders_per_player = 3

// A new room or floor may come with a ladder from there to a neighboring plot.
pub type Move =
  | room(plot: Plot, ladder_to: Plot?)
  | raise(plot: Plot, ladder_to: Plot?)
  | ladder(from: Plot, to: Plot)
  | lift(from: Plot, to: Plot)

pub type Forbidden =
  | not_open_ground
  | stands_alone
  | not_your_house
  | too_tall
  | not_neighbors
  | not_one_floor_apart
  | ladder_is_there
  | no_ladder_left
  | not_your_ladder
  | cuts_off(home: Plot)

pub type Town { pub readonly layout: Layout }
  // No household is ever without a way to the well.
  claim everyone_has_water(@layout)
  claim is_sound(@layout)

pub fn Town.new() -> Town { Town { layout: Layout {} } }

// Accepts a layout unless it leaves a household without a way to the well.
fn Town.checked(take layout: Layout) -> Town fails Forbidden {
  proved require is_sound(layout)
  claim succeeds == everyone_has_water(old layout)
  claim if succeeds { result.layout == old layout }

  // Who is walking changes what a way costs, but not whether there is one.
  chart = Chart(layout, 0, :well)
  for home in 0..plot_count {
    if layout.houses[home] is not none and chart.route(home) is none {
      fail Forbidden.cuts_off(home)
    }
  }

  Town { layout }
}

// Returns the town as it would be after a player's move.
pub fn Town.after(self, player: Seat, move: Move) -> Town fails Forbidden {
  claim succeeds == is_allowed(@layout, player, move)
  claim if succeeds { is_built(@layout, player, move, result.layout) }
  claim terminates
  claim never panics except ["deep recursion"]

  // Nobody takes, raises or lowers a rival's house, or builds one in a rival's name.
  claim if succeeds {
    every plot: Plot {
      result.layout.houses[plot] == @layout.houses[plot]
        or (result.layout.houses[plot]?.owner == player and not @layout.is_rival_roof(plot, player))
    }
  }

  // Nobody loses a ladder to a move that's made somewhere else, or has it taken up by a rival.
  claim if succeeds {
    every ladder in @layout.ladders {
      result.layout.ladders.has(ladder)
        or result.layout.houses[ladder.ends.0] != @layout.houses[ladder.ends.0]
        or result.layout.houses[ladder.ends.1] != @layout.houses[ladder.ends.1]
        or (move is :lift(from, to) and ladder.joins(from, to) and ladder.owner == player)
    }
  }

  // A lift puts one ladder back in its player's hand and none in anyone else's, and builds nothing.
  claim if succeeds and move is :lift(_, _) {
    result.layout.houses == @layout.houses and every seat: Seat {
      ladders_left(result.layout, seat)
        == ladders_left(@layout, seat) + if seat == player { 1 } else { 0 }
    }
  }

  var changed = copy @layout
  match move {
    :room(plot, ladder_to) => {
      add_room(edit changed, player, plot)
      if ladder_to is some(to) { add_ladder(edit changed, player, plot, to) }
    }
    :raise(plot, ladder_to) => {
      add_floor(edit changed, player, plot)
      if ladder_to is some(to) { add_ladder(edit changed, player, plot, to) }
    }
    :ladder(from, to) => add_ladder(edit changed, player, from, to)
    :lift(from, to) => lift_ladder(edit changed, player, from, to)
  }

  Town.checked(changed)
}

pub fn ladders_left(layout: Layout, player: Seat) -> Int {
  ladders_per_player - layout.ladders.count(ladder => ladder.owner == player)
}

fn add_room(edit layout: Layout, player: Seat, plot: Plot) {
  proved require is_sound(layout)
  claim succeeds == may_build(old layout, player, :room(plot, none))
  claim if succeeds { is_built(old layout, player, :room(plot, none), layout) }
  claim is_sound(layout)

  if plot == grid.well or grid.is_field(plot) or layout.houses[plot] is not none {
    fail Forbidden.not_open_ground
  }

  if not grid.neighbors(plot).any(next => next == grid.well or layout.houses[next] is not none) {
    fail Forbidden.stands_alone
  }

  build(edit layout, plot, House { owner: player, floors: 1 })
}

fn add_floor(edit layout: Layout, player: Seat, plot: Plot) {
  proved require is_sound(layout)
  claim succeeds == may_build(old layout, player, :raise(plot, none))
  claim if succeeds { is_built(old layout, player, :raise(plot, none), layout) }
  claim is_sound(layout)

  house = layout.houses[plot] else fail Forbidden.not_your_house
  if house.owner != player { fail Forbidden.not_your_house }
  if house.floors == max_floors { fail Forbidden.too_tall }
  build(edit layout, plot, House { ..house, floors: house.floors + 1 })
}

// The plot is now a floor higher, so none of its ladders fits. They go back to their owners.
fn build(edit layout: Layout, plot: Plot, house: House) {
  layout.houses[plot] = house
  layout.ladders.retain(ladder => not ladder.touches(plot))
}

fn add_ladder(edit layout: Layout, player: Seat, from: Plot, to: Plot) {
  proved require is_sound(layout)
  claim succeeds == may_place_ladder(old layout, player, :ladder(from, to))
  claim if succeeds { is_built(old layout, player, :ladder(from, to), layout) }
  claim is_sound(layout)

  if not grid.neighbors(from).has(to) { fail Forbidden.not_neighbors }
  if not layout.are_one_floor_apart(from, to) { fail Forbidden.not_one_floor_apart }
  if layout.has_ladder(from, to) { fail Forbidden.ladder_is_there }
  if ladders_left(layout, player) == 0 { fail Forbidden.no_ladder_left }
  layout.ladders.push(Ladder { owner: player, ends: (from, to) })
}

fn lift_ladder(edit layout: Layout, player: Seat, from: Plot, to: Plot) {
  proved require is_sound(layout)
  claim succeeds == may_build(old layout, player, :lift(from, to))
  claim if succeeds { is_built(old layout, player, :lift(from, to), layout) }
  claim every ladder in old layout.ladders {
    layout.ladders.has(ladder) or (ladder.joins(from, to) and ladder.owner == player)
  }

  claim if succeeds {
    every seat: Seat {
      ladders_left(layout, seat)
        == ladders_left(old layout, seat) + if seat == player { 1 } else { 0 }
    }
  }

  claim is_sound(layout)

  if not grid.neighbors(from).has(to) { fail Forbidden.not_neighbors }
  if not layout.ladders.any(ladder => ladder.joins(from, to) and ladder.owner == player) {
    fail Forbidden.not_your_ladder
  }

  proof only_own_ladder_goes(layout.ladders, player, from, to)
  layout.ladders.retain(ladder => not ladder.joins(from, to))
}

// A side holds one ladder at most, so if the player has one there, no rival has.
proof fn only_own_ladder_goes(ladders: [Ladder], player: Seat, from: Plot, to: Plot) {
  require ladders.count(ladder => ladder.ends == (from, to) or ladder.ends == (to, from)) <= 1
  require ladders.any(ladder => ladder.joins(from, to) and ladder.owner == player)
  claim every ladder in ladders {
    if ladder.joins(from, to) { ladder.owner == player }
  }

  claim every seat: Seat {
    ladders.filter(ladder => not ladder.joins(from, to)).count(ladder => ladder.owner == seat)
      == ladders.count(ladder => ladder.owner == seat) - if seat == player { 1 } else { 0 }
  }
}
