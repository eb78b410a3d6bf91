// README.md's rules of building, for the claims in town and game. None of this runs, and it shares
// no helper or constant with the code that it judges.
import ./grid { Plot, has_field, has_well, share_a_side }
import ./layout { Ladder, Layout, Seat }
import ./routes { is_way }
import ./town { Move }

pub spec fn everyone_has_water(layout: Layout) -> Bool {
  every home: Plot {
    layout.houses[home] is none or any route: List<Plot> { is_way(layout, :well, home, route) }
  }
}

// No house covers the well or a field, every ladder fits and has its side to itself, and nobody has
// more than three standing.
pub spec fn is_sound(layout: Layout) -> Bool {
  (every plot: Plot {
    layout.houses[plot] is none or not (has_well(plot) or has_field(plot))
  })
    and (every ladder in layout.ladders { fits(layout, ladder) })
    and (every a: Plot {
      every b: Plot {
        layout.ladders.count(ladder => ladder.ends == (a, b) or ladder.ends == (b, a)) <= 1
      }
    })
    and every player: Seat { layout.ladders.count(ladder => ladder.owner == player) <= 3 }
}

spec fn fits(layout: Layout, ladder: Ladder) -> Bool {
  (from, to) = ladder.ends
  share_a_side(from, to) and layout.climb(from, to) == 1
}

// The move keeps every rule of building, including that it cuts nobody off from the well.
pub spec fn is_allowed(layout: Layout, player: Seat, move: Move) -> Bool {
  may_build(layout, player, move) and may_place_ladder(layout, player, move) and any after: Layout {
    is_built(layout, player, move, after) and everyone_has_water(after)
  }
}

// `after` has the room, the floor or the ladder that was asked for. The ladders that touched the
// building site are gone, as is one that was taken up, and nothing else has changed.
pub spec fn is_built(before: Layout, player: Seat, move: Move, after: Layout) -> Bool {
  (every plot: Plot {
    if site(move) == plot {
      after.houses[plot]?.owner == player and after.floors_at(plot) == before.floors_at(plot) + 1
    } else {
      after.houses[plot] == before.houses[plot]
    }
  })
    and match new_ladder(move) {
      some(ends) => after.ladders == kept_ladders(before, move) + [Ladder { owner: player, ends }]
      none => after.ladders == kept_ladders(before, move)
    }
}

pub spec fn may_build(layout: Layout, player: Seat, move: Move) -> Bool {
  match move {
    :room(plot, _) => is_mud(layout, plot) and any next: Plot {
      share_a_side(plot, next) and (has_well(next) or layout.floors_at(next) > 0)
    }
    :raise(plot, _) => layout.houses[plot]?.owner == player and layout.floors_at(plot) < 3
    :ladder(_, _) => true
    :lift(from, to) => any ladder in layout.ladders {
      ladder.owner == player and (ladder.ends == (from, to) or ladder.ends == (to, from))
    }
  }
}

spec fn is_mud(layout: Layout, plot: Plot) -> Bool {
  not has_well(plot) and not has_field(plot) and layout.floors_at(plot) == 0
}

// A move's ladder goes up after its room or floor, so it may be one that has just been sent back.
pub spec fn may_place_ladder(layout: Layout, player: Seat, move: Move) -> Bool {
  (from, to) = new_ladder(move) else return true
  height = layout.floors_at(from) + if site(move) is none { 0 } else { 1 }
  kept = kept_ladders(layout, move)
  share_a_side(from, to)
    and (height - layout.floors_at(to)).abs() == 1
    and (every ladder in kept { ladder.ends != (from, to) and ladder.ends != (to, from) })
    and kept.count(ladder => ladder.owner == player) < 3
}

// The plot that gets a room or a floor.
spec fn site(move: Move) -> Plot? {
  match move {
    :room(plot, _) | :raise(plot, _) => plot
    :ladder(_, _) | :lift(_, _) => none
  }
}

spec fn new_ladder(move: Move) -> (Plot, Plot)? {
  match move {
    :room(plot, to) | :raise(plot, to) => (plot, try to)
    :ladder(from, to) => (from, to)
    :lift(_, _) => none
  }
}

spec fn kept_ladders(layout: Layout, move: Move) -> [Ladder] {
  if move is :lift(from, to) {
    return layout.ladders.filter(ladder => ladder.ends != (from, to) and ladder.ends != (to, from))
  }

  plot = site(move) else return layout.ladders
  layout.ladders.filter(ladder => ladder.ends.0 != plot and ladder.ends.1 != plot)
}
