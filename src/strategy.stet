// How a computer chooses its move.
import ./game { PlayerCount }
import ./grid { Plot, plot_count }
import ./layout { Layout, Seat }
import ./scoring
import ./strategy_rules { increase, is_ahead, is_gain, is_listed, lead_in }
import ./town { Move, Town }

pub type Level = easy | hard

// All that a computer's choice depends on.
pub data Position { town: Town, players: PlayerCount, seat: Seat, level: Level }

// A choice, with the position that it was made in. The game may have moved on since.
pub type Decision { pub readonly position: Position, pub readonly move: Move? }
  claim @move == choose(@position)

pub fn Decision.new(position: Position) -> Decision {
  claim result.position == position

  Decision { position, move: choose(position) }
}

// Returns the next move, or none for a pass. After a ladder by itself, ask again.
pub fn choose(position: Position) -> Move? {
  claim if result is some(move) { is_listed(position, move) }

  // It only passes if no room or raise is listed.
  claim every move: Move {
    if is_listed(position, move) and move is not :ladder(_, _) { result is not none }
  }

  claim result is not some(:lift(_, _))
  claim if position.level is :easy { result is not some(:ladder(_, _)) }

  // Hard takes a ladder while there is one, and always the top move of its kind.
  claim every move: Move {
    if position.level is :hard and is_listed(position, move) {
      result is some(top)
        and if (top is :ladder(_, _)) == (move is :ladder(_, _)) {
          not is_ahead(position, move, top)
        } else {
          top is :ladder(_, _)
        }
    }
  }

  match position.level {
    :easy => middle(position.listed(builds(position.town.layout)))
    :hard => position.listed(lone_ladders()).first()
      else position.listed(builds(position.town.layout)).first()
  }
}

// Of two middles, this is the earlier.
fn middle(moves: [Move]) -> Move? {
  if moves.is_empty() { none } else { moves[(moves.size - 1) / 2] }
}

data Gain { move: Move, amount: Int }

// Returns the moves that are allowed and would increase the lead, biggest increase first.
fn Position.listed(self, moves: [Move]) -> List<Move> {
  claim every move: Move {
    result.has(move) == (moves.has(move) and is_gain(self, move))
  }

  claim every j in 0..result.size {
    every i in 0..j { not is_ahead(self, result[j], result[i]) }
  }

  before = @lead(@town.layout)
  var gains = List<Gain>()
  for at, move in moves {
    invariant every gain in gains {
      moves.has(gain.move) and is_gain(self, gain.move) and gain.amount == increase(self, gain.move)
    }

    invariant every done in moves[..at] {
      if is_gain(self, done) {
        any gain in gains { gain.move == done }
      }
    }

    after = @town.after(@seat, move) catch _ { continue }
    amount = @lead(after.layout) - before
    if amount > 0 { gains.push(Gain { move, amount }) }
  }

  gains.sorted_by(gain => (-gain.amount, tie_break(gain.move))).map(gain => gain.move)
}

// The move's plot, and then its ladder's other end. No ladder comes before any.
fn tie_break(move: Move) -> (Int, Int) {
  match move {
    :room(plot, to) | :raise(plot, to) => (plot, if to is some(end) { end } else { -1 })
    :ladder(from, to) | :lift(from, to) => (from, to)
  }
}

// The seat's points for a round, less the average of the others'. It's multiplied by the number of
// those, to keep it exact.
fn Position.lead(self, layout: Layout) -> Int {
  claim result == lead_in(self, layout)

  tallies = scoring.forecast(layout)
  tallies[..@players].sum(tally => tallies[@seat].total() - tally.total())
}

// The rooms and raises to try.
fn builds(layout: Layout) -> List<Move> {
  claim every move in result { move is :room(_, _) | :raise(_, _) }
  claim every move: Move {
    if is_build_before(layout, move, plot_count) { result.has(move) }
  }

  var moves = List<Move>()
  for plot in 0..plot_count {
    invariant every move: Move {
      if is_build_before(layout, move, plot) { moves.has(move) }
    }

    moves.push(build_at(layout, plot, none))
    moves.append(grid.neighbors(plot).map(to => build_at(layout, plot, to)))
  }

  moves
}

fn build_at(layout: Layout, plot: Plot, ladder_to: Plot?) -> Move {
  if layout.houses[plot] is none { :room(plot, ladder_to) } else { :raise(plot, ladder_to) }
}

// The move is a room on an empty plot or a raise of a house, at a plot before `end`. Its ladder, if
// it has one, goes to a neighbor.
spec fn is_build_before(layout: Layout, move: Move, end: Int) -> Bool {
  match move {
    :room(plot, to) => plot < end
      and layout.houses[plot] is none
      and if to is some(next) { grid.share_a_side(plot, next) }
    :raise(plot, to) => plot < end
      and layout.houses[plot] is not none
      and if to is some(next) { grid.share_a_side(plot, next) }
    :ladder(_, _) | :lift(_, _) => false
  }
}

// The ladders to try. Each is named from its earlier plot.
fn lone_ladders() -> List<Move> {
  claim every move: Move {
    result.has(move) == (move is :ladder(from, to) and from < to and grid.share_a_side(from, to))
  }

  var moves = List<Move>()
  for plot in 0..plot_count {
    invariant every move: Move {
      moves.has(move)
        == (move is :ladder(from, to) and from < plot and from < to and grid.share_a_side(from, to))
    }

    moves.append(grid.neighbors(plot).filter(to => plot < to).map(to => Move.ladder(plot, to)))
  }

  moves
}
