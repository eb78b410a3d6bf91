// How a computer chooses its move.
import ./grid { plot_count }
import ./game { PlayerCount }
import ./layout { Layout, Seat }
import ./scoring
import ./town { Move, Town }

pub type Level = easy | hard

// All that a computer's choice depends on.
pub data Position { town: Town, players: PlayerCount, seat: Seat, level: Level }

// A choice, with the position that it was made in. The game may have moved on since.
pub type Decision { pub readonly position: Position, pub readonly move: Move? }
  claim @move == choose(@position)

pub fn Decision.new(position: Position) -> Decision {
  claim result.position == position

  Decision { position, move: choose(position) }
}

// Returns the next move, or none for a pass. After a ladder by itself, ask again.
pub fn choose(position: Position) -> Move? {
  match position.level {
    :easy => middle(position.listed(builds(position.town.layout)))
    :hard => position.listed(lone_ladders()).first()
      else position.listed(builds(position.town.layout)).first()
  }
}

// Of two middles, this is the earlier.
fn middle(moves: [Move]) -> Move? {
  if moves.is_empty() { none } else { moves[(moves.size - 1) / 2] }
}

data Gain { move: Move, amount: Int }

// Returns the moves that are allowed and would increase the lead, biggest increase first. Ties stay
// in the order that they were given in.
fn Position.listed(self, moves: [Move]) -> List<Move> {
  before = @lead(@town.layout)
  var gains = List<Gain>()
  for move in moves {
    after = @town.after(@seat, move) catch _ { continue }
    amount = @lead(after.layout) - before
    if amount > 0 { gains.push(Gain { move, amount }) }
  }

  gains.sorted_by(gain => -gain.amount).map(gain => gain.move)
}

// The seat's points for a round, less the average of the others'. It's multiplied by the number of
// those, to keep it exact.
fn Position.lead(self, layout: Layout) -> Int {
  tallies = scoring.forecast(layout)
  tallies[..@players].sum(tally => tallies[@seat].total() - tally.total())
}

// The rooms and raises to try, in the order that settles ties.
fn builds(layout: Layout) -> List<Move> {
  var moves = List<Move>()
  for plot in 0..plot_count {
    is_open = layout.houses[plot] is none
    moves.push(if is_open { :room(plot, none) } else { :raise(plot, none) })
    for to in grid.neighbors(plot) {
      moves.push(if is_open { :room(plot, to) } else { :raise(plot, to) })
    }
  }

  moves
}

// The ladders to try, in the order that settles ties. Each is named from its earlier plot.
fn lone_ladders() -> List<Move> {
  var moves = List<Move>()
  for from in 0..plot_count {
    for to in grid.neighbors(from) {
      if from < to { moves.push(:ladder(from, to)) }
    }
  }

  moves
}
