// README.md's rules of how computers play, for the claims in strategy. None of this runs.
import ./building_rules { is_allowed }
import ./layout { Layout }
import ./scoring
import ./scoring_rules { points }
import ./strategy { Position }
import ./town { Move }

// The seat's points for a round less the average of the others', times the number of those.
pub spec fn lead_in(position: Position, layout: Layout) -> Int {
  tallies = scoring.forecast(layout)
  own = points(tallies[position.seat])
  others = tallies[..position.players].sum(tally => points(tally)) - own
  own * (position.players - 1) - others
}

// A move that is refused increases nothing.
pub spec fn increase(position: Position, move: Move) -> Int {
  after = position.town.after(position.seat, move) catch _ { return 0 }
  lead_in(position, after.layout) - lead_in(position, position.town.layout)
}

pub spec fn is_gain(position: Position, move: Move) -> Bool {
  is_allowed(position.town.layout, position.seat, move) and increase(position, move) > 0
}

// A ladder by itself is named from its earlier plot. Taking one up is never listed.
pub spec fn is_listed(position: Position, move: Move) -> Bool {
  is_gain(position, move) and move is not :lift(_, _) and if move is :ladder(from, to) { from < to }
}

// The bigger increase comes first. Ties go by the plot, then no ladder, then the ladder's other
// end.
pub spec fn is_ahead(position: Position, move: Move, other: Move) -> Bool {
  increase(position, move) > increase(position, other)
    or (increase(position, move) == increase(position, other) and place(move) < place(other))
}

spec fn place(move: Move) -> Int {
  match move {
    :room(plot, to) | :raise(plot, to) => 100 * plot + if to is some(end) { 1 + end } else { 0 }
    :ladder(from, to) | :lift(from, to) => 100 * from + 1 + to
  }
}
