// One game, from the first turn to the winner. It knows players only by their seats.
import ./building_rules { is_allowed, is_built }
import ./grid { Plot }
import ./journeys
import ./layout { Seat, max_players }
import ./scoring { Tallies, Tally }
import ./scoring_rules { is_balanced, is_scored, points }
import ./town { Move, Town }

pub const min_players = 2

pub type PlayerCount = Int where min_players <= it <= max_players

// That's enough to move all of a player's ladders. Everyone is sent a map for each lift, so with
// no limit a rival could bury them in news.
const lifts_per_turn = 3

pub data OutOfTurn {}
pub data OutOfLifts {}

pub type Game {
  pub readonly players: PlayerCount,
  pub readonly town: Town,
  pub readonly tallies: Tallies,
  pub readonly turns_taken: Size,
  pub readonly lifts_made: Size,  // in this turn
}
  claim @lifts_made <= 3
  // All the favors that have been paid have been received.
  claim is_balanced(@tallies)
  claim every method { @players == old @players }

// A game has 10 rounds for two or five players, 9 for three and 8 for four.
pub spec fn Game.turns_left(self) -> Int {
  @players * (if @players == 3 { 9 } else if @players == 4 { 8 } else { 10 }) - @turns_taken
}

// Turns go round the table from the round's opener, and each round opens one seat further on.
pub spec fn seat_for(turn: Int, players: PlayerCount) -> Int {
  opener = turn / players % players
  seat = opener + turn % players
  if seat < players { seat } else { seat - players }
}

// One turn has ended. If it was a round's last, that round's journeys are scored on the town as it
// now stands, and otherwise nothing is.
spec fn is_next_turn(before: Game, after: Game) -> Bool {
  layout = after.town.layout
  after.turns_taken == before.turns_taken + 1
    and after.lifts_made == 0
    and if after.turns_taken % after.players == 0 {
      every seat: Seat {
        is_scored(seat, layout, journeys.plan(layout), before.tallies[seat], after.tallies[seat])
      }
    } else {
      after.tallies == before.tallies
    }
}

// No turn has been taken, nothing is built and nobody has a point.
pub spec fn Game.is_new(self) -> Bool {
  @turns_taken == 0
    and @lifts_made == 0
    and (every seat: Seat { @tallies[seat] == Tally {} })
    and every plot: Plot { @town.layout.houses[plot] is none }
}

pub fn Game.new(players: PlayerCount) -> Game {
  claim result.players == players and result.is_new()

  Game { players, town: Town(), tallies: scoring.blank, turns_taken: 0, lifts_made: 0 }
}

// These let each player open the same number of rounds.
table rounds_for(players: PlayerCount) -> Int {
  2 or 5 => 10
  3      => 9
  4      => 8
}

pub fn Game.rounds(self) -> Int { rounds_for(@players) }

pub fn Game.rounds_played(self) -> Int { @turns_taken / @players }

// Returns whose turn it is, or none once the game is over. Each round opens one seat further on.
pub fn Game.mover(self) -> Seat? {
  claim (result is none) == (@turns_left() <= 0)
  claim if result is some(seat) { seat < @players and seat == seat_for(@turns_taken, @players) }

  if @rounds_played() >= @rounds() { return none }
  Seat((@rounds_played() + @turns_taken % @players) % @players)
}

// Whether a round ended with the turn before this one, so that the households have just walked.
pub fn Game.is_between_rounds(self) -> Bool { @turns_taken % @players == 0 }

// Placing a ladder by itself or taking one up is quick work, and the player may go on.
pub fn ends_turn(move: Move) -> Bool { move is not :ladder(_, _) | :lift(_, _) }

// It's the player's turn, and the move keeps the building rules and isn't the turn's fourth lift.
pub spec fn Game.allows(self, player: Seat, move: Move) -> Bool {
  @mover() == player
    and is_allowed(@town.layout, player, move)
    and (move is not :lift(_, _) or @lifts_made < 3)
}

// The most moves that the player could yet make without ending the turn.
spec fn Game.quick_moves_left(self, player: Seat) -> Int {
  2 * (3 - @lifts_made) + 3 - @town.layout.ladders.count(ladder => ladder.owner == player)
}

pub fn Game.play(edit self, player: Seat, move: Move) {
  claim succeeds == (old self).allows(player, move)
  claim if fails { self == old self }
  claim if succeeds { is_built(old @town.layout, player, move, @town.layout) }
  claim if succeeds {
    if move is :ladder(_, _) | :lift(_, _) {
      @turns_taken == old @turns_taken
        and @tallies == old @tallies
        and @lifts_made == old @lifts_made + if move is :lift(_, _) { 1 } else { 0 }
    } else {
      is_next_turn(old self, self)
    }
  }

  // Whatever a player does, a turn has nine moves at most before the one that ends it.
  claim if succeeds and @turns_taken == old @turns_taken {
    0 <= @quick_moves_left(player) < old @quick_moves_left(player) <= 9
  }

  if @mover() != player { fail OutOfTurn {} }
  built = @town.after(player, move)
  if move is :lift(_, _) {
    if @lifts_made == lifts_per_turn { fail OutOfLifts {} }
    @lifts_made += 1
  }

  @town = built
  if ends_turn(move) { @end_turn(player) }
}

// A player passes by ending a turn without building.
pub fn Game.end_turn(edit self, player: Seat) {
  claim succeeds == (old @mover() == player)
  claim if fails { self == old self }
  claim if succeeds { is_next_turn(old self, self) and @town == old @town }

  if @mover() != player { fail OutOfTurn {} }
  @turns_taken += 1
  @lifts_made = 0
  if @is_between_rounds() {
    scoring.score(edit @tallies, @town.layout, journeys.plan(@town.layout))
  }
}

// Returns the seats with the highest total. They share the win if there are several.
pub fn Game.leaders(self) -> List<Seat> {
  claim every seat: Seat { result.has(seat) == (seat < @players and @is_unbeaten(seat)) }

  var leaders = List<Seat>()
  for seat in 0..@players {
    total = @tallies[seat].total()
    if @tallies[..@players].all(other => other.total() <= total) { leaders.push(seat) }
  }

  leaders
}

spec fn Game.is_unbeaten(self, seat: Seat) -> Bool {
  every rival in @tallies[..@players] { points(rival) <= points(@tallies[seat]) }
}
