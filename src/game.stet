// One game, from the first turn to the winner. It knows players only by their seats.
import ./journeys
import ./layout { Seat, max_players }
import ./scoring { Tallies }
import ./scoring_rules { is_balanced, is_scored }
import ./town { Move, Town }

pub const min_players = 2

pub type PlayerCount = Int where min_players <= it <= max_players

pub data OutOfTurn {}

pub type Game {
  pub readonly players: PlayerCount,
  pub readonly town: Town,
  pub readonly tallies: Tallies,
  pub readonly turns_taken: Size,
}
  // All the favors that have been paid have been received.
  claim is_balanced(@tallies)

pub fn Game.new(players: PlayerCount) -> Game {
  Game { players, town: Town(), tallies: scoring.blank, turns_taken: 0 }
}

// These let each player open the same number of rounds.
table rounds_for(players: PlayerCount) -> Int {
  2 or 5 => 10
  3      => 9
  4      => 8
}

pub fn Game.rounds(self) -> Int { rounds_for(@players) }

pub fn Game.rounds_played(self) -> Int { @turns_taken / @players }

// Returns whose turn it is, or none once the game is over. Each round opens one seat further on.
pub fn Game.mover(self) -> Seat? {
  if @rounds_played() >= @rounds() { return none }
  Seat((@rounds_played() + @turns_taken % @players) % @players)
}

// Whether a round ended with the turn before this one, so that the households have just walked.
pub fn Game.is_between_rounds(self) -> Bool { @turns_taken % @players == 0 }

// A ladder by itself is quick work, and the player may go on.
pub fn ends_turn(move: Move) -> Bool { move is not :ladder(_, _) }

pub fn Game.play(edit self, player: Seat, move: Move) {
  claim if old @mover() != player { fails }
  claim if fails { self == old self }

  if @mover() != player { fail OutOfTurn {} }
  @town = @town.after(player, move)
  if ends_turn(move) { @end_turn(player) }
}

// A player passes by ending a turn without building.
pub fn Game.end_turn(edit self, player: Seat) {
  claim succeeds == (old @mover() == player)
  claim if fails { self == old self }
  claim if succeeds { @turns_taken == old @turns_taken + 1 and @town == old @town }

  // Points are scored and favors change hands once a round, for exactly the journeys of that round.
  claim if not @is_between_rounds() { @tallies == old @tallies }
  claim if succeeds and @is_between_rounds() {
    every seat: Seat {
      is_scored(
        seat,
        @town.layout,
        journeys.plan(@town.layout),
        (old @tallies)[seat],
        @tallies[seat],
      )
    }
  }

  if @mover() != player { fail OutOfTurn {} }
  @turns_taken += 1
  if @is_between_rounds() {
    scoring.score(edit @tallies, @town.layout, journeys.plan(@town.layout))
  }
}

// Returns the seats with the highest total. They share the win if there are several.
pub fn Game.leaders(self) -> List<Seat> {
  var leaders = List<Seat>()
  for seat in 0..@players {
    total = @tallies[seat].total()
    if @tallies[..@players].all(other => other.total() <= total) { leaders.push(seat) }
  }

  leaders
}
