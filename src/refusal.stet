// Why a command is refused, and the words that the player is sent. A command has no other failure.
import ./game { OutOfLifts, OutOfTurn }
import ./grid
import ./town { Forbidden }

pub type Refusal =
  | not_a_command
  | bad_name
  | bad_plot
  | bad_level
  | not_in_a_town
  | in_a_town
  | wrong_word
  | too_many_words
  | needless_word
  | name_taken
  | town_is_full
  | not_a_computer
  | too_many_towns
  | wrong_key
  | too_hasty
  | has_started
  | not_started
  | not_passed_over
  | no_hints
  | no_house
  | too_few_players
  | out_of_turn
  | out_of_lifts
  | forbidden(Forbidden)

// Asks something of the game, which has failures of its own, and makes a Refusal of any of them.
pub fn from_game<T>(action: fn() -> T fails Forbidden | OutOfTurn | OutOfLifts) -> T {
  action() catch failure {
    fail match failure {
      Forbidden(rule) => Refusal.forbidden(rule)
      OutOfTurn(_) => Refusal.out_of_turn
      OutOfLifts(_) => Refusal.out_of_lifts
    }
  }
}

pub table words(refusal: Refusal) -> Text {
  :not_a_command                   => "that isn't a command. Try 'help'"
  :bad_name                        => "a name has 1 to 16 letters or digits"
  :bad_plot                        => "a plot is a column and a row, from a1 to i7"
  :bad_level                       => "a computer is easy or hard"
  :not_in_a_town                   => "you aren't in a town. Try 'join TOWN NAME'"
  :in_a_town                       => "you're in a town already. Try 'leave' first"
  :wrong_word                      => "that town is private, and that isn't its word"
  :too_many_words                  => "too many wrong words. Try again later"
  :needless_word                   => "that town is open, so it takes no word"
  :name_taken                      => "someone in that town has that name"
  :town_is_full                    => "that town has five players already"
  :not_a_computer                  => "no computer here has that name"
  :too_many_towns                  => "the server has too many towns. Try again later"
  :wrong_key                       => "no game in that town has a seat with that key"
  :too_hasty                       => "that seat has been taken too often. Try again in a second"
  :has_started                     => "that town's game has started already"
  :not_started                     => "the game hasn't started. Try 'start'"
  :not_passed_over                 => "that isn't a player whose turns are being passed"
  :no_hints                        => "hints are for games against computers alone"
  :no_house                        => "there's no house there"
  :too_few_players                 => "a game needs at least two players"
  :out_of_turn                     => "it isn't your turn"
  :out_of_lifts                    => "you have taken up three ladders in this turn"

  :forbidden(:not_open_ground)     => "a room needs open ground, and not the well, a field or a house"
  :forbidden(:stands_alone)        => "a room has to share a wall with a house or the well"
  :forbidden(:not_your_house)      => "you have no house there"
  :forbidden(:too_tall)            => "a house can't have more than three floors"
  :forbidden(:not_neighbors)       => "a ladder joins two plots that share a side"
  :forbidden(:not_one_floor_apart) => "a ladder's ends have to be exactly one floor apart"
  :forbidden(:ladder_is_there)     => "there's a ladder there already"
  :forbidden(:no_ladder_left)      => "you have no ladder left"
  :forbidden(:not_your_ladder)     => "you have no ladder there"
  :forbidden(:cuts_off(home))      => "that would leave {grid.name(home)} with no way to the well"
}
