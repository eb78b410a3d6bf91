// Why a command is refused, in the words that the player is sent.
import ./grid
import ./town { Forbidden }

pub table Refusal | message: Str {
  not_a_command   | "that isn't a command. Try 'help'"
  bad_name        | "a name has 1 to 16 letters or digits"
  bad_plot        | "a plot is a column and a row, from a1 to i7"
  bad_level       | "a computer is easy or hard"
  not_in_a_town   | "you aren't in a town. Try 'join TOWN NAME'"
  in_a_town       | "you're in a town already. Try 'leave' first"
  wrong_word      | "that town is private, and that isn't its word"
  too_many_words  | "too many wrong words. Try again later"
  needless_word   | "that town is open, so it takes no word"
  name_taken      | "someone in that town has that name"
  town_is_full    | "that town has five players already"
  not_a_computer  | "no computer here has that name"
  too_many_towns  | "the server has too many towns. Try again later"
  wrong_key       | "no game in that town has a seat with that key"
  too_hasty       | "that seat has been taken too often. Try again in a second"
  has_started     | "that town's game has started already"
  not_started     | "the game hasn't started. Try 'start'"
  not_passed_over | "that isn't a player whose turns are being passed"
  no_hints        | "hints are for games against computers alone"
  no_house        | "there's no house there"
  too_few_players | "a game needs at least two players"
}

pub const out_of_turn: Text = "it isn't your turn"
pub const out_of_lifts: Text = "you have taken up three ladders in this turn"

pub fn explain(forbidden: Forbidden) -> Text {
  match forbidden {
    :not_open_ground => "a room needs open ground, and not the well, a field or a house"
    :stands_alone => "a room has to share a wall with a house or the well"
    :not_your_house => "you have no house there"
    :too_tall => "a house can't have more than three floors"
    :not_neighbors => "a ladder joins two plots that share a side"
    :not_one_floor_apart => "a ladder's ends have to be exactly one floor apart"
    :ladder_is_there => "there's a ladder there already"
    :no_ladder_left => "you have no ladder left"
    :not_your_ladder => "you have no ladder there"
    :cuts_off(home) => "that would leave {grid.name(home)} with no way to the well"
  }
}
