// The error lines that scenes expect in more than one place. They're written out here, and not
// taken from the server's code, so that a change to its words fails a test.

pub const not_in_a_town: Text = "error: you aren't in a town. Try 'join TOWN NAME'\n"
pub const in_a_town: Text = "error: you're in a town already. Try 'leave' first\n"
pub const wrong_word: Text = "error: that town is private, and that isn't its word\n"
pub const too_many_words: Text = "error: too many wrong words. Try again later\n"
pub const needless_word: Text = "error: that town is open, so it takes no word\n"
pub const name_taken: Text = "error: someone in that town has that name\n"
pub const town_is_full: Text = "error: that town has five players already\n"
pub const wrong_key: Text = "error: no game in that town has a seat with that key\n"
pub const too_hasty: Text = "error: that seat has been taken too often. Try again in a second\n"
pub const too_few_players: Text = "error: a game needs at least two players\n"
pub const has_started: Text = "error: that town's game has started already\n"
pub const not_started: Text = "error: the game hasn't started. Try 'start'\n"
pub const not_passed_over: Text = "error: that isn't a player whose turns are being passed\n"
pub const no_hints: Text = "error: hints are for games against computers alone\n"
pub const out_of_turn: Text = "error: it isn't your turn\n"
pub const out_of_lifts: Text = "error: you have taken up three ladders in this turn\n"
pub const not_your_house: Text = "error: you have no house there\n"
pub const not_neighbors: Text = "error: a ladder joins two plots that share a side\n"
pub const no_ladder_left: Text = "error: you have no ladder left\n"
pub const not_your_ladder: Text = "error: you have no ladder there\n"
pub const silent_too_long: Text = "error: you were silent for too long\n"

pub fn cuts_off(home: Str) -> Text { "error: that would leave {home} with no way to the well\n" }
