// Why a command is refused, in the words that the player is sent.

pub table Refusal | message: Str {
  not_a_command   | "that isn't a command. Try 'help'"
  bad_name        | "a name has 1 to 16 letters or digits"
  not_in_a_town   | "you aren't in a town. Try 'join TOWN NAME'"
  in_a_town       | "you're in a town already. Try 'leave' first"
  name_taken      | "someone in that town has that name"
  town_is_full    | "that town has five players already"
}
