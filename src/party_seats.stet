// Who has each seat: joining, leaving, coming back and standing in.
part of party

pub fn Party.join(edit self, client: Client, name: Name, key: SeatKey, word: TownWord?) -> Text {
  // Any other word is refused as such, so a stranger learns nothing of names, seats or the game.
  claim (fails Refusal.wrong_word) == (@word is not none and word != @word)
  claim (fails Refusal.needless_word) == (@word is none and word is not none)

  @check_word(word)
  @take_next_seat(Player { name, kind: :person(key, :here(client)) })
}

pub fn Party.seat_computer(edit self, name: Name, level: Level) -> Text {
  @take_next_seat(Player { name, kind: :computer(level) })
}

fn Party.take_next_seat(edit self, newcomer: Player) -> Text {
  proved require newcomer.kind is :person(_, :here(_)) | :computer(_)

  if @has_started() { fail Refusal.has_started }
  if @players.any(player => player.name == newcomer.name) { fail Refusal.name_taken }
  if @players.size == max_players { fail Refusal.town_is_full }
  @arrivals.admit(@players.size)
  @players.push(newcomer)
  "{newcomer.name} joins {@summary()}."
}

pub fn Party.dismiss(edit self, name: Name) -> Text {
  if @has_started() { fail Refusal.has_started }
  seat = @players.find_where(player => player.name == name and player.kind is :computer(_))
    else fail Refusal.not_a_computer
  _ = @players.remove(seat)
  "{name} leaves."
}

fn Party.check_word(self, offered: TownWord?) {
  if @word is some(word) {
    if not (offered is some(guess) and guess.matches(word)) { fail Refusal.wrong_word }
  } else if offered is not none {
    fail Refusal.needless_word
  }
}

pub fn Party.leave(edit self, client: Client) -> Text {
  claim if old @has_started() {
    @players == (old self).players_with(old @seat_of(client), :gone)
      and @has_left(old @seat_of(client))
  }

  claim if old @mover() != old @seat_of(client) { @game == old @game }

  seat = @seat_of(client)
  news = "{@players[seat].name} leaves."
  if not @has_started() {
    _ = @players.remove(seat)
    return news
  }

  @players[seat].set_presence(:gone)
  if @game?.mover() == seat { @forfeit_turn(news) } else { news }
}

pub fn Party.lose_connection(edit self, client: Client) -> Text {
  claim if old @has_started() {
    @players == (old self).players_with(old @seat_of(client), :away(Size(old @turns_taken())))
  }

  turn = @game?.turns_taken else return @leave(client)
  edit player = @players[@seat_of(client)]
  player.set_presence(:away(turn))
  "{player.name} has lost the connection."
}

pub spec fn Party.is_key_to(self, seat: Seat, key: SeatKey) -> Bool {
  @players.get(seat)?.kind is some(:person(own, _)) and own == key
}

pub spec fn Party.is_persons(self, seat: Seat) -> Bool { @presence_at(seat) is not none }

// The key is that of a seat which the client has.
pub spec fn Party.is_key_of(self, client: Client, key: SeatKey) -> Bool {
  any player in @players { player.kind == :person(key, :here(client)) }
}

pub fn Party.key_of(self, client: Client) -> SeatKey {
  :person(key, _) = @players[@seat_of(client)].kind else panic("a client is a person")
  key
}

pub fn Party.seat_with_key(self, key: SeatKey) -> Seat? {
  claim if result is some(seat) {
    @is_key_to(seat, key)
  } else {
    every player in @players { not (player.kind is :person(own, _) and own == key) }
  }

  try @players.find_where(player => player.kind is :person(own, _) and own.matches(key))
}

pub fn Party.client_at(self, seat: Seat) -> Client? { @players[seat].client() }

pub fn Party.rejoin(edit self, client: Client, seat: Seat) -> Text {
  proved require @is_persons(seat)
  claim if succeeds { @players == (old self).players_with(seat, :here(client)) }

  @arrivals.admit(seat)
  @players[seat].set_presence(:here(client))
  "{@players[seat].name} is back.\n{@status()}"
}

pub fn Party.stand_in(edit self, name: Name) -> Text {
  claim if succeeds {
    any seat: Seat {
      old @is_passed_over(seat)
        and @players.get(seat)?.name == name
        and @players == (old self).players_with(seat, :stood_in_for)
    }
  }

  if not @has_started() { fail Refusal.not_started }
  seat = @players.find_where(player => player.name == name and player.presence() == :gone)
    else fail Refusal.not_passed_over
  @players[seat].set_presence(:stood_in_for)
  "A computer stands in for {name}."
}
