// Starting the game, and the moves that people and computers make in it.
part of party

pub fn Party.start(edit self, client: Client) -> Text {
  claim if succeeds { @game is some(begun) and begun.is_new() }

  if @has_started() { fail Refusal.has_started }
  game = Game(PlayerCount.of(@players.size) else fail Refusal.too_few_players)
  @game = game
  @timer = TurnTimer(Clock.monotonic())
  "{@players[@seat_of(client)].name} starts the game.\n{reports.overview(game, @names())}"
}

pub fn Party.play(edit self, client: Client, move: Move) -> Text {
  claim succeeds == (old @game is some(was) and was.allows(old @seat_of(client), move))
  claim if succeeds and old @game is some(was) and @game is some(now) {
    is_built(was.town.layout, old @seat_of(client), move, now.town.layout)
      and (now.turns_taken == was.turns_taken) == (move is :ladder(_, _) | :lift(_, _))
  }

  @play_as(@seat_of(client), move)
}

fn Party.play_as(edit self, seat: Seat, move: Move) -> Text {
  edit playing = @game else fail Refusal.not_started
  refusal.from_game(() => playing.play(seat, move))
  news = "{reports.move_news(@players[seat].name, move)}\n{drawing.map(playing.town.layout)}"
  if game.ends_turn(move) {
    @begin_next_turn(news, Clock.monotonic())
  } else {
    "{news}\n{@status()}"
  }
}

pub fn Party.pass(edit self, client: Client) -> Text {
  claim succeeds == (old @mover() == old @seat_of(client))
  claim if succeeds { @turns_taken() > old @turns_taken() }

  @pass_by_choice(@seat_of(client))
}

fn Party.pass_by_choice(edit self, seat: Seat) -> Text {
  edit playing = @game else fail Refusal.not_started
  refusal.from_game(() => playing.end_turn(seat))
  @begin_next_turn("{@players[seat].name} passes.", Clock.monotonic())
}

// Returns what a computer has to think about, if it's the turn of one.
pub fn Party.computers_position(self) -> Position? {
  game = try @game
  seat = try game.mover()
  level: Level = match @players[seat].kind {
    :computer(own) => own
    :person(_, :stood_in_for) => :hard
    :person(_, :here(_) | :away(_) | :gone) => return none
  }

  Position { town: game.town, players: game.players, seat, level }
}

// Fails unless the client may have a hint now.
pub fn Party.check_hint(self, client: Client) {
  game = @game_or_refuse()
  if @players.count(player => player.kind is :person(_, _)) > 1 { fail Refusal.no_hints }
  if game.mover() != @seat_of(client) { fail Refusal.out_of_turn }
}

// Returns what a hard computer would have to think about in the client's place.
pub fn Party.hint_position(self, client: Client) -> Position {
  claim succeeds
    == (@mover() == @seat_of(client)
      and @players.count(player => player.kind is :person(_, _)) == 1)
  claim if succeeds { @is_at(result) and result.level is :hard }

  @check_hint(client)
  game = @game_or_panic()
  Position { town: game.town, players: game.players, seat: @seat_of(client), level: :hard }
}

// Makes a computer's move, unless the decision was for some other position than this one.
pub fn Party.play_for_computer(edit self, decision: Decision) -> Text? {
  // It's played just if this is the turn of a computer of that level, in that very position.
  claim (result is not none)
    == (old @is_at(decision.position)
      and old @is_played_by(decision.position.seat, decision.position.level))
  claim if result is none { self == old self }

  // What's played is that level's choice, by the same rules as a person's move.
  claim if result is not none and old @game is some(was) and @game is some(now) {
    if strategy.choose(decision.position) is some(move) {
      is_allowed(was.town.layout, decision.position.seat, move)
        and is_built(was.town.layout, decision.position.seat, move, now.town.layout)
        and (now.turns_taken == was.turns_taken) == (move is :ladder(_, _))
    } else {
      now.town == was.town and now.turns_taken > was.turns_taken
    }
  }

  if @computers_position() != decision.position { return none }
  seat = decision.position.seat
  (if decision.move is some(move) { @play_as(seat, move) } else { @pass_by_choice(seat) }) catch _ {
    panic("a computer chooses a move that's allowed")
  }
}
