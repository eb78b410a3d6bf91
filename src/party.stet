// The players who share a town, and their game once it has started. A method that changes the party
// returns the news for all of them.
import ./building_rules { is_allowed, is_built }
import ./doors { Doors }
import ./drawing
import ./game { Game, OutOfTurn, PlayerCount, seat_for }
import ./layout { Seat, max_players }
import ./outboxes { Address, Client }
import ./protocol { Name }
import ./refusal { Refusal }
import ./reports
import ./seat_key { SeatKey }
import ./strategy { Decision, Level, Position }
import ./town { Move }
import ./town_word { TownWord }
import ./turn_timer { Seconds, TurnTimer }

// Whoever leaves a game that has started keeps their seat, their houses and their score.
type Presence =
  | here(Client)
  | away(lost_in_turn: Size)  // The others will wait for one whole turn of theirs after that one.
  | gone                      // Their turns are passed over.
  | stood_in_for              // They have gone, and a hard computer plays until they're back.

// A person's seat stays a person's, even while a computer stands in.
type Kind = person(key: SeatKey, presence: Presence) | computer(Level)

data Player { name: Name, kind: Kind }

fn Player.presence(self) -> Presence? {
  if @kind is :person(_, presence) { presence } else { none }
}

fn Player.set_presence(edit self, to: Presence) {
  proved require @kind is :person(_, _)

  if edit @kind is :person(_, presence) { presence = to }
}

fn Player.client(self) -> Client? {
  if @presence() is some(:here(client)) { client } else { none }
}

fn Player.name_with_level(self) -> Text {
  if @kind is :computer(level) { "{@name} [{level.name}]" } else { @name }
}

// A player's seat is their position in `players`.
pub type Party {
  pub readonly town_name: Name,
  pub readonly founder: Address,
  word: TownWord?,  // Only a private town has one.
  doors: Doors,
  players: List<Player> = [],
  game: Game? = none,
  timer: TurnTimer = TurnTimer(MonotonicTime.distant_past()),
}
  claim @players.size <= max_players
  claim if @game is some(game) {
    game.players == @players.size
  } else {
    every player in @players { player.kind is :person(_, :here(_)) | :computer(_) }
  }
  claim every pub method { @word == old @word }
  // A game never goes back.
  claim every pub method {
    @turns_taken() >= old @turns_taken() and (@has_started() or not old @has_started())
  }
  // Nothing buys a turn more time. A new one is timed from a reading that's taken as it begins.
  claim every pub method {
    if @game?.turns_taken == (old @game)?.turns_taken {
      @timer.began == old @timer.began
    } else {
      last Clock.monotonic returned began and @timer.began == began
    }
  }
  claim every pub method {
    if not waits_for_leaver(old self) { not waits_for_leaver(self) }
  }
  // Whatever ends a turn, the only further turns that go by are those of players who have left.
  claim every pub method { @skips_only_leavers(old @turns_taken() + 1) }
  // Unless they choose to leave, a player is waited for until they've missed all of their own turn.
  claim every pub method except [leave] {
    every seat: Seat {
      if @has_left(seat) and not old @has_left(seat) {
        old @has_missed_turn_so_far(seat) and @turns_taken() > old @turns_taken()
      }
    }
  }
  // Only a move changes the town, and losing a connection or coming back changes nothing in a game.
  claim every pub method except [play, play_for_computer, start] {
    @game?.town == (old @game)?.town
  }
  claim every pub method except [play, play_for_computer, start, pass, leave, tick] {
    @game == old @game
  }
  // In a game, only these five change who has a seat, and each of them claims just how.
  claim every pub method except [leave, lose_connection, rejoin, stand_in, tick] {
    if old @has_started() { @players == old @players }
  }
  // Only their own command or the clock moves on a turn of someone who's connected or waited for.
  claim every pub method except [play, pass, leave, tick] {
    if old @mover() is some(seat) and old @is_attended(seat) { @game == old @game }
  }
  claim every pub method {
    if fails { self == old self }
  }

spec fn Party.presence_at(self, seat: Int) -> Presence? {
  if @players.get(seat)?.kind is some(:person(_, presence)) { presence } else { none }
}

// The players as they would be if one person's presence changed, and nothing else did.
spec fn Party.players_with(self, seat: Seat, presence: Presence) -> [Player] {
  player = @players.get(seat) else return @players
  :person(key, _) = player.kind else return @players
  @players.with_item_at(seat, Player { ..player, kind: :person(key, presence) })
}

spec fn Party.has_left(self, seat: Seat) -> Bool {
  @presence_at(seat) is some(:gone | :stood_in_for)
}

// The seat's person is connected, or is still being waited for.
spec fn Party.is_attended(self, seat: Seat) -> Bool {
  @presence_at(seat) is some(:here(_) | :away(_))
}

// A computer of this level has the seat, as its own or as a stand-in.
spec fn Party.is_played_by(self, seat: Seat, level: Level) -> Bool {
  kind = @players.get(seat)?.kind
  kind == :computer(level) or (kind is some(:person(_, :stood_in_for)) and level is :hard)
}

// The position is that of the game as it stands, for the seat whose turn it is.
spec fn Party.is_at(self, position: Position) -> Bool {
  @game is some(game)
    and position.town == game.town
    and position.players == game.players
    and position.seat == game.mover()
}

spec fn Party.is_passed_over(self, seat: Seat) -> Bool { @presence_at(seat) == :gone }

// It's this seat's turn, and its player has been disconnected since before that began.
spec fn Party.has_missed_turn_so_far(self, seat: Seat) -> Bool {
  @mover() == seat
    and @presence_at(seat) is some(:away(lost_in_turn))
    and lost_in_turn < @turns_taken()
}

spec fn waits_for_leaver(party: Party) -> Bool {
  party.mover() is some(seat) and party.is_passed_over(seat)
}

spec fn Party.skips_only_leavers(self, first_turn: Int) -> Bool {
  game = @game else return true
  every turn in first_turn..game.turns_taken { @presence_at(seat_for(turn, game.players)) == :gone }
}

spec fn Party.mover(self) -> Seat? { try @game?.mover() }

spec fn Party.turns_taken(self) -> Int { @game?.turns_taken else 0 }

pub fn Party.new(town_name: Name, founder: Address, word: TownWord?, doors: Doors) -> Party {
  Party { town_name, founder, word, doors }
}

pub fn Party.names(self) -> List<Text> { @players.map(player => Text(player.name)) }

pub fn Party.clients(self) -> List<Client> { @players.filter_map(player => player.client()) }

pub fn Party.seat_of(self, client: Client) -> Seat {
  claim @presence_at(result) == :here(client)

  @players.find_where(player => player.client() == client) else panic("the client is in this party")
}

pub fn Party.has_started(self) -> Bool { @game is not none }

pub spec fn Party.has_word(self, word: TownWord?) -> Bool { @word == word }

pub fn Party.is_listed(self) -> Bool { @word is none and not @has_started() }

// For a command, which may be sent before the start.
pub fn Party.game_or_refuse(self) -> read Game { @game else fail Refusal.not_started }

pub fn Party.client_to_move(self) -> Client? { @client_at(try (try @game).mover()) }

// Whether there's no more reason to keep the party. Computers are no reason.
pub fn Party.is_finished(self) -> Bool {
  claim result
    == ((@has_started() and @mover() is none) or every seat: Seat { not @is_attended(seat) })

  @players.all(player => player.kind is :person(_, :gone | :stood_in_for) | :computer(_))
    or (@game is some(game) and game.mover() is none)
}

pub fn Party.summary(self) -> Text {
  "{@town_name} ({@players.map(player => player.name_with_level()).join(", ")})"
}

// ## Coming and going

pub fn Party.join(edit self, client: Client, name: Name, key: SeatKey, word: TownWord?) -> Text {
  // Any other word is refused as such, so a stranger learns nothing of names, seats or the game.
  claim (fails Refusal.wrong_word) == (@word is not none and word != @word)
  claim (fails Refusal.needless_word) == (@word is none and word is not none)

  @check_word(word)
  @take_next_seat(Player { name, kind: :person(key, :here(client)) })
}

pub fn Party.seat_computer(edit self, name: Name, level: Level) -> Text {
  @take_next_seat(Player { name, kind: :computer(level) })
}

fn Party.take_next_seat(edit self, newcomer: Player) -> Text {
  proved require newcomer.kind is :person(_, :here(_)) | :computer(_)

  if @has_started() { fail Refusal.has_started }
  if @players.any(player => player.name == newcomer.name) { fail Refusal.name_taken }
  if @players.size == max_players { fail Refusal.town_is_full }
  @doors.admit(@players.size)
  @players.push(newcomer)
  "{newcomer.name} joins {@summary()}."
}

pub fn Party.dismiss(edit self, name: Name) -> Text {
  if @has_started() { fail Refusal.has_started }
  seat = @players.find_where(player => player.name == name and player.kind is :computer(_))
    else fail Refusal.not_a_computer
  _ = @players.remove(seat)
  "{name} leaves."
}

fn Party.check_word(self, offered: TownWord?) {
  if @word is some(word) {
    if not (offered is some(guess) and guess.matches(word)) { fail Refusal.wrong_word }
  } else if offered is not none {
    fail Refusal.needless_word
  }
}

pub fn Party.leave(edit self, client: Client) -> Text {
  claim if old @has_started() {
    @players == (old self).players_with(old @seat_of(client), :gone)
  }

  claim if old @mover() != old @seat_of(client) { @game == old @game }

  seat = @seat_of(client)
  news = "{@players[seat].name} leaves."
  if not @has_started() {
    _ = @players.remove(seat)
    return news
  }

  @players[seat].set_presence(:gone)
  if @game?.mover() == seat { @forfeit_turn(news) } else { news }
}

pub fn Party.lose_connection(edit self, client: Client) -> Text {
  claim if old @has_started() {
    @players == (old self).players_with(old @seat_of(client), :away(Size(old @turns_taken())))
  }

  turn = @game?.turns_taken else return @leave(client)
  edit player = @players[@seat_of(client)]
  player.set_presence(:away(turn))
  "{player.name} has lost the connection."
}

pub spec fn Party.is_key_to(self, seat: Seat, key: SeatKey) -> Bool {
  @players.get(seat)?.kind is some(:person(own, _)) and own == key
}

pub spec fn Party.is_persons(self, seat: Seat) -> Bool { @presence_at(seat) is not none }

// The key is that of a seat which the client has.
pub spec fn Party.is_key_of(self, client: Client, key: SeatKey) -> Bool {
  any player in @players { player.kind == :person(key, :here(client)) }
}

pub fn Party.key_of(self, client: Client) -> SeatKey {
  :person(key, _) = @players[@seat_of(client)].kind else panic("a client is a person")
  key
}

pub fn Party.seat_with_key(self, key: SeatKey) -> Seat? {
  claim if result is some(seat) {
    @is_key_to(seat, key)
  } else {
    every player in @players { not (player.kind is :person(own, _) and own == key) }
  }

  try @players.find_where(player => player.kind is :person(own, _) and own.matches(key))
}

pub fn Party.client_at(self, seat: Seat) -> Client? { @players[seat].client() }

pub fn Party.rejoin(edit self, client: Client, seat: Seat) -> Text {
  proved require @is_persons(seat)
  claim if succeeds { @players == (old self).players_with(seat, :here(client)) }

  @doors.admit(seat)
  @players[seat].set_presence(:here(client))
  "{@players[seat].name} is back.\n{@status()}"
}

pub fn Party.stand_in(edit self, name: Name) -> Text {
  claim if succeeds {
    any seat: Seat {
      old @is_passed_over(seat)
        and @players.get(seat)?.name == name
        and @players == (old self).players_with(seat, :stood_in_for)
    }
  }

  if not @has_started() { fail Refusal.not_started }
  seat = @players.find_where(player => player.name == name and player.presence() == :gone)
    else fail Refusal.not_passed_over
  @players[seat].set_presence(:stood_in_for)
  "A computer stands in for {name}."
}

// ## Playing

pub fn Party.start(edit self, client: Client) -> Text {
  claim if succeeds { @game is some(begun) and begun.is_new() }

  if @has_started() { fail Refusal.has_started }
  game = Game(PlayerCount.of(@players.size) else fail Refusal.too_few_players)
  @game = game
  @timer = TurnTimer(Clock.monotonic())
  "{@players[@seat_of(client)].name} starts the game.\n{reports.overview(game, @names())}"
}

pub fn Party.play(edit self, client: Client, move: Move) -> Text {
  claim succeeds == (old @game is some(was) and was.allows(old @seat_of(client), move))
  claim if succeeds and old @game is some(was) and @game is some(now) {
    is_built(was.town.layout, old @seat_of(client), move, now.town.layout)
      and (now.turns_taken == was.turns_taken) == (move is :ladder(_, _) | :lift(_, _))
  }

  @play_as(@seat_of(client), move)
}

fn Party.play_as(edit self, seat: Seat, move: Move) -> Text {
  edit playing = @game else fail Refusal.not_started
  playing.play(seat, move)
  news = "{reports.move_news(@players[seat].name, move)}\n{drawing.map(playing.town.layout)}"
  if game.ends_turn(move) {
    @begin_next_turn(news, Clock.monotonic())
  } else {
    "{news}\n{@status()}"
  }
}

pub fn Party.pass(edit self, client: Client) -> Text {
  claim succeeds == (old @mover() == old @seat_of(client))
  claim if succeeds { @turns_taken() > old @turns_taken() }

  @pass_by_choice(@seat_of(client))
}

fn Party.pass_by_choice(edit self, seat: Seat) -> Text {
  edit playing = @game else fail Refusal.not_started
  playing.end_turn(seat)
  @begin_next_turn("{@players[seat].name} passes.", Clock.monotonic())
}

// Returns what a computer has to think about, if it's the turn of one.
pub fn Party.computers_position(self) -> Position? {
  game = try @game
  seat = try game.mover()
  level: Level = match @players[seat].kind {
    :computer(own) => own
    :person(_, :stood_in_for) => :hard
    :person(_, :here(_) | :away(_) | :gone) => return none
  }

  Position { town: game.town, players: game.players, seat, level }
}

// Returns what a hard computer would have to think about in the client's place.
pub fn Party.hint_position(self, client: Client) -> Position {
  claim succeeds
    == (@mover() == @seat_of(client)
      and @players.count(player => player.kind is :person(_, _)) == 1)
  claim if succeeds { @is_at(result) and result.level is :hard }

  game = @game_or_refuse()
  if @players.count(player => player.kind is :person(_, _)) > 1 { fail Refusal.no_hints }
  seat = @seat_of(client)
  if game.mover() != seat { fail OutOfTurn {} }
  Position { town: game.town, players: game.players, seat, level: :hard }
}

// Makes a computer's move, unless the decision was for some other position than this one.
pub fn Party.play_for_computer(edit self, decision: Decision) -> Text? {
  // It's played just if this is the turn of a computer of that level, in that very position.
  claim (result is not none)
    == (old @is_at(decision.position)
      and old @is_played_by(decision.position.seat, decision.position.level))
  claim if result is none { self == old self }

  // What's played is that level's choice, by the same rules as a person's move.
  claim if result is not none and old @game is some(was) and @game is some(now) {
    if strategy.choose(decision.position) is some(move) {
      is_allowed(was.town.layout, decision.position.seat, move)
        and is_built(was.town.layout, decision.position.seat, move, now.town.layout)
        and (now.turns_taken == was.turns_taken) == (move is :ladder(_, _))
    } else {
      now.town == was.town and now.turns_taken > was.turns_taken
    }
  }

  if @computers_position() != decision.position { return none }
  seat = decision.position.seat
  (if decision.move is some(move) { @play_as(seat, move) } else { @pass_by_choice(seat) }) catch _ {
    panic("a computer chooses a move that's allowed")
  }
}

// Whether a tick would do anything.
pub fn Party.is_due(self, turn_seconds: Seconds, now: MonotonicTime) -> Bool {
  @game?.mover() is not none and @timer.is_due(turn_seconds, now)
}

// A player who takes too long is warned, and then passes.
pub fn Party.tick(edit self, turn_seconds: Seconds, now: MonotonicTime) -> Text? {
  // A turn is never ended more than a second short, and never outlasts a tick once its time is up.
  claim if old @mover() is not none {
    micros_left = 1_000_000 * turn_seconds - (now - old @timer.began).micros()
    if @turns_taken() > old @turns_taken() {
      micros_left < 1_000_000
    } else {
      micros_left > 0 and @game == old @game
    }
  }

  // Running out of time only counts as leaving for a player who was away for the whole turn.
  claim if old @mover() is some(seat) and old @has_missed_turn_so_far(seat) and @game != old @game {
    @players == (old self).players_with(seat, :gone)
  } else {
    @players == old @players
  }

  if not @is_due(turn_seconds, now) { return none }
  mover = try (try @game).mover()
  name = @players[mover].name
  seconds_left = @timer.seconds_left(turn_seconds, now)
  if seconds_left > 0 {
    @timer.mark_warned()
    return "{name} has {seconds_left.with_noun("second", "seconds")} left."
  }

  if @players[mover].presence() is some(:away(lost_in_turn))
      and lost_in_turn < @game_or_panic().turns_taken {
    @players[mover].set_presence(:gone)
  }

  @forfeit_turn("{name} runs out of time, and passes.")
}

// Ends the turn of a mover who has left or run out of time, as `news` says, and begins the next.
fn Party.forfeit_turn(edit self, news: Str) -> Text {
  @skip_mover()
  @begin_next_turn(news, Clock.monotonic())
}

// Only moves the game on by a turn. The news and the timer are left to the caller.
fn Party.skip_mover(edit self) {
  edit game = @game_or_panic()
  mover = game.mover() else panic("the game isn't over")
  game.end_turn(mover) catch _ { panic("it's the mover's turn") }
}

// Follows the news of a turn's end with what comes of it. Players who have gone are passed over.
fn Party.begin_next_turn(edit self, news: Str, now: MonotonicTime) -> Text {
  claim @timer.began == now and not waits_for_leaver(self)
  claim @turns_taken() >= old @turns_taken() and @skips_only_leavers(old @turns_taken())
  claim @game?.town == (old @game)?.town
  claim terminates

  @timer = TurnTimer(now)
  names = @names()
  var lines: List<Text> = [news]
  loop {
    decreases max(@game?.turns_left() else 0, 0)

    game = @game_or_panic()
    if game.is_between_rounds() { lines.push(reports.round_news(game, names)) }
    next = game.mover() else break
    if @players[next].presence() != :gone { break }
    lines.push("{names[next]} has left, and passes.")
    @skip_mover()
  }

  lines.push(@status())
  lines.join("\n")
}

fn Party.status(self) -> Text { reports.status(@game_or_panic(), @names()) }

// For code that only runs once the game has started.
fn Party.game_or_panic(self) -> edit Game { @game else panic("the game has started") }
