// The players who share a town, and their game once it has started. A method that changes the party
// returns the news for all of them. This file has the type, its rules and what can be asked of it,
// and the parts have the changes.
part party_seats, party_moves, party_turns

import ./address { Address }
import ./arrivals { Arrivals }
import ./building_rules { is_allowed, is_built }
import ./drawing
import ./game { Game, PlayerCount, seat_for }
import ./layout { Seat, max_players }
import ./outboxes { Client }
import ./protocol { Name }
import ./refusal { Refusal }
import ./reports
import ./seat_key { SeatKey }
import ./strategy { Decision, Level, Position }
import ./town { Move }
import ./town_word { TownWord }
import ./turn_timer { Seconds, TurnTimer }

// Whoever leaves a game that has started keeps their seat, their houses and their score.
type Presence =
  | here(Client)
  | away(lost_in_turn: Size)  // The others will wait for one whole turn of theirs after that one.
  | gone                      // Their turns are passed over.
  | stood_in_for              // They have gone, and a hard computer plays until they're back.

// A person's seat stays a person's, even while a computer stands in.
type Kind = person(key: SeatKey, presence: Presence) | computer(Level)

data Player { name: Name, kind: Kind }

fn Player.presence(self) -> Presence? {
  if @kind is :person(_, presence) { presence } else { none }
}

fn Player.set_presence(edit self, to: Presence) {
  proved require @kind is :person(_, _)

  if edit @kind is :person(_, presence) { presence = to }
}

fn Player.client(self) -> Client? {
  if @presence() is some(:here(client)) { client } else { none }
}

fn Player.name_with_level(self) -> Text {
  if @kind is :computer(level) { "{@name} [{level.name}]" } else { @name }
}

// A player's seat is their position in `players`.
pub type Party {
  pub readonly town_name: Name,
  pub readonly founder: Address,
  word: TownWord?,  // Only a private town has one.
  arrivals: Arrivals,
  players: List<Player> = [],
  game: Game? = none,
  timer: TurnTimer = TurnTimer(MonotonicTime.distant_past()),
}
  claim @players.size <= max_players
  claim if @game is some(game) {
    game.players == @players.size
  } else {
    every player in @players { player.kind is :person(_, :here(_)) | :computer(_) }
  }
  claim every pub method { @word == old @word }
  // A game never goes back.
  claim every pub method {
    @turns_taken() >= old @turns_taken() and (@has_started() or not old @has_started())
  }
  // Nothing buys a turn more time. A new one is timed from a reading that's taken as it begins.
  claim every pub method {
    if @game?.turns_taken == (old @game)?.turns_taken {
      @timer.began == old @timer.began
    } else {
      last Clock.monotonic returned began and @timer.began == began
    }
  }
  claim every pub method {
    if not waits_for_leaver(old self) { not waits_for_leaver(self) }
  }
  // Whatever ends a turn, the only further turns that go by are those of players who have left.
  claim every pub method { @skips_only_leavers(old @turns_taken() + 1) }
  // Unless they choose to leave, a player is waited for until they've missed all of their own turn.
  claim every pub method except [leave] {
    every seat: Seat {
      if @has_left(seat) and not old @has_left(seat) {
        old @has_missed_turn_so_far(seat) and @turns_taken() > old @turns_taken()
      }
    }
  }
  // Only a move changes the town, and losing a connection or coming back changes nothing in a game.
  claim every pub method except [play, play_for_computer, start] {
    @game?.town == (old @game)?.town
  }
  claim every pub method except [play, play_for_computer, start, pass, leave, tick] {
    @game == old @game
  }
  // In a game, only these five change who has a seat, and each of them claims just how.
  claim every pub method except [leave, lose_connection, rejoin, stand_in, tick] {
    if old @has_started() { @players == old @players }
  }
  // Only their own command or the clock moves on a turn of someone who's connected or waited for.
  claim every pub method except [play, pass, leave, tick] {
    if old @mover() is some(seat) and old @is_attended(seat) { @game == old @game }
  }
  claim every pub method {
    if fails { self == old self }
  }

// ## Terms for the claims

spec fn Party.presence_at(self, seat: Int) -> Presence? {
  if @players.get(seat)?.kind is some(:person(_, presence)) { presence } else { none }
}

// The players as they would be if one person's presence changed, and nothing else did.
spec fn Party.players_with(self, seat: Seat, presence: Presence) -> [Player] {
  player = @players.get(seat) else return @players
  :person(key, _) = player.kind else return @players
  @players.with_item_at(seat, Player { ..player, kind: :person(key, presence) })
}

spec fn Party.has_left(self, seat: Seat) -> Bool {
  @presence_at(seat) is some(:gone | :stood_in_for)
}

// The seat's person is connected, or is still being waited for.
spec fn Party.is_attended(self, seat: Seat) -> Bool {
  @presence_at(seat) is some(:here(_) | :away(_))
}

// A computer of this level has the seat, as its own or as a stand-in.
spec fn Party.is_played_by(self, seat: Seat, level: Level) -> Bool {
  kind = @players.get(seat)?.kind
  kind == :computer(level) or (kind is some(:person(_, :stood_in_for)) and level is :hard)
}

// The position is that of the game as it stands, for the seat whose turn it is.
spec fn Party.is_at(self, position: Position) -> Bool {
  @game is some(game)
    and position.town == game.town
    and position.players == game.players
    and position.seat == game.mover()
}

spec fn Party.is_passed_over(self, seat: Seat) -> Bool { @presence_at(seat) == :gone }

// It's this seat's turn, and its player has been disconnected since before that began.
spec fn Party.has_missed_turn_so_far(self, seat: Seat) -> Bool {
  @mover() == seat
    and @presence_at(seat) is some(:away(lost_in_turn))
    and lost_in_turn < @turns_taken()
}

spec fn waits_for_leaver(party: Party) -> Bool {
  party.mover() is some(seat) and party.is_passed_over(seat)
}

spec fn Party.skips_only_leavers(self, first_turn: Int) -> Bool {
  game = @game else return true
  every turn in first_turn..game.turns_taken { @presence_at(seat_for(turn, game.players)) == :gone }
}

spec fn Party.mover(self) -> Seat? { try @game?.mover() }

spec fn Party.turns_taken(self) -> Int { @game?.turns_taken else 0 }

pub spec fn Party.has_word(self, word: TownWord?) -> Bool { @word == word }

// ## Making a party, and asking about it

pub fn Party.new(town_name: Name, founder: Address, word: TownWord?, arrivals: Arrivals) -> Party {
  Party { town_name, founder, word, arrivals }
}

pub fn Party.names(self) -> List<Text> { @players.map(player => Text(player.name)) }

pub fn Party.clients(self) -> List<Client> { @players.filter_map(player => player.client()) }

pub fn Party.seat_of(self, client: Client) -> Seat {
  claim @presence_at(result) == :here(client)

  @players.find_where(player => player.client() == client) else panic("the client is in this party")
}

pub fn Party.has_started(self) -> Bool { @game is not none }

pub fn Party.is_listed(self) -> Bool { @word is none and not @has_started() }

// For a command, which may be sent before the start.
pub fn Party.game_or_refuse(self) -> read Game { @game else fail Refusal.not_started }

// For code that only runs once the game has started.
fn Party.game_or_panic(self) -> edit Game { @game else panic("the game has started") }

pub fn Party.client_to_move(self) -> Client? { @client_at(try (try @game).mover()) }

// Whether there's no more reason to keep the party. Computers are no reason.
pub fn Party.is_finished(self) -> Bool {
  claim result
    == ((@has_started() and @mover() is none) or every seat: Seat { not @is_attended(seat) })

  @players.all(player => player.kind is :person(_, :gone | :stood_in_for) | :computer(_))
    or (@game is some(game) and game.mover() is none)
}

pub fn Party.summary(self) -> Text {
  "{@town_name} ({@players.map(player => player.name_with_level()).join(", ")})"
}

fn Party.status(self) -> Text { reports.status(@game_or_panic(), @names()) }
