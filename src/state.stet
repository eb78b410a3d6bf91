// The state that all connections share, and what each command does to it. A change runs on a draft,
// so if it fails or panics, the state stays as it was and the other connections carry on.
import rate_limit { BucketLimit }
import shared_state { KeyQueue, SharedState, Table, Tx, Visitor }
import tasks
import ./address { Address }
import ./arrivals { Arrivals }
import ./desertions { Desertions }
import ./game { Game }
import ./guesses { Guesses }
import ./help
import ./layout { Seat }
import ./outboxes { Client, Outboxes }
import ./party { Party }
import ./protocol { Command, Name }
import ./refusal { Refusal }
import ./reports
import ./seat_key { SeatKey }
import ./strategy { Decision, Position }
import ./town_word { TownWord }
import ./turn_timer { Seconds }

const max_towns_listed = 50

pub const usual_turn_seconds: Seconds = 180

pub const computer_to_move: tasks.Notify = tasks.Notify.new()

pub shared port Shared = SharedState<State>

pub type State {
  pub outboxes: Outboxes = Outboxes(),
  parties: Table<Name, Party> = Table(),   // by the name of their town
  town_of: Table<Client, Name> = Table(),  // for exactly the clients that some party has
  waiting_for_computers: KeyQueue<Name> = KeyQueue(),
  desertions: Desertions = Desertions(),
  guesses: Guesses = Guesses(),
  arrival_pace: BucketLimit = arrivals.usual_pace,
  turn_seconds: Seconds = usual_turn_seconds,
}

fn State.visit_tables(edit self, edit visitor: Visitor) {
  @outboxes.visit_tables(edit visitor)
  @parties.visit(edit visitor)
  @town_of.visit(edit visitor)
  @waiting_for_computers.visit(edit visitor)
  @desertions.visit_tables(edit visitor)
  @guesses.visit_tables(edit visitor)
}

pub fn new(arrival_pace: BucketLimit, turn_seconds: Seconds) -> SharedState<State> {
  shared_state.new(State { arrival_pace, turn_seconds }, State.visit_tables)
}

pub fn keep_forgetting_old_guesses() {
  while tasks.sleep(10s) is :woke {
    shared_state.change(Shared, (state, _) => state.guesses.forget_old())
  }
}

pub fn State.connect(edit self, edit tx: Tx, address: Address) -> Client {
  client = @outboxes.open(address)
  @outboxes.tell(edit tx, client, help.welcome)
  client
}

pub fn State.disconnect(edit self, edit tx: Tx, client: Client) {
  @depart(edit tx, client, party => party.lose_connection(client))
  @outboxes.remove(client)
}

// What's left for a connection to do once its command has run.
pub type Outcome =
  | done        // Any reply is in its outbox.
  | needs_hint  // One is allowed, but takes too long to work out during a change.

// If this fails, its draft is dropped, so the caller passes the refusal to `refuse` in a new
// change.
pub fn State.run(edit self, edit tx: Tx, client: Client, command: Command) -> Outcome
    fails Refusal {
  // A connection that is being closed may still have a line on its way, which changes nothing.
  claim if old @outboxes.is_ending(client) { self == old self }

  // A command only acts for the connection that sent it, and with the key that it offered.
  claim before Party.play(_, mover, _) { mover == client }
  claim before Party.pass(_, mover) { mover == client }
  claim before Party.leave(_, leaver) { leaver == client }
  claim before State.rejoin(client: rejoiner, town: town, key: key) {
    rejoiner == client and command == :rejoin(town, key)
  }

  // A command leaves every town as it was, but for its sender's own or one that it opens.
  claim every town: Name {
    if old @town_of.get(client) != town and not (old self).is_opened_by(command, town) {
      @parties.get(town) == old @parties.get(town)
    }
  }

  // Nobody comes to be in a town, except by a command of their own that opens it.
  claim every other: Client {
    if @town_of.get(other) is some(town) and old @town_of.get(other) != town {
      other == client and (old self).is_opened_by(command, town)
    }
  }

  // A town is founded with the word that was given, or with none. A party never changes its word.
  claim if command is :join(town, _, word)
      and not old @parties.has(town)
      and @parties.get(town) is some(founded) {
    founded.has_word(word)
  }

  // Nobody but its sender hears of a wrong word.
  claim if command is :join(town, _, _) and not (old self).is_opened_by(command, town) {
    @outboxes.differs_only_for(client, old @outboxes)
  }

  claim if command is :hint { self == old self }

  if @outboxes.is_ending(client) { return :done }
  match command {
    :help => @outboxes.tell(edit tx, client, help.commands)
    :rules => @outboxes.tell(edit tx, client, help.rules)
    :quit => {
      @depart(edit tx, client, party => party.leave(client))
      @outboxes.tell_last(edit tx, client, "Goodbye.")
    }
    :towns => @outboxes.tell(edit tx, client, @list_towns())
    :join(town, player, word) => @join(edit tx, client, town, player, word)
    :rejoin(town, key) => @rejoin(edit tx, client, town, key)
    :computer(name, level) =>
      @change_party(edit tx, client, party => party.seat_computer(name, level))
    :dismiss(name) => @change_party(edit tx, client, party => party.dismiss(name))
    :leave => {
      town = @town(client)
      @depart(edit tx, client, party => party.leave(client))
      @outboxes.tell(edit tx, client, "You have left {town}.")
    }
    :start => @start(edit tx, client)
    :play(move) => @change_party(edit tx, client, party => party.play(client, move))
    :pass => @change_party(edit tx, client, party => party.pass(client))
    :stand_in(name) => @change_party(edit tx, client, party => party.stand_in(name))
    :preview(move) =>
      @answer(edit tx, client, (game, names, seat) => reports.preview(game, names, seat, move))
    :hint => {
      @parties.at(@town(client)).check_hint(client)
      return :needs_hint
    }
    :route(home) => @answer(
      edit tx,
      client,
      (game, names, _) => reports.routes_from(game.town.layout, names, home),
    )
    :map => @answer(edit tx, client, (game, names, _) => reports.overview(game, names))
    :score => @answer(edit tx, client, (game, names, _) => reports.standings(game, names))
    :ladders =>
      @answer(edit tx, client, (game, _, seat) => reports.own_ladders(game.town.layout, seat))
  }

  :done
}

// The command founds the town, or has its word (which is none for an open one) or one of its keys.
spec fn State.is_opened_by(self, command: Command, town: Name) -> Bool {
  party = @parties.get(town) else return command is :join(named, _, _) and named == town
  match command {
    :join(named, _, word) => named == town and party.has_word(word)
    :rejoin(named, key) => named == town and any seat: Seat { party.is_key_to(seat, key) }
    else => false
  }
}

// Every refusal becomes its reply here.
pub fn State.refuse(edit self, edit tx: Tx, client: Client, why: Refusal) {
  @outboxes.tell(edit tx, client, "error: {refusal.words(why)}")
}

pub fn State.is_playing(self, client: Client) -> Bool {
  @town_of.get(client) is some(town) and @parties.at(town).has_started()
}

pub fn State.towns_due(self) -> List<Name> {
  now = Clock.monotonic()
  @parties.keys_where((_, party) => party.is_due(@turn_seconds, now))
}

// Returns the client's town, if that's due for a tick.
pub fn State.town_due_for(self, client: Client) -> Name? {
  town = try @town_of.get(client)
  if @parties.at(town).is_due(@turn_seconds, Clock.monotonic()) { town } else { none }
}

pub fn State.tick(edit self, edit tx: Tx, town: Name) {
  edit party = @parties.get_to_edit(town) else return  // It may have closed since it was listed.
  if party.tick(@turn_seconds, Clock.monotonic()) is some(news) {
    @finish_change(edit tx, town, news)
  }
}

pub fn State.next_town_to_think_for(edit self) -> Name? { @waiting_for_computers.pop_front() }

pub fn State.computers_position(self, town: Name) -> Position? {
  (try @parties.get(town)).computers_position()
}

// A decision that comes too late is dropped. Whatever changed has put the town in line again, if a
// computer is still to move there.
pub fn State.play_for_computer(edit self, edit tx: Tx, town: Name, decision: Decision) {
  claim every other: Name {
    other == town or @parties.get(other) == old @parties.get(other)
  }

  edit party = @parties.get_to_edit(town) else return
  if party.play_for_computer(decision) is some(news) { @finish_change(edit tx, town, news) }
}

pub fn State.hint_position(self, client: Client) -> Position {
  @parties.at(@town(client)).hint_position(client)
}

// Returns false, and says nothing, if the town has changed since the hint was worked out.
pub fn State.tell_hint(edit self, edit tx: Tx, client: Client, decision: Decision) -> Bool {
  claim @parties == old @parties and @town_of == old @town_of

  if @hint_position(client) != decision.position { return false }
  @outboxes.tell(edit tx, client, "Hint: {protocol.command_for(decision.move)}")
  true
}

fn State.town(self, client: Client) -> Name { @town_of.get(client) else fail Refusal.not_in_a_town }

fn State.list_towns(self) -> Text {
  towns = @parties.keys_where((_, party) => party.is_listed()).sorted()
  if towns.is_empty() {
    return "No town is waiting for players. Found one with 'join TOWN NAME'."
  }

  var lines = towns.first_items(max_towns_listed).map(town => @parties.at(town).summary())
  if towns.size > lines.size { lines.push("and {towns.size - lines.size} more") }
  lines.join("\n")
}

fn State.join(edit self, edit tx: Tx, client: Client, town: Name, player: Name, word: TownWord?) {
  // A word is only tried for an address that has a guess left, and a wrong one always costs it one.
  claim before Party.join(_) {
    last Guesses.has_one_left(town: town, address: client.address) returned true
  }

  claim if Party.join failed Refusal.wrong_word { succeeds }
  claim (Party.join failed Refusal.wrong_word)
    == (Guesses.count_wrong(town: town, address: client.address) called)

  if not @guesses.has_one_left(town, client.address) { fail Refusal.too_many_words }
  if @town_of.has(client) { fail Refusal.in_a_town }
  if not @parties.has(town) and not @desertions.may_found(client.address) {
    fail Refusal.too_many_towns
  }

  key = SeatKey.random()
  edit party =
    @parties.get_or_insert(town, Party(town, client.address, word, Arrivals(@arrival_pace)))
  news = party.join(client, player, key, word) catch :wrong_word {
    // This refusal can't be a failure, since the count would be dropped along with the draft.
    @guesses.count_wrong(town, client.address)
    return @refuse(edit tx, client, :wrong_word)
  }

  @town_of.put(client, town)
  @finish_change(edit tx, town, news)
}

fn State.start(edit self, edit tx: Tx, client: Client) {
  town = @town(client)
  edit party = @parties.at_to_edit(town)
  news = party.start(client)
  for player in party.clients() { tell_key(edit @outboxes, edit tx, party, player) }
  @finish_change(edit tx, town, news)
}

// This is the only function that may read a key. It tells a client their own, and nobody else.
// It uses no port, so it can't log one.
fn tell_key(edit outboxes: Outboxes, edit tx: Tx, party: Party, client: Client) uses nothing {
  claim before SeatKey.expose(key) { party.is_key_of(client, key) }
  claim outboxes.differs_only_for(client, old outboxes)

  line = "rejoin {party.town_name} {party.key_of(client).expose()}"
  outboxes.tell(edit tx, client, "If your connection drops, come back with: {line}")
}

// The seat's last connection may still look open, since a dead one takes a while to be noticed.
fn State.rejoin(edit self, edit tx: Tx, client: Client, town: Name, key: SeatKey) {
  claim before Party.rejoin(party, rejoiner, seat) {
    rejoiner == client and party.is_key_to(seat, key)
  }

  if @town_of.has(client) { fail Refusal.in_a_town }
  edit party = @parties.get_to_edit(town) else fail Refusal.wrong_key
  seat = party.seat_with_key(key) else fail Refusal.wrong_key
  if party.client_at(seat) is some(previous) {
    @town_of.remove(previous)
    @outboxes.tell_last(edit tx, previous, "error: your key was used on another connection")
  }

  @outboxes.tell(
    edit tx,
    client,
    reports.map_with_legend(party.game_or_refuse().town.layout, party.names()),
  )
  news = party.rejoin(client, seat)
  @town_of.put(client, town)
  @finish_change(edit tx, town, news)
}

// Takes the client out of their town, if they're in one.
fn State.depart(edit self, edit tx: Tx, client: Client, change: fn(edit Party) -> Text) {
  town = copy (@town_of.get(client) else return)
  @town_of.remove(client)
  news = change(edit @parties.at_to_edit(town))
  @finish_change(edit tx, town, news)
}

// Replies to a question about the client's game.
fn State.answer<E>(
  edit self,
  edit tx: Tx,
  client: Client,
  describe: fn(Game, [Text], Seat) -> Text fails E,
) {
  party = @parties.at(@town(client))
  @outboxes.tell(
    edit tx,
    client,
    describe(party.game_or_refuse(), party.names(), party.seat_of(client)),
  )
}

fn State.change_party<E>(
  edit self,
  edit tx: Tx,
  client: Client,
  change: fn(edit Party) -> Text fails E,
) {
  claim every other: Name {
    old @town_of.get(client) == other or @parties.get(other) == old @parties.get(other)
  }

  claim every other: Client {
    not @town_of.has(other) or @town_of.get(other) == old @town_of.get(other)
  }

  town = @town(client)
  news = change(edit @parties.at_to_edit(town))
  @finish_change(edit tx, town, news)
}

// Every change to a party ends here, which tells its players and brings the other tables up to
// date.
fn State.finish_change(edit self, edit tx: Tx, town: Name, news: Str) {
  claim every other: Name {
    other == town or @parties.get(other) == old @parties.get(other)
  }

  claim @parties.get(town) is none or @parties.get(town) == old @parties.get(town)
  claim every other: Client {
    not @town_of.has(other) or @town_of.get(other) == old @town_of.get(other)
  }

  party = @parties.at(town)
  tell_news(edit @outboxes, edit tx, party, news)
  if party.is_finished() { return @close(town) }
  update_desertions(edit @desertions, party)
  if party.computers_position() is not none { @queue_computer(edit tx, town) }
}

fn tell_news(edit outboxes: Outboxes, edit tx: Tx, party: Party, news: Str) {
  for client in party.clients() { outboxes.tell(edit tx, client, news) }
  if party.client_to_move() is some(client) { outboxes.tell(edit tx, client, "Your turn.") }
}

fn update_desertions(edit desertions: Desertions, party: Party) {
  if party.clients().is_empty() {
    desertions.add(party.town_name, party.founder)
  } else {
    desertions.remove(party.town_name)
  }
}

fn State.queue_computer(edit self, edit tx: Tx, town: Name) {
  @waiting_for_computers.push_back(town)
  tx.wake_all(computer_to_move)
}

// Its players are then free to join another town.
fn State.close(edit self, town: Name) {
  proved require @parties.get(town) is some(party) and party.is_finished()

  for client in @parties.at(town).clients() { @town_of.remove(client) }
  @parties.remove(town)
  @waiting_for_computers.remove(town)
  @guesses.forget_town(town)
  @desertions.remove(town)
}
