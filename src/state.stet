// The state that all connections share, and what each command does to it. A change runs on a draft,
// so if it fails or panics, the state stays as it was and the other connections carry on.
import shared_state { SharedState, Table, Tx, Visitor }
import ./game { Game }
import ./help
import ./layout { Seat }
import ./outboxes { Client, Outboxes }
import ./party { Party }
import ./protocol { Command, Name }
import ./refusal { Refusal }
import ./reports

const max_towns_listed = 50

pub shared port Shared = SharedState<State>

pub type State {
  pub outboxes: Outboxes = Outboxes(),
  parties: Table<Name, Party> = Table(),   // by the name of their town
  town_of: Table<Client, Name> = Table(),  // for exactly the clients that some party has
}

fn State.visit_tables(edit self, edit visitor: Visitor) {
  @outboxes.visit_tables(edit visitor)
  @parties.visit(edit visitor)
  @town_of.visit(edit visitor)
}

pub fn new() -> SharedState<State> { shared_state.new(State {}, State.visit_tables) }

pub fn State.connect(edit self, edit tx: Tx) -> Client {
  client = @outboxes.open()
  @outboxes.tell(edit tx, client, help.welcome)
  client
}

pub fn State.disconnect(edit self, edit tx: Tx, client: Client) {
  if @town_of.get(client) is some(town) { @leave(edit tx, client, town) }
  @outboxes.remove(client)
}

pub fn State.run(edit self, edit tx: Tx, client: Client, command: Command) {
  match command {
    :help => @outboxes.tell(edit tx, client, help.commands)
    :quit => @outboxes.tell_last(edit tx, client, "Goodbye.")
    :towns => @outboxes.tell(edit tx, client, @list_towns())
    :join(town, player) => @join(edit tx, client, town, player)
    :leave => {
      town = @town(client)
      @leave(edit tx, client, town)
      @outboxes.tell(edit tx, client, "You have left {town}.")
    }
    :start => @change_party(edit tx, client, party => party.start(client))
    :play(move) => @change_party(edit tx, client, party => party.play(client, move))
    :pass => @change_party(edit tx, client, party => party.pass(client))
    :preview(move) =>
      @answer(edit tx, client, (game, names, seat) => reports.preview(game, names, seat, move))
    :route(home) => @answer(
      edit tx,
      client,
      (game, names, _) => reports.routes_from(game.town.layout, names, home),
    )
    :map => @answer(edit tx, client, (game, names, _) => reports.overview(game, names))
    :score => @answer(edit tx, client, (game, names, _) => reports.standings(game, names))
  }
}

pub fn State.is_playing(self, client: Client) -> Bool {
  @town_of.get(client) is some(town) and @parties.at(town).has_started()
}

pub fn State.towns_in_play(self) -> List<Name> {
  @parties.keys_where((_, party) => party.has_started())
}

pub fn State.tick(edit self, edit tx: Tx, town: Name, turn_seconds: Int) {
  edit party = @parties.get_to_edit(town) else return  // It may have closed since it was listed.
  if party.tick(turn_seconds) is some(news) { @announce(edit tx, town, news) }
}

fn State.town(self, client: Client) -> Name { @town_of.get(client) else fail Refusal.not_in_a_town }

fn State.list_towns(self) -> Text {
  towns = @parties.keys_where((_, party) => not party.has_started()).sorted()
  if towns.is_empty() {
    return "No town is waiting for players. Found one with 'join TOWN NAME'."
  }

  var lines = towns.first_items(max_towns_listed).map(town => @parties.at(town).summary())
  if towns.size > lines.size { lines.push("and {towns.size - lines.size} more") }
  lines.join("\n")
}

fn State.join(edit self, edit tx: Tx, client: Client, town: Name, player: Name) {
  if @town_of.has(client) { fail Refusal.in_a_town }
  news = @parties.get_or_insert(town, Party(town)).join(client, player)
  @town_of.put(client, town)
  @announce(edit tx, town, news)
}

fn State.leave(edit self, edit tx: Tx, client: Client, town: Name) {
  news = @parties.at_to_edit(town).leave(client)
  @town_of.remove(client)
  @announce(edit tx, town, news)
}

// Replies to a question about the client's game.
fn State.answer<E>(
  edit self,
  edit tx: Tx,
  client: Client,
  describe: fn(Game, [Text], Seat) -> Text fails E,
) {
  party = @parties.at(@town(client))
  @outboxes.tell(
    edit tx,
    client,
    describe(party.started_game(), party.names(), party.seat_of(client)),
  )
}

fn State.change_party<E>(
  edit self,
  edit tx: Tx,
  client: Client,
  change: fn(edit Party) -> Text fails E,
) {
  town = @town(client)
  news = change(edit @parties.at_to_edit(town))
  @announce(edit tx, town, news)
}

// Every change to a party ends here. Its players are told the news, and if it's finished, they're
// free to join another.
fn State.announce(edit self, edit tx: Tx, town: Name, news: Str) {
  party = @parties.at(town)
  for client in party.clients() { @outboxes.tell(edit tx, client, news) }
  if party.client_to_move() is some(client) { @outboxes.tell(edit tx, client, "Your turn.") }
  if party.is_finished() { @close(town) }
}

fn State.close(edit self, town: Name) {
  for client in @parties.at(town).clients() { @town_of.remove(client) }
  @parties.remove(town)
}
