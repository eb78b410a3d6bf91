// The players who share a town. A method that changes the party returns the news for all of them.
import ./layout { Seat, max_players }
import ./outboxes { Client }
import ./protocol { Name }
import ./refusal { Refusal }

data Player { name: Name, client: Client }

// A player's seat is their position in `players`.
pub type Party { pub readonly town_name: Name, players: List<Player> = [] }
  claim @players.size <= max_players

pub fn Party.new(town_name: Name) -> Party { Party { town_name } }

pub fn Party.names(self) -> List<Text> { @players.map(player => Text(player.name)) }

pub fn Party.clients(self) -> List<Client> { @players.map(player => player.client) }

fn Party.seat_of(self, client: Client) -> Seat {
  @players.find_where(player => player.client == client) else panic("the client is in this party")
}

// Whether there's no more reason to keep the party.
pub fn Party.is_finished(self) -> Bool { @players.is_empty() }

pub fn Party.summary(self) -> Text { "{@town_name} ({@names().join(", ")})" }

pub fn Party.join(edit self, client: Client, name: Name) -> Text {
  if @players.any(player => player.name == name) { fail Refusal.name_taken }
  if @players.size == max_players { fail Refusal.town_is_full }
  @players.push(Player { name, client })
  "{name} joins {@summary()}."
}

pub fn Party.leave(edit self, client: Client) -> Text {
  player = @players.remove(@seat_of(client))
  "{player.name} leaves."
}
