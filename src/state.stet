// The state that all connections share, and what each command does to it. A change runs on a draft,
// so if it fails or panics, the state stays as it was and the other connections carry on.
import shared_state { SharedState, Tx, Visitor }
import ./help
import ./outboxes { Client, Outboxes }
import ./protocol { Command }

pub shared port Shared = SharedState<State>

pub type State { pub outboxes: Outboxes = Outboxes() }

fn State.visit_tables(edit self, edit visitor: Visitor) { @outboxes.visit_tables(edit visitor) }

pub fn new() -> SharedState<State> { shared_state.new(State {}, State.visit_tables) }

pub fn State.connect(edit self, edit tx: Tx) -> Client {
  client = @outboxes.open()
  @outboxes.tell(edit tx, client, help.welcome)
  client
}

pub fn State.disconnect(edit self, client: Client) { @outboxes.remove(client) }

pub fn State.run(edit self, edit tx: Tx, client: Client, command: Command) {
  match command {
    :help => @outboxes.tell(edit tx, client, help.commands)
    :quit => @outboxes.tell_last(edit tx, client, "Goodbye.")
  }
}
