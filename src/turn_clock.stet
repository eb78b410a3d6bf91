// Runs the clock of every game, so that a player who goes quiet can't hold one up.
//
// After a pause, or on a busy server, a move may arrive before the tick that should have ended its
// turn. So whoever brings one, for a person or a computer, first has this module tick that town.
// The tick is a change of its own, since a refused move is undone along with the rest of its
// change.
import shared_state
import tasks
import ./outboxes { Client }
import ./protocol { Name }
import ./state { Shared }
import ./turn_timer { tick_interval }

pub fn run() {
  while tasks.sleep(tick_interval) is :woke {
    for town in shared_state.read(Shared, state => state.towns_due()) {
      // A panic here would otherwise end every game on the server.
      tasks.isolated(() => tick(town)) catch why { Log.line("the clock of {town} stopped: {why}") }
    }
  }
}

// This runs before every command, so it only reads the state unless a tick is due.
pub fn tick_town_of(client: Client) {
  if shared_state.read(Shared, state => state.town_due_for(client)) is some(town) { tick(town) }
}

// Warns the mover or ends their turn, if either is due.
pub fn tick(town: Name) {
  shared_state.change(Shared, (state, tx) => state.tick(edit tx, town))
}
