// Runs the clock of every game, so that a player who goes quiet can't hold one up.
import shared_state
import tasks
import ./outboxes { Client }
import ./protocol { Name }
import ./state { Shared }
import ./turn_timer { tick_interval }

pub fn run() {
  while tasks.sleep(tick_interval) is :woke {
    for town in shared_state.read(Shared, state => state.towns_due()) {
      // A panic here would otherwise end every game on the server.
      tasks.isolated(() => tick(town)) catch why { Log.line("the clock of {town} stopped: {why}") }
    }
  }
}

// After a pause, or on a busy server, a command may be served before the tick that ends its turn.
pub fn catch_up(client: Client) {
  if shared_state.read(Shared, state => state.town_due_for(client)) is some(town) { tick(town) }
}

fn tick(town: Name) {
  shared_state.change(Shared, (state, tx) => state.tick(edit tx, town))
}
