// Runs the clock of every game, so that a player who goes quiet can't hold one up.
import shared_state
import tasks
import ./state { Shared }

pub fn run(turn_seconds: Int) {
  while tasks.sleep(1s) is :woke {
    for town in shared_state.read(Shared, state => state.towns_in_play()) {
      // A panic here would otherwise end every game on the server.
      tasks.isolated(
        () => shared_state.change(Shared, (state, tx) => state.tick(edit tx, town, turn_seconds))
      ) catch why {
        Log.line("the clock of {town} stopped: {why}")
      }
    }
  }
}
