// Runs the clock of every game, so that a player who goes quiet can't hold one up.
import shared_state
import tasks
import ./state { Shared }

pub fn run(turn_seconds: Int) {
  // Time is read from the clock, since a busy server wakes us late and the work takes time too.
  var counted_to = Clock.monotonic()
  while tasks.sleep(max(counted_to + 1s - Clock.monotonic(), 0s)) is :woke {
    seconds = Size((Clock.monotonic() - counted_to).seconds())
    counted_to += Duration.from_seconds(seconds)
    for town in shared_state.read(Shared, state => state.towns_in_play()) {
      // A panic here would otherwise end every game on the server.
      tasks.isolated(
        () => shared_state.change(
          Shared,
          (state, tx) => state.tick(edit tx, town, turn_seconds, seconds),
        )
      ) catch why {
        Log.line("the clock of {town} stopped: {why}")
      }
    }
  }
}
