// Works out computers' moves, and hints. That takes far longer than a command does, so it's done on
// other threads, from a copy of the position, while every town plays on.
import cores
import semaphore { Semaphore }
import shared_state
import tasks
import ./outboxes { Client }
import ./protocol { Name }
import ./state { Shared, computer_to_move }
import ./strategy { Decision, Position }
import ./turn_clock

// Hints wait in a line of their own, so that no number of them can crowd out the computers.
pub shared port HintLine = Semaphore

pub fn new_hint_line() -> Semaphore { Semaphore(cores.count()) }

// Towns take turns, a move at a time. Only a few are thought about at once, so that little work can
// be under way for towns that have closed.
pub fn run_computers() {
  tasks.workers(
    max_tasks: cores.count(),
    () => computer_to_move.wait_for_item(
      () => shared_state.change(Shared, (state, _) => state.next_town_to_think_for())
    ),
    town => move_in(town),
  )
}

fn move_in(town: Name) {
  position = shared_state.read(Shared, state => state.computers_position(town)) else return
  if decide(position) is some(decision) { play(town, decision) }
}

fn play(town: Name, decision: Decision) {
  turn_clock.tick(town)  // The turn may have run out meanwhile.
  shared_state.change(Shared, (state, tx) => state.play_for_computer(edit tx, town, decision))
}

// Returns once the client has been told, so that their replies stay in order.
pub fn give_hint(client: Client) {
  semaphore.with_permit(HintLine, () => {
    loop {
      position = shared_state.read(Shared, state => state.hint_position(client))
      decision = decide(position) else break
      if shared_state.change(Shared, (state, tx) => state.tell_hint(edit tx, client, decision)) {
        break
      }
    }
  }) catch tasks.CancelReason(_) {}  // The server is shutting down.
}

// Thinks on another thread. Returns none if the server is shutting down.
fn decide(position: Position) -> Decision? { cores.compute(() => Decision(position)) }
