// Checks on the built server that computers and hints don't hold up a game in another town.
import net
import tasks
import ./harness { Caller, with_server }

const busy_towns = 20

fn main() {
  with_server(port => {
    var alone = Caller(port)
    quiet_game = play_computers(edit alone, "quiet", 1s)

    end = Clock.monotonic() + 10s
    _ = tasks.all(
      () => ask_for_maps(port, end),
      () => tasks.each_index(busy_towns, i => keep_playing(port, "town{i}", end, quiet_game)),
    )
  })
}

fn ask_for_maps(port: net.Port, end: MonotonicTime) {
  var ann = Caller(port), bob = Caller(port)
  _ = ann.ask("join tell ann", "ann joins")
  _ = bob.ask("join tell bob", "bob joins")
  _ = ann.ask("start", "Your turn.")
  while Clock.monotonic() < end {
    asked_at = Clock.monotonic()
    _ = ann.ask("map", "Round 1 of 10")
    took = Clock.monotonic() - asked_at
    if took > 500ms { panic("a map took {took}") }
  }
}

fn keep_playing(port: net.Port, town: Str, end: MonotonicTime, quiet_game: Str) {
  var cy = Caller(port)
  while Clock.monotonic() < end {
    game = play_computers(edit cy, town, 60s)
    if game != quiet_game { panic("a game went differently on a busy server") }
  }
}

// Plays four hard computers, asking for a hint and then passing in each turn. Returns every hint,
// move and table. No line may be later than `patience` after the one before.
fn play_computers(edit cy: Caller, town: Str, patience: Duration) -> Text {
  computers = ["a", "b", "c", "d"].map(name => "computer {name} hard\n").join("")
  _ = cy.ask("join {town} cy\n{computers}start", "cy starts the game.")
  var news = ""
  loop {
    heard_at = Clock.monotonic()
    line = cy.next_line()
    if Clock.monotonic() - heard_at > patience { panic("this came late: {line}") }
    if line.starts_with("error") { panic("{line}") }
    if line == "Your turn." { cy.send("hint\n") }
    if line.starts_with("Hint: ") { cy.send("pass\n") }
    news.add("{line}\n")
    if line.starts_with("The game is over") { return news }
  }
}
