// Checks on the built server that a flood of lifts is refused after three, and holds up nobody.
import net
import ./harness { Caller, with_server }

fn main() { with_server(flood) }

fn flood(port: net.Port) {
  var ann = Caller(port), bob = Caller(port)
  _ = ann.ask("join tell ann", "ann joins")
  _ = bob.ask("join tell bob", "bob joins")
  _ = ann.ask("start\nroom d4 e4", "ann adds")
  _ = bob.ask("room c4 b4", "bob adds")

  // Ann reads nothing meanwhile.
  bob.send("lift b4 c4\nladder b4 c4\n".repeat(2000) + "pass\n")
  var refusals = 0
  loop {
    heard = bob.next_line()
    if heard == "bob passes." { break }
    if heard == "error: you have taken up three ladders in this turn" { refusals += 1 }
  }

  lifts = ann.ask("ladders", "Your ladders: d4 e4.").count("bob takes up")
  if lifts != 3 or refusals != 1997 { panic("there were {lifts} lifts and {refusals} refusals") }
}
