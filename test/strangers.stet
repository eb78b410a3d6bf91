// Checks the limits on each address at their full size, on the built server.
import net
import ./harness { Caller, with_server }

const too_many_towns = "error: the server has too many towns. Try again later"
const too_many_words = "error: too many wrong words. Try again later"

fn main() {
  with_server(desert_from_one_address)
  with_server(desert_from_ten_addresses)
  with_server(guess_a_word)
}

fn desert_from_one_address(port: net.Port) {
  as_eve = List.filled_by(1000, i => desert_game(port, 2, "t{i}"))
  var eve = Caller(port, 2), ann = Caller(port, 3), returner = Caller(port, 3)
  eve.check("join ur eve", too_many_towns)
  ann.check("join ur ann", "ann joins ur (ann).")
  eve.check("join ur eve", "eve joins ur (ann, eve).")

  _ = returner.ask(as_eve[500], "eve is back.")
  var dan = Caller(port, 2)
  dan.check("join kish dan", "dan joins kish (dan).")
}

fn desert_from_ten_addresses(port: net.Port) {
  as_eve = List.filled_by(10_000, i => desert_game(port, 2 + i / 1000, "t{i}"))
  var ann = Caller(port, 12), returner = Caller(port, 12)
  ann.check("join ur ann", too_many_towns)
  _ = returner.ask(as_eve[0], "eve is back.")
  ann.check("join ur ann", "ann joins ur (ann).")
}

fn guess_a_word(port: net.Port) {
  var ann = Caller(port, 3), eve = Caller(port, 2), tried = 0
  ann.check("join ur ann barley", "ann joins ur (ann).")
  began = Clock.monotonic()
  for _ in 0..200 {
    eve.send("join ur eve wheat\n".repeat(1000))
    for _ in 0..1000 {
      if eve.next_line() != too_many_words { tried += 1 }
    }
  }

  took = Clock.monotonic() - began
  if not (100 <= tried <= 100 + took.seconds()) { panic("{tried} words were tried in {took}") }
  var bob = Caller(port, 3)
  bob.check("join ur bob barley", "bob joins ur (ann, bob).")
}

// Starts a game against a computer and drops, and returns the line to come back with.
fn desert_game(port: net.Port, address: Int, town: Str) -> Text {
  var eve = Caller(port, address)
  prefix = "If your connection drops, come back with: "
  news = eve.ask("join {town} eve\ncomputer enki easy\nstart", prefix)
  eve.hang_up()
  news.cut_text(prefix).1 else panic("there was no key")
}
