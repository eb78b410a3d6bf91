import random
import ./grid

const club: Address = 1  // Where a test needs only one address, everyone calls from here.

fn State.client_in(edit self, edit tx: Tx, town: Name, player: Name) -> Client {
  client = @connect(edit tx, club)
  expect @run(edit tx, client, :join(town, player, none)) is :done
  client
}

// None of the lines may be refused.
fn State.run_lines(edit self, edit tx: Tx, client: Client, lines: [Str]) {
  for line in lines { expect @run(edit tx, client, protocol.parse(line)) is :done }
}

// As in the server, the command runs on a draft, which is dropped if it fails.
fn State.run_on_draft(edit self, edit tx: Tx, client: Client, command: Command) {
  var draft = copy self
  _ = draft.run(edit tx, client, command)
  self = take draft
}

// Runs a line for a client who has read all their news, and returns the refusal if it fails.
fn State.attempt(edit self, edit tx: Tx, client: Client, line: Str) -> Refusal? {
  _ = @outboxes.take_output(client)
  command = protocol.parse(line)
  @run_on_draft(edit tx, client, command) catch why { return why }
  none
}

// Lets time pass, and then does what the server's clock does.
fn State.tick_after(edit self, edit tx: Tx, time: Duration) {
  _ = tasks.sleep(time)
  for town in @towns_due() { @tick(edit tx, town) }
}

// Does what the server does for the first town that's waiting for a computer, if there is one.
fn State.serve_next_in_line(edit self, edit tx: Tx) -> Bool {
  town = @next_town_to_think_for() else return false
  if @computers_position(town) is some(position) {
    @play_for_computer(edit tx, town, Decision(position))
  }

  true
}

// ## Founding towns

test "a thousand new towns don't close a game whose players have both dropped" {
  var state = State {}, tx = Tx.for_test()
  ann = state.client_in(edit tx, "tell", "ann")
  bob = state.client_in(edit tx, "tell", "bob")
  key = state.parties.at("tell").key_of(ann)
  state.run_lines(edit tx, ann, ["start", "room d4 e4"])
  for client in [ann, bob] { state.disconnect(edit tx, client) }
  for i in 0..1000 { _ = state.client_in(edit tx, "t{i}", "eve") }

  returned = state.connect(edit tx, club)
  state.run_lines(edit tx, returned, ["rejoin tell {key.expose()}"])
  expect state.outboxes.take_output(returned).text.contains("[@  ]=( W )")
}

test "an address with a thousand deserted games is refused a new town, and nothing else" {
  var state = State {}, tx = Tx.for_test(), keys = List<SeatKey>()
  cat = state.client_in(edit tx, "kish", "cat")
  for i in 0..1005 {
    ann = state.client_in(edit tx, "t{i}", "ann")
    bob = state.client_in(edit tx, "t{i}", "bob")
    state.run_lines(edit tx, ann, ["start"])
    keys.push(state.parties.at("t{i}").key_of(ann))
    state.disconnect(edit tx, ann)
    if i >= 5 { state.disconnect(edit tx, bob) }
  }

  (dan, eve, ann) =
    (state.connect(edit tx, club), state.connect(edit tx, club), state.connect(edit tx, club))
  expect state.run(edit tx, dan, protocol.parse("join lagash dan")) fails Refusal.too_many_towns
  expect refusal.words(:too_many_towns) == "the server has too many towns. Try again later"
  expect state.parties.size() == 1006 and state.town_of.size() == 6
  for i in 0..1005 { expect state.parties.has("t{i}") }

  state.run_lines(edit tx, dan, ["join kish dan"])
  state.run_lines(edit tx, cat, ["start"])
  state.run_lines(edit tx, ann, ["rejoin t500 {keys[500].expose()}"])
  state.run_lines(edit tx, eve, ["join lagash eve"])
}

test "computers don't count as connected, for the limit on founding towns" {
  var state = State {}, tx = Tx.for_test()
  for i in 0..1000 {
    ann = state.client_in(edit tx, "t{i}", "ann")
    state.run_lines(edit tx, ann, ["computer enki easy", "start"])
    state.disconnect(edit tx, ann)
  }

  dan = state.connect(edit tx, club)
  expect state.run(edit tx, dan, protocol.parse("join lagash dan")) fails Refusal.too_many_towns
}

// A town that has one person in it, or had.
data Founded { name: Name, founder: Address, key: SeatKey, person: Client? }

// Here an address may desert 2 games, and the server 20. Each town is handed to someone who may be
// at another address, and is only started later, so an address can get well past its limit.
test "whoever deserts games, founding is refused just as a plain count of them says" (seed: u64) {
  var rng = random.new(seed), state = State { desertions: Desertions(2) }, tx = Tx.for_test()
  var towns = List<Founded>()
  addresses = [2, 11, 40][rng.below(3)]
  for step in 0..150 {
    caller = state.connect(edit tx, Address(rng.below(addresses)))
    if towns.is_empty() or rng.below(5) < 2 {
      counts = List.filled_by(
        addresses,
        address => towns.count(town => town.founder == Address(address) and town.person is none),
      )
      is_refused = counts[Int(caller.address)] >= 2 or counts.sum(count => min(count, 2)) >= 20
      name: Name = "t{step}"
      expect state.attempt(edit tx, caller, "join {name} ann")
        == if is_refused { Refusal.too_many_towns } else { none }
      if is_refused { continue }

      guest = state.connect(edit tx, Address(rng.below(addresses)))
      state.run_lines(edit tx, guest, ["join {name} bob", "computer enki easy"])
      state.disconnect(edit tx, caller)
      key = state.parties.at(name).key_of(guest)
      towns.push(Founded { name, founder: caller.address, key, person: guest })
      continue
    }

    at = rng.below(towns.size)
    town = copy towns[at]
    if town.person is some(person) {
      if not state.is_playing(person) { state.run_lines(edit tx, person, ["start"]) }
      if rng.below(8) == 0 {
        state.run_lines(edit tx, person, ["leave"])
        _ = towns.remove(at)
      } else {
        state.disconnect(edit tx, person)
        towns[at].person = none
      }
    } else if rng.below(4) == 0 {
      _ = tasks.sleep(1s)  // So the seat is never taken too often.
      state.run_lines(edit tx, caller, ["rejoin {town.name} {town.key.expose()}"])
      towns[at].person = caller
    }

    expect state.parties.size() == towns.size
  }
}

// ## A crowd

// These are chosen so that games start and get somewhere, while people come and go.
fn random_line(edit rng: random.Rng, keys: [Text]) -> Text {
  town = ["tell", "mound"][rng.below(2)]
  plot = grid.Plot((2 + rng.below(3)) * 9 + 2 + rng.below(5))
  (here, next) = (grid.name(plot), grid.name(grid.neighbors(plot)[rng.below(4)]))
  match rng.below(37) {
    0 => "leave"
    1 => "start"
    2 => "rejoin {town} {rng.choice(keys) else "none"}"
    3..=5 => "join {town} p{rng.below(6)}{if town == "mound" and rng.below(4) > 0 { " barley" } else { "" }}"
    6..=9 => "pass"
    10 => "try raise {here} {next}"
    11 => "route {here}"
    12 => "ladder {here} {next}"
    13..=16 => "raise {here} {next}"
    17..=22 => "room {here}"
    23 => "computer p{rng.below(6)} {["easy", "hard"][rng.below(2)]}"
    24 => "dismiss p{rng.below(6)}"
    25 => "standin p{rng.below(6)}"
    26 => "hint"
    27 | 28 => "lift {here} {next}"
    29 => "ladders"
    else => "room {here} {next}"
  }
}

test "whatever a crowd does, every client has one seat at most, and no game is stuck" (seed: u64) {
  var rng = random.new(seed)
  var state = State { turn_seconds: 10 }
  var tx = Tx.for_test()
  var keys = List<Text>()
  var clients = List.filled_by(6, _ => state.connect(edit tx, club))
  for _ in 0..300 {
    at = rng.below(6)
    if rng.below(25) == 0 {
      state.disconnect(edit tx, clients[at])
      clients[at] = state.connect(edit tx, club)
    }

    command = protocol.parse(random_line(edit rng, keys))
    state.run_on_draft(edit tx, clients[at], command) catch _ { continue }
    state.tick_after(edit tx, 1s)

    if rng.below(4) == 0 { _ = state.serve_next_in_line(edit tx) }

    var seated = 0
    for town in state.parties.keys() {
      party = state.parties.at(town)
      expect not party.is_finished()
      expect party.computers_position() is none or state.waiting_for_computers.has(town)
      for client in party.clients() {
        expect clients.has(client) and state.town_of.get(client) == town
        keys.push_unique(party.key_of(client).expose())
        seated += 1
      }
    }

    expect state.town_of.size() == seated
  }

  for client in clients { state.disconnect(edit tx, client) }

  // The turn in which they dropped runs out, and then a whole one for each of five people.
  for _ in 0..6 * 10 {
    while state.serve_next_in_line(edit tx) {}
    state.tick_after(edit tx, 1s)
  }

  expect state.parties.is_empty() and state.town_of.is_empty() and state.outboxes.is_empty()
  expect state.waiting_for_computers.is_empty()
    and state.desertions.is_empty()
    and state.guesses.is_empty()
}

// ## Guessing a word

// Returns all that a new connection is told when it sends a line. It then drops.
fn State.reply_to(edit self, edit tx: Tx, address: Address, line: Str) -> Text {
  caller = @connect(edit tx, address)
  refused = @attempt(edit tx, caller, line)
  told = @outboxes.take_output(caller).text
  @disconnect(edit tx, caller)
  if refused is some(why) { "{told}error: {refusal.words(why)}\n" } else { told }
}

// In the model, a wrong word costs 1,000 ms of credit, and an address can save up 100,000.
test "whoever guesses, each address has a hundred wrong words for a town, and then one a second" (
  seed: u64,
) {
  set_time_limit(120s)
  var rng = random.new(seed), tx = Tx.for_test()
  var state = State { arrival_pace: arrivals.unlimited_pace }
  towns = ["ur", "kish"]
  hosts = towns.map(_ => state.connect(edit tx, club))
  for at, town in towns {
    state.run_lines(edit tx, hosts[at], ["join {town} ann barley"])
  }

  var credits = [[100_000; 2]; 2]  // by town, and then by address
  for _ in 0..30 {
    (at, address) = (rng.below(2), rng.below(2))
    (town, host) = (towns[at], hosts[at])
    match rng.below(12) {
      0 => {
        state.run_lines(edit tx, host, ["leave", "join {town} ann barley"])
        credits[at] = [100_000; 2]
      }
      1..=3 => {
        ms = [1, 999, 1000, 2500, 99_000, 500_000][rng.below(6)]
        _ = tasks.sleep(Duration.from_ms(ms))
        if rng.below(2) == 0 { state.guesses.forget_old() }
        for edit in_town in credits {
          for edit credit in in_town { credit = min(credit + ms, 100_000) }
        }
      }
      else => {
        word = ["barley", "wheat", ""][rng.below(3)]
        for _ in 0..[1, 3, 60, 101][rng.below(4)] {
          _ = state.outboxes.take_output(host)
          reply = state.reply_to(edit tx, Address(address), "join {town} eve {word}")
          if credits[at][address] < 1000 {
            expect reply == "error: too many wrong words. Try again later\n"
          } else if word == "barley" {
            expect reply == "eve joins {town} (ann, eve).\n"
            continue
          } else {
            expect reply == "error: that town is private, and that isn't its word\n"
            credits[at][address] -= 1000
          }

          expect not state.outboxes.has_output(host)
        }
      }
    }
  }

  _ = tasks.sleep(100s)
  state.guesses.forget_old()
  expect state.guesses.is_empty()
}

// ## Late decisions

fn State.think(edit self) -> Decision {
  town = @next_town_to_think_for() else panic("no town is in line")
  Decision(@computers_position(town) else panic("no computer is to move"))
}

test "a computer that runs out of time passes, and plays its next turn" {
  var state = State { turn_seconds: 5 }, tx = Tx.for_test()
  ann = state.client_in(edit tx, "tell", "ann")
  state.run_lines(edit tx, ann, ["computer enki hard", "computer utu hard", "start", "pass"])
  late = state.think()
  _ = state.outboxes.take_output(ann)
  state.tick_after(edit tx, 5s)
  expect state.outboxes.take_output(ann).text.starts_with("enki runs out of time, and passes.\n")

  state.play_for_computer(edit tx, "tell", late)
  expect not state.outboxes.has_output(ann)
  for _ in 0..10 {
    if state.computers_position("tell") is none { break }
    state.play_for_computer(edit tx, "tell", state.think())
  }

  expect state.outboxes.take_output(ann).text.contains("\nenki adds a room")
}

test "a decision isn't played in another game that has taken its town's name" {
  var state = State {}, tx = Tx.for_test()
  ann = state.client_in(edit tx, "tell", "ann")
  state.run_lines(edit tx, ann, ["computer enki hard", "start", "pass"])
  late = state.think()
  state.run_lines(edit tx, ann, ["leave"])
  state.play_for_computer(edit tx, "tell", late)

  (level, opening) = each(("easy", "pass"), ("hard", "room d4 e4"))
  state.run_lines(edit tx, ann, ["join tell ann", "computer enki {level}", "start", opening])
  _ = state.outboxes.take_output(ann)
  state.play_for_computer(edit tx, "tell", late)
  expect not state.outboxes.has_output(ann)
}

test "a key takes a seat back while its stand-in is thinking, and the clock runs on" {
  var state = State { turn_seconds: 5 }, tx = Tx.for_test()
  ann = state.client_in(edit tx, "tell", "ann")
  bob = state.client_in(edit tx, "tell", "bob")
  key = state.parties.at("tell").key_of(bob)
  state.run_lines(edit tx, ann, ["start"])
  state.run_lines(edit tx, bob, ["leave"])
  state.run_lines(edit tx, ann, ["standin bob", "pass"])
  late = state.think()
  state.tick_after(edit tx, 4s)

  state.run_lines(edit tx, bob, ["rejoin tell {key.expose()}"])
  expect state.outboxes.take_output(bob).text.ends_with("Your turn.\n")
  if each(false, true) { state.disconnect(edit tx, bob) }
  _ = state.outboxes.take_output(ann)
  state.play_for_computer(edit tx, "tell", late)
  state.tick_after(edit tx, 1s)
  expect state.outboxes.take_output(ann).text.starts_with("bob runs out of time, and passes.\n")
}

test "a hint isn't given once its turn has run out, or for a town that has changed since" {
  var state = State { turn_seconds: 5 }, tx = Tx.for_test()
  ann = state.client_in(edit tx, "tell", "ann")
  state.run_lines(edit tx, ann, ["computer enki hard", "start"])
  late = Decision(state.hint_position(ann))
  state.tick_after(edit tx, 5s)
  expect state.run(edit tx, ann, :hint) fails Refusal.out_of_turn
  expect state.tell_hint(edit tx, ann, late) fails Refusal.out_of_turn

  while state.computers_position("tell") is not none {
    state.play_for_computer(edit tx, "tell", state.think())
  }

  expect state.outboxes.take_output(ann).text.ends_with("Your turn.\n")
  expect not state.tell_hint(edit tx, ann, late) and not state.outboxes.has_output(ann)
}

test "a town has one place in line at most, and none once it has closed" {
  var state = State { turn_seconds: 21 }, tx = Tx.for_test()
  ann = state.client_in(edit tx, "tell", "ann")
  bob = state.client_in(edit tx, "tell", "bob")
  state.run_lines(edit tx, ann, ["computer enki hard", "start", "pass", "leave"])
  state.run_lines(edit tx, bob, ["pass"])
  state.tick_after(edit tx, 1s)
  expect state.waiting_for_computers.keys() == ["tell"]

  state.run_lines(edit tx, bob, ["leave"])
  expect state.next_town_to_think_for() is none
}

// ## Floods

// In a line, KEY stands for bob's key.
table Pester  | line: Str? {
  join        | "join tell bob"
  rejoin      | "rejoin tell KEY"
  computer    | "computer enki easy"
  dismiss     | "dismiss enki"
  leave       | "leave"
  start       | "start"
  build       | "room e3 e4"
  ladder      | "ladder e3 e2"
  pass        | "pass"
  look        | "map"
  drop        | none
  call_afresh | none  // He opens another connection, and leaves the last one open.
}

test "whatever a rival repeats, in any moment a player is only sent a little" {
  var state = State {}, tx = Tx.for_test()
  ann = state.client_in(edit tx, "tell", "ann")
  var bob = state.client_in(edit tx, "tell", "bob")
  key = state.parties.at("tell").key_of(bob).expose()
  if each(false, true) { state.run_lines(edit tx, ann, ["start"]) }

  cycle = [each(Pester.all), each(Pester.all)]
  for _ in 0..200 {
    for pester in cycle {
      if pester is :drop { state.disconnect(edit tx, bob) }
      if pester is :drop | :call_afresh { bob = state.connect(edit tx, club) }
      line = pester.line else continue
      _ = state.attempt(edit tx, bob, line.replace("KEY", key))
    }
  }

  expect state.outboxes.take_output(ann).text.size < 4 << 10
}

test "if four rivals all move ladders as fast as they can, the news fits in an outbox" {
  var state = State {}, tx = Tx.for_test()
  clients = List.filled_by(5, seat => state.client_in(edit tx, "tell", "{seat}".repeat(16)))
  state.run_lines(edit tx, clients[0], ["start", "room e3 e4"])
  for at, plot in ["e2", "e1", "f1", "g1"] {
    state.run_lines(edit tx, clients[at + 1], ["room {plot}"])
  }

  _ = state.outboxes.take_output(clients[0])
  for at, ends in ["e3 f3", "e2 f2", "f1 f2", "g1 g2"] {
    rival = clients[at + 1]
    state.run_lines(edit tx, rival, ["ladder {ends}"])
    for _ in 0..200 {
      for verb in ["lift", "ladder"] { _ = state.attempt(edit tx, rival, "{verb} {ends}") }
    }

    state.run_lines(edit tx, rival, ["pass"])
  }

  news = state.outboxes.take_output(clients[0]).text
  expect news.count("takes up") == 4 * 3 and news.ends_with("Your turn.\n")
}

type Habit = moves_ladder | comes_and_goes | is_stood_in_for | looks

// README.md's reading speed rests on these numbers. Names are as long as they can be.
test "however long rivals keep at it, each sends 9 KB for a turn, and 200 bytes a second besides" {
  var state = State {}, tx = Tx.for_test()
  names = List.filled_by(5, seat => "{seat}".repeat(16))
  clients = names.map(name => state.client_in(edit tx, "tell", Name(name)))
  keys = clients.map(client => state.parties.at("tell").key_of(client).expose())
  state.run_lines(edit tx, clients[0], ["start", "room e3 e4"])
  ladders = ["", "e2 d2", "e1 d1", "f1 f2", "g1 g2"]
  for seat in 1..5 {
    state.run_lines(edit tx, clients[seat], ["room {ladders[seat]}"])
  }

  _ = state.outboxes.take_output(clients[0])

  (first, second) = (each(Habit.all), each(Habit.all))
  var sent = 0, seconds = 0
  for mover in 1..5 {
    for _ in 0..20 {
      for rival in 1..5 {
        (client, rejoin) = (clients[rival], "rejoin tell {keys[rival]}")
        for habit in [first, second, first, second] {
          // A mover who left would end the turn.
          if habit is :comes_and_goes | :is_stood_in_for and rival != mover {
            _ = state.attempt(edit tx, client, "leave")
          }

          if habit is :is_stood_in_for {
            _ = state.attempt(edit tx, clients[mover], "standin {names[rival]}")
          }

          lines: List<Text> = match habit {
            :moves_ladder => ["lift {ladders[rival]}", "ladder {ladders[rival]}"]
            :comes_and_goes | :is_stood_in_for => [rejoin]
            :looks => ["map", "try lift {ladders[rival]}", "hint", "start"]
          }

          for line in lines { _ = state.attempt(edit tx, client, line) }
          sent += state.outboxes.take_output(clients[0]).text.size
        }
      }

      expect sent <= 9000 * mover + 4 * 200 * (10 + seconds)
      _ = tasks.sleep(1s)
      seconds += 1
    }

    if mover < 4 {
      _ = state.attempt(edit tx, clients[mover + 1], "rejoin tell {keys[mover + 1]}")
    }

    state.run_lines(edit tx, clients[mover], ["pass"])
  }
}
