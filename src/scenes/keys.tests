// The key that gives a player their seat back.
import tasks
import server/scenarios { checkpoint, close, wait, write_bytes }
import ../main { with_server }
import ./errors
import ./helpers { join, receive, rejoin_line, send, start_with_keys }

// ## Coming back

test "only a player's own key brings them back to their seat" with scenarios {
  with_server(() => {
    (as_ann, as_bob) = start_with_keys()
    expect as_ann != as_bob
    close("ann")
    expect receive("bob") == "ann has lost the connection.\n"
    expect send("bob", as_ann) == errors.in_a_town

    _ = receive("new")
    guess =
      each("rejoin tell {"0".repeat(32)}\n", as_ann.replace("tell", "mound"), "{as_ann[..20]}\n")
    expect send("new", guess) == errors.wrong_key
    expect send("new", as_ann).ends_with("@ ann to move, with 3 ladders in hand.\nYour turn.\n")
    expect send("new", "room e3 e4\n").starts_with("ann adds a room")
  })
}

test "a key shows its user the town, and closes the seat's last connection" with scenarios {
  with_server(() => {
    (_, as_bob) = start_with_keys()
    _ = send("ann", "room e3 e4\n")
    _ = (receive("bob"), receive("new"))

    reply = send("new", as_bob)
    expect reply.contains("[@  ]") and reply.contains("\n@ ann   $ bob\n")
    expect write_bytes("bob", "", 1s).is_closed()
    expect receive("ann").starts_with("bob is back.\n")
    expect send("new", "room e2\n").starts_with("bob adds a room at e2.\n")
  })
}

test "of several connections that use one key at once, one ends up with the seat" with scenarios {
  with_server(() => {
    (as_ann, _) = start_with_keys()
    replies = simulate(only: [], () => tasks.map_index(3, i => send("new-{i}", as_ann)))
    expect replies.count(reply => reply.ends_with("used on another connection\n")) == 2
    expect receive("ann") == "error: your key was used on another connection\n"
    expect not receive("bob").contains("lost the connection")
  })
}

test "two connections that each send one key twice don't close each other" with scenarios {
  with_server(() => {
    (as_ann, _) = start_with_keys()
    replies = simulate(only: [], () => tasks.map_index(2, i => send("new-{i}", as_ann.repeat(2))))
    expect replies.count(reply => reply.ends_with("used on another connection\n")) == 1
    expect not receive("bob").contains("lost the connection")
  })
}

// ## Keys stay secret

// Cy has no seat. In a line, ANN and BOB stand for those players' keys.
type Caller = ann | bob | cy

table Act       | line: Str {
  rejoin_as_ann | "rejoin tell ANN"
  rejoin_as_bob | "rejoin tell BOB"
  wrong_key     | "rejoin tell ANN0"
  wrong_town    | "rejoin mound ANN"
  mistype       | "rejion tell BOB"
  join          | "join tell dee"
  towns         | "towns"
  start         | "start"
  build         | "room e3 e4"
  move_ladder   | "ladder e3 e2\nlift e3 e2"
  pass          | "pass"
  look          | "try room d4 e4\nroute e3\nmap\nscore\nladders\nhint"
  stand_in      | "standin ann\nstandin bob"
  leave         | "leave"
  quit          | "quit"
  drop          | ""
  go_quiet      | ""
}

type Acts = List<(Caller, Act)> where it.size <= 24

fn key_in(received: Str) -> Text { rejoin_line(received).trim().trim_prefix("rejoin tell ") }

// Plays a new game, and returns all that anyone is sent, apart from each player's own key at the
// start. It leaves the server empty.
fn transcript(acts: [(Caller, Act)]) -> List<Text> {
  wait(Duration.from_ms(1000 - checkpoint().at % 1000))  // The clock ticks at the same points.
  for player in ["ann", "bob"] { _ = join("tell", player) }
  (to_ann, to_bob) = (send("ann", "start\n"), receive("bob"))
  (ann_key, bob_key) = (key_in(to_ann), key_in(to_bob))
  expect ann_key != bob_key

  var sent: List<Text> = [to_ann.replace(ann_key, ""), to_bob.replace(bob_key, ""), receive("cy")]
  for (caller, act) in acts {
    if act is :drop { close(caller.name) }
    if act is :go_quiet { wait(3m) }
    line = act.line.replace("ANN", ann_key).replace("BOB", bob_key)
    sent.push(send(caller.name, "{line}\n"))
    for other in Caller.all { sent.push(receive(other.name)) }
  }

  for caller in Caller.all { close(caller.name) }
  wait(10m)
  sent
}

// Two games differ only in their keys, so any difference in what's sent would be a leak.
test "whatever is done, nothing that's sent depends on a key" (acts: Acts) with scenarios {
  with_server(() => { expect transcript(acts) == transcript(acts) })
}

test "no command, by a player or an outsider, gives a key away" with scenarios {
  acts = [(each(Caller.ann, :cy), each(Act.all)), (:cy, :rejoin_as_ann), (:bob, :look)]
  with_server(() => { expect transcript(acts) == transcript(acts) })
}
