import random
import tasks

const turn_seconds = 3

fn client_for(seat: Int) -> Client { Client { number: seat, address: 1 } }

fn Party.tick_after(edit self, time: Duration, limit: Seconds) -> Text? {
  _ = tasks.sleep(time)
  @tick(limit, Clock.monotonic())
}

// A plain account of whose turn it is, from what each player has done.
type Turns {
  is_connected: List<Bool>,
  has_left: List<Bool>,
  has_computer: List<Bool>,  // of its own, or standing in
  taken: Int = 0,
  seconds: Int = 0,
  was_mover_there: Bool = true,  // at any moment of this turn
}

fn Turns.mover(self) -> Int? {
  players = @has_left.size
  if @taken == players * [10, 9, 8, 10][players - 2] { return none }
  (@taken / players + @taken % players) % players
}

fn Turns.next(edit self) {
  @taken += 1
  @seconds = 0
  mover = @mover() else return
  @was_mover_there = @is_connected[mover]
  if @has_left[mover] and not @has_computer[mover] { @next() }
}

fn Turns.tick(edit self) {
  mover = @mover() else return
  @seconds += 1
  if @seconds < turn_seconds { return }
  if not @was_mover_there { @has_left[mover] = true }
  @next()
}

test "whoever comes and goes, a player is waited for until they leave or miss a whole turn" (
  players: PlayerCount,
  seed: u64,
) {
  var party = Party("tell", 1, none, Doors(doors.unlimited_pace))
  for number in 0..players {
    _ = party.join(client_for(number), "p{number}", SeatKey.random(), none)
  }

  _ = party.start(client_for(0))

  var rng = random.new(seed)
  var turns = Turns {
    is_connected: List.filled(players, true),
    has_left: List.filled(players, false),
    has_computer: List.filled(players, false),
  }

  while turns.mover() is some(mover) {
    seat = rng.below(players)
    client = client_for(seat)
    match rng.below(12) {
      0 | 1 => {
        _ = party.rejoin(client, Seat(seat))
        turns.is_connected[seat] = true
        turns.has_left[seat] = false
        if seat == mover { turns.was_mover_there = true }
      }
      2..=4 if turns.is_connected[seat] => {
        _ = party.lose_connection(client)
        turns.is_connected[seat] = false
      }
      5 if turns.is_connected[seat] => {
        _ = party.leave(client)
        turns.is_connected[seat] = false
        turns.has_left[seat] = true
        if seat == mover { turns.next() }
      }
      6 if turns.is_connected[mover] => {
        _ = party.pass(client_for(mover))
        turns.next()
      }
      else => {
        _ = party.tick_after(1s, turn_seconds)
        turns.tick()
      }
    }

    expect party.game_or_refuse().turns_taken == turns.taken
    expect party.is_finished() == (turns.mover() is none)
  }
}

// In the model, a computer's own seat is like that of a person who has left for good.
test "whoever comes and goes, a computer plays just its own seat and those that it stands in for" (
  players: PlayerCount,
  seed: u64,
) {
  var rng = random.new(seed)
  var party = Party("tell", 1, none, Doors(doors.unlimited_pace))
  is_person = List.filled_by(players, seat => seat == 0 or rng.below(3) > 0)
  for number in 0..players {
    _ = if is_person[number] {
      party.join(client_for(number), "p{number}", SeatKey.random(), none)
    } else {
      party.seat_computer("p{number}", :easy)
    }
  }

  _ = party.start(client_for(0))
  var turns = Turns {
    is_connected: is_person,
    has_left: is_person.map(person => not person),
    has_computer: is_person.map(person => not person),
  }

  while not party.is_finished() {
    mover = turns.mover() else panic("the game should be over")
    position = party.computers_position()
    expect position?.seat == if turns.has_computer[mover] { Seat(mover) } else { none }
    if position is some(asked) { expect (asked.level is :hard) == is_person[mover] }

    seat = rng.below(players)
    client = client_for(seat)
    match rng.below(12) {
      0 if is_person[seat] => {
        _ = party.rejoin(client, Seat(seat))
        turns.is_connected[seat] = true
        turns.has_left[seat] = false
        turns.has_computer[seat] = false
        if seat == mover { turns.was_mover_there = true }
      }
      1 if turns.is_connected[seat] => {
        _ = party.lose_connection(client)
        turns.is_connected[seat] = false
      }
      2 if turns.is_connected[seat] => {
        _ = party.leave(client)
        turns.is_connected[seat] = false
        turns.has_left[seat] = true
        if seat == mover { turns.next() }
      }
      3 | 4 if turns.has_left[seat] and not turns.has_computer[seat] => {
        _ = party.stand_in("p{seat}")
        turns.has_computer[seat] = true
      }
      3 | 4 => expect party.stand_in("p{seat}") fails Refusal.not_passed_over
      5 if position is some(asked) => {
        decision = Decision(asked)
        expect party.play_for_computer(decision) is not none
        if decision.move is not some(:ladder(_, _)) { turns.next() }
      }
      else => {
        _ = party.tick_after(1s, turn_seconds)
        turns.tick()
      }
    }

    expect party.game_or_refuse().turns_taken == turns.taken
    expect party.is_finished() == (turns.mover() is none or turns.has_left.all(left => left))
  }
}

test "a late tick doesn't charge a turn for the time before it began" {
  var party = Party("tell", 1, none, Doors(doors.usual_pace))
  for number in 0..2 {
    _ = party.join(client_for(number), "p{number}", SeatKey.random(), none)
  }

  _ = tasks.sleep(100s)
  _ = party.start(client_for(0))

  expect party.tick_after(0s, 30) is none
  expect party.tick_after(29s, 30) == "p0 has 1 second left."
  expect party.tick_after(0s, 30) is none
  expect party.tick_after(100s, 30) is not none and party.game_or_refuse().turns_taken == 1
  expect party.tick_after(0s, 30) is none
}
