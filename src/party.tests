import random
import tasks

const turn_seconds = 3

fn client_for(seat: Int) -> Client { Client { number: seat, address: 1 } }

fn Party.tick_after(edit self, time: Duration, limit: Seconds) -> Text? {
  _ = tasks.sleep(time)
  @tick(limit, Clock.monotonic())
}

// A plain account of whose turn it is, from what each player has done.
type Turns {
  is_connected: List<Bool>,
  has_left: List<Bool>,
  has_computer: List<Bool>,  // of its own, or standing in
  taken: Int = 0,
  seconds: Int = 0,
  was_mover_there: Bool = true,  // at any moment of this turn
}

fn Turns.mover(self) -> Int? {
  players = @has_left.size
  if @taken == players * [10, 9, 8, 10][players - 2] { return none }
  (@taken / players + @taken % players) % players
}

fn Turns.next(edit self) {
  @taken += 1
  @seconds = 0
  mover = @mover() else return
  @was_mover_there = @is_connected[mover]
  if @has_left[mover] and not @has_computer[mover] { @next() }
}

fn Turns.tick(edit self) {
  mover = @mover() else return
  @seconds += 1
  if @seconds < turn_seconds { return }
  if not @was_mover_there { @has_left[mover] = true }
  @next()
}

// A party and its model, which take each step together.
type Trial { party: Party, turns: Turns }

// Starts a game. In the model, a computer's own seat is like that of a person who has left for
// good.
fn Trial.new(is_person: [Bool]) -> Trial {
  var party = Party("tell", 1, none, Arrivals(arrivals.unlimited_pace))
  for seat, person in is_person {
    _ = if person {
      party.join(client_for(seat), "p{seat}", SeatKey.random(), none)
    } else {
      party.seat_computer("p{seat}", :easy)
    }
  }

  _ = party.start(client_for(0))
  is_computer = is_person.map(person => not person)
  turns = Turns { is_connected: is_person, has_left: is_computer, has_computer: is_computer }
  Trial { party, turns }
}

fn Trial.rejoin(edit self, seat: Int) {
  _ = @party.rejoin(client_for(seat), Seat(seat))
  @turns.is_connected[seat] = true
  @turns.has_left[seat] = false
  @turns.has_computer[seat] = false
  if @turns.mover() == seat { @turns.was_mover_there = true }
}

fn Trial.lose_connection(edit self, seat: Int) {
  _ = @party.lose_connection(client_for(seat))
  @turns.is_connected[seat] = false
}

fn Trial.leave(edit self, seat: Int) {
  _ = @party.leave(client_for(seat))
  @turns.is_connected[seat] = false
  @turns.has_left[seat] = true
  if @turns.mover() == seat { @turns.next() }
}

fn Trial.tick(edit self) {
  _ = @party.tick_after(1s, turn_seconds)
  @turns.tick()
}

fn Trial.is_in_step(self) -> Bool { @party.game_or_panic().turns_taken == @turns.taken }

test "whoever comes and goes, a player is waited for until they leave or miss a whole turn" (
  players: PlayerCount,
  seed: u64,
) {
  var rng = random.new(seed), trial = Trial(List.filled(players, true))
  while trial.turns.mover() is some(mover) {
    seat = rng.below(players)
    match rng.below(12) {
      0 | 1 => trial.rejoin(seat)
      2..=4 if trial.turns.is_connected[seat] => trial.lose_connection(seat)
      5 if trial.turns.is_connected[seat] => trial.leave(seat)
      6 if trial.turns.is_connected[mover] => {
        _ = trial.party.pass(client_for(mover))
        trial.turns.next()
      }
      else => trial.tick()
    }

    expect trial.is_in_step()
    expect trial.party.is_finished() == (trial.turns.mover() is none)
  }
}

test "whoever comes and goes, a computer plays just its own seat and those that it stands in for" (
  players: PlayerCount,
  seed: u64,
) {
  var rng = random.new(seed)
  is_person = List.filled_by(players, seat => seat == 0 or rng.below(3) > 0)
  var trial = Trial(is_person)
  while not trial.party.is_finished() {
    mover = trial.turns.mover() else panic("the game should be over")
    position = trial.party.computers_position()
    expect position?.seat == if trial.turns.has_computer[mover] { Seat(mover) } else { none }
    if position is some(asked) { expect (asked.level is :hard) == is_person[mover] }

    seat = rng.below(players)
    match rng.below(12) {
      0 if is_person[seat] => trial.rejoin(seat)
      1 if trial.turns.is_connected[seat] => trial.lose_connection(seat)
      2 if trial.turns.is_connected[seat] => trial.leave(seat)
      3 | 4 if trial.turns.has_left[seat] and not trial.turns.has_computer[seat] => {
        _ = trial.party.stand_in("p{seat}")
        trial.turns.has_computer[seat] = true
      }
      3 | 4 => expect trial.party.stand_in("p{seat}") fails Refusal.not_passed_over
      5 if position is some(asked) => {
        decision = Decision(asked)
        expect trial.party.play_for_computer(decision) is not none
        if decision.move is not some(:ladder(_, _)) { trial.turns.next() }
      }
      else => trial.tick()
    }

    expect trial.is_in_step()
    expect trial.party.is_finished()
      == (trial.turns.mover() is none or trial.turns.has_left.all(left => left))
  }
}

test "a late tick doesn't charge a turn for the time before it began" {
  var party = Party("tell", 1, none, Arrivals(arrivals.usual_pace))
  for number in 0..2 {
    _ = party.join(client_for(number), "p{number}", SeatKey.random(), none)
  }

  _ = tasks.sleep(100s)
  _ = party.start(client_for(0))

  expect party.tick_after(0s, 30) is none
  expect party.tick_after(29s, 30) == "p0 has 1 second left."
  expect party.tick_after(0s, 30) is none
  expect party.tick_after(100s, 30) is not none and party.game_or_refuse().turns_taken == 1
  expect party.tick_after(0s, 30) is none
}
