// How one turn gives way to the next, and what happens when its time runs out.
part of party

// Whether a tick would do anything.
pub fn Party.is_due(self, turn_seconds: Seconds, now: MonotonicTime) -> Bool {
  @game?.mover() is not none and @timer.is_due(turn_seconds, now)
}

// A player who takes too long is warned, and then passes.
pub fn Party.tick(edit self, turn_seconds: Seconds, now: MonotonicTime) -> Text? {
  // A turn is never ended more than a second short, and never outlasts a tick once its time is up.
  claim if old @mover() is not none {
    micros_left = 1_000_000 * turn_seconds - (now - old @timer.began).micros()
    if @turns_taken() > old @turns_taken() {
      micros_left < 1_000_000
    } else {
      micros_left > 0 and @game == old @game
    }
  }

  // Running out of time only counts as leaving for a player who was away for the whole turn.
  claim if old @mover() is some(seat) and old @has_missed_turn_so_far(seat) and @game != old @game {
    @players == (old self).players_with(seat, :gone)
  } else {
    @players == old @players
  }

  if not @is_due(turn_seconds, now) { return none }
  mover = try (try @game).mover()
  name = @players[mover].name
  seconds_left = @timer.seconds_left(turn_seconds, now)
  if seconds_left > 0 {
    @timer.mark_warned()
    return "{name} has {seconds_left.with_noun("second", "seconds")} left."
  }

  if @players[mover].presence() is some(:away(lost_in_turn))
      and lost_in_turn < @game_or_panic().turns_taken {
    @players[mover].set_presence(:gone)
  }

  @forfeit_turn("{name} runs out of time, and passes.")
}

// Ends the turn of a mover who has left or run out of time, as `news` says, and begins the next.
fn Party.forfeit_turn(edit self, news: Str) -> Text {
  @skip_mover()
  @begin_next_turn(news, Clock.monotonic())
}

// Only moves the game on by a turn. The news and the timer are left to the caller.
fn Party.skip_mover(edit self) {
  edit game = @game_or_panic()
  mover = game.mover() else panic("the game isn't over")
  game.end_turn(mover) catch _ { panic("it's the mover's turn") }
}

// Follows the news of a turn's end with what comes of it. Players who have gone are passed over.
fn Party.begin_next_turn(edit self, news: Str, now: MonotonicTime) -> Text {
  claim @timer.began == now and not waits_for_leaver(self)
  claim @turns_taken() >= old @turns_taken() and @skips_only_leavers(old @turns_taken())
  claim @game?.town == (old @game)?.town
  claim terminates

  @timer = TurnTimer(now)
  names = @names()
  var lines: List<Text> = [news]
  loop {
    decreases max(@game?.turns_left() else 0, 0)

    game = @game_or_panic()
    if game.is_between_rounds() { lines.push(reports.round_news(game, names)) }
    next = game.mover() else break
    if @players[next].presence() != :gone { break }
    lines.push("{names[next]} has left, and passes.")
    @skip_mover()
  }

  lines.push(@status())
  lines.join("\n")
}
