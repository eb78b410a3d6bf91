// Slows a seat that takes up ladders very quickly. Everyone is sent a map for each lift, and
// another when the ladder is placed again, so one person could otherwise fill the others' outboxes.
import rate_limit { Bucket, BucketLimit }
import ./layout { Seat, max_players }

// If four rivals each use all of theirs at once, the news still fits in an outbox.
const pace = BucketLimit { burst: 6, n: 1, per: 1s }

// This isn't a refusal. The command is to be run again after the wait.
pub data TooSoon { wait: Duration }

// Each seat has its own allowance, so nobody can slow a rival, or get more by reconnecting.
pub type LiftPace { by_seat: [Bucket; max_players] }

pub fn LiftPace.new() -> LiftPace {
  LiftPace { by_seat: [Bucket.full(pace, Clock.monotonic()); max_players] }
}

pub fn LiftPace.count(edit self, seat: Seat) {
  claim if fails { self == old self }

  var allowance = @by_seat[seat]
  if allowance.try_take(pace, Clock.monotonic()) is :wait(wait) { fail TooSoon { wait } }
  @by_seat[seat] = allowance
}
