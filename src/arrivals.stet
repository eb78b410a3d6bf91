// Limits how often each of a town's seats is taken. Everyone there is told of each arrival, and of
// the departure that follows it, so without a limit one person could fill the others' outboxes.
import rate_limit { Bucket, BucketLimit }
import ./layout { Seat, max_players }
import ./refusal { Refusal }

pub const usual_pace: BucketLimit = BucketLimit { burst: 10, n: 1, per: 1s }

// Each seat has its own allowance, so nobody can use up a rival's way back.
pub type Arrivals { pace: BucketLimit, by_seat: [Bucket; max_players] }

pub fn Arrivals.new(pace: BucketLimit) -> Arrivals {
  Arrivals { pace, by_seat: [Bucket.full(pace, Clock.monotonic()); max_players] }
}

// Counts one arrival at a seat, or refuses it.
pub fn Arrivals.admit(edit self, seat: Seat) {
  claim if fails { self == old self }

  var allowance = @by_seat[seat]
  if allowance.try_take(@pace, Clock.monotonic()) is not :allowed { fail Refusal.too_hasty }
  @by_seat[seat] = allowance
}
