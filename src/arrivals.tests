// This lets a seat be taken as often as a test likes.
pub const unlimited_pace: BucketLimit = BucketLimit { ..usual_pace, burst: 1_000_000 }
