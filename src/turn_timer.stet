// Times one turn. It only compares the times that it's given, and turn_clock does the ticking.

pub type Seconds = Int where it >= 1

const warning_seconds = 20

// How often every turn's timer is looked at.
pub const tick_interval: Duration = 250ms

// A turn is up this long before its limit, so that the next tick ends it in time even if that's a
// whole interval late. It has to stay under a second, the most that a turn may lose.
const early_by = tick_interval * 2

pub type TurnTimer { pub readonly began: MonotonicTime, is_warned: Bool = false }

pub fn TurnTimer.new(began: MonotonicTime) -> TurnTimer { TurnTimer { began } }

pub fn TurnTimer.seconds_left(self, turn_seconds: Seconds, now: MonotonicTime) -> Int {
  turn_seconds - (now - @began + early_by).seconds()
}

// Whether it's time to warn the mover, or to end the turn.
pub fn TurnTimer.is_due(self, turn_seconds: Seconds, now: MonotonicTime) -> Bool {
  left = @seconds_left(turn_seconds, now)
  left <= 0 or (left <= warning_seconds < turn_seconds and not @is_warned)
}

pub fn TurnTimer.mark_warned(edit self) { @is_warned = true }
