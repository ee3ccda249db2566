// The limits that the safety manager sets.
import ./wind { Interval, Speed }

pub type Length = Duration where it >= 0s, "can't be negative"

pub data Policy {
  slow: Speed,
  stop: Speed,
  calm: Speed,
  react: Length,
  interval: Interval,
  wait: Length,
} where slow <= stop, calm < stop

// How long a windy reading still explains what the operator does. A stop within this time is a
// response to that wind, however late, and a stop after it is for something else. It's at least an
// interval, since a reading stands until the next one is due.
pub fn Policy.memory(self) -> Duration { max(max(@react, @wait), @interval) }

// The rule itself, for the claims.
pub spec fn is_soon(delay: Duration, policy: Policy) -> Bool {
  delay <= policy.react or delay <= policy.wait or delay <= policy.interval
}
